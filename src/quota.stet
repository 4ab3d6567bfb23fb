// The terms that claims use for a courier's quota, and for deliveries that may be forgotten.
part of state

// ## Forgetting

// This checks `is_old` and `may_forget`, so it mustn't call either.
spec fn is_expired(delivery: Delivery, now: Moment) -> Bool {
  now > delivery.terms.deadline + 7 * 24h and now > delivery.first_terms().deadline + 7 * 24h
}

spec fn has_expired<K: store.SavedKey>(table: Deliveries<K>, key: K, now: Moment) -> Bool {
  table.row(key) is some(delivery) and is_expired(delivery, now)
}

spec fn State.has_same_rows(self, other: State, key: DeliveryKey) -> Bool {
  identical(@deliveries.row(key), other.deliveries.row(key))
    and identical(@checksums.row(key), other.checksums.row(key))
}

spec fn State.is_kept_or_expired(
  self,
  was: State,
  key: DeliveryKey,
  courier: Text,
  now: Moment,
) -> Bool {
  is_gone = @deliveries.row(key) is none and @checksums.row(key) is none
  @has_same_rows(was, key)
    or (key.0 == courier and is_gone and has_expired(was.deliveries, key, now))
}

spec fn State.is_retired_kept_or_expired(
  self,
  was: State,
  key: RetiredKey,
  courier: Text,
  now: Moment,
) -> Bool {
  identical(@retired.row(key), was.retired.row(key))
    or (key.0 == courier and @retired.row(key) is none and has_expired(was.retired, key, now))
}

// ## The quota

// Whether a courier has fewer than 1,000 cancelled deliveries, and fewer than 1,000 others.
spec fn State.has_room(self, courier: Text, now: Moment) -> Bool {
  @quota_used(courier, true, now) < 1_000 and @quota_used(courier, false, now) < 1_000
}

spec fn State.quota_used(self, courier: Text, is_cancelled: Bool, now: Moment) -> Int {
  quota_rows(@deliveries, courier, is_cancelled, now).size
    + quota_rows(@retired, courier, is_cancelled, now).size
}

// The rows of one table that count toward a courier's quota of cancelled deliveries, or of others.
spec fn quota_rows<K: store.SavedKey>(
  table: Deliveries<K>,
  courier: store.Prefix<K>,
  is_cancelled: Bool,
  now: Moment,
) -> [(K, Delivery)] {
  table.entries().filter(entry => courier.covers(entry.0) and counts_as(entry.1, is_cancelled, now))
}

spec fn counts_as(delivery: Delivery, is_cancelled: Bool, now: Moment) -> Bool {
  (delivery.ending == :cancelled) == is_cancelled and not is_expired(delivery, now)
}

spec fn is_quota_key<K: store.SavedKey>(
  table: Deliveries<K>,
  key: K,
  courier: store.Prefix<K>,
  is_cancelled: Bool,
  now: Moment,
) -> Bool {
  courier.covers(key)
    and table.row(key) is some(delivery)
    and counts_as(delivery, is_cancelled, now)
}

// A list that has each of those keys once is as long as the list of those rows.
proof fn counts_quota_keys<K: store.SavedKey>(
  table: Deliveries<K>,
  keys: [K],
  courier: store.Prefix<K>,
  is_cancelled: Bool,
  now: Moment,
) {
  require keys.all_distinct(key => key)
  require every key: K {
    keys.has(key) == is_quota_key(table, key, courier, is_cancelled, now)
  }

  claim keys.size == quota_rows(table, courier, is_cancelled, now).size

  // Neither list has repeats, and each has all of the other's keys.
  spec rows = quota_rows(table, courier, is_cancelled, now)
  prove table.entries().all_distinct(entry => entry.0)
  pigeonhole(rows, entry => entry.0, keys)
  pigeonhole(keys, key => key, rows.map(entry => entry.0))
}

// Tables that agree on a courier's rows take as much of her quota, whatever else they hold.
proof fn uses_same_quota<K: store.SavedKey>(
  table: Deliveries<K>,
  other: Deliveries<K>,
  courier: store.Prefix<K>,
  is_cancelled: Bool,
  now: Moment,
) {
  require every key: K {
    not courier.covers(key) or identical(table.row(key), other.row(key))
  }

  claim quota_rows(table, courier, is_cancelled, now).size
    == quota_rows(other, courier, is_cancelled, now).size

  spec keys = quota_rows(table, courier, is_cancelled, now).map(entry => entry.0)
  prove table.entries().all_distinct(entry => entry.0)
  counts_quota_keys(other, keys, courier, is_cancelled, now)
}
