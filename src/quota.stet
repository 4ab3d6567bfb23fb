// The terms that claims use for a courier's quota, and for deliveries that may be forgotten.
part of state

// This checks `is_old` and `may_forget`, so it mustn't call either.
spec fn is_expired(delivery: Delivery, now: Moment) -> Bool {
  now > delivery.terms.deadline + 7 * 24h and now > delivery.first_terms().deadline + 7 * 24h
}

spec fn State.has_expired(self, key: DeliveryKey, now: Moment) -> Bool {
  @deliveries.row(key) is some(delivery) and is_expired(delivery, now)
}

spec fn State.has_same_rows(self, other: State, key: DeliveryKey) -> Bool {
  identical(@deliveries.row(key), other.deliveries.row(key))
    and identical(@checksums.row(key), other.checksums.row(key))
}

spec fn State.is_kept_or_expired(
  self,
  was: State,
  key: DeliveryKey,
  courier: Text,
  now: Moment,
) -> Bool {
  is_gone = @deliveries.row(key) is none and @checksums.row(key) is none
  @has_same_rows(was, key) or (key.0 == courier and is_gone and was.has_expired(key, now))
}

spec fn State.is_live(self, key: DeliveryKey, courier: Text, now: Moment) -> Bool {
  key.0 == courier and @deliveries.row(key) is not none and not @has_expired(key, now)
}

// The deliveries that have their names, and count toward a courier's quota.
spec fn State.quota_rows(self, courier: Text, now: Moment) -> [(DeliveryKey, Delivery)] {
  @deliveries.entries().filter(entry => entry.0.0 == courier and not is_expired(entry.1, now))
}

// A list that has each live key once is as long as the list of those rows.
proof fn State.counts_live_keys(self, keys: [DeliveryKey], courier: Text, now: Moment) {
  require keys.all_distinct(key => key)
  require every key: DeliveryKey { keys.has(key) == @is_live(key, courier, now) }
  claim keys.size == @quota_rows(courier, now).size

  // Neither list has repeats, and each has all of the other's keys.
  spec rows = @quota_rows(courier, now)
  prove @deliveries.entries().all_distinct(entry => entry.0)
  pigeonhole(rows, entry => entry.0, keys)
  pigeonhole(keys, key => key, rows.map(entry => entry.0))
}

// ## The same for retired deliveries

spec fn State.has_retired_expired(self, key: RetiredKey, now: Moment) -> Bool {
  @retired.row(key) is some(delivery) and is_expired(delivery, now)
}

spec fn State.is_retired_kept_or_expired(
  self,
  was: State,
  key: RetiredKey,
  courier: Text,
  now: Moment,
) -> Bool {
  identical(@retired.row(key), was.retired.row(key))
    or (key.0 == courier and @retired.row(key) is none and was.has_retired_expired(key, now))
}

spec fn State.is_retired_live(
  self,
  key: RetiredKey,
  courier: Text,
  is_cancelled: Bool,
  now: Moment,
) -> Bool {
  key.0 == courier
    and @retired.row(key) is some(delivery)
    and (delivery.ending == :cancelled) == is_cancelled
    and not is_expired(delivery, now)
}

spec fn State.retired_quota_rows(
  self,
  courier: Text,
  is_cancelled: Bool,
  now: Moment,
) -> [(RetiredKey, Delivery)] {
  @retired.entries().filter(entry => {
    entry.0.0 == courier
      and (entry.1.ending == :cancelled) == is_cancelled
      and not is_expired(entry.1, now)
  })
}

proof fn State.counts_live_retired_keys(
  self,
  keys: [RetiredKey],
  courier: Text,
  is_cancelled: Bool,
  now: Moment,
) {
  require keys.all_distinct(key => key)
  require every key: RetiredKey {
    keys.has(key) == @is_retired_live(key, courier, is_cancelled, now)
  }

  claim keys.size == @retired_quota_rows(courier, is_cancelled, now).size

  spec rows = @retired_quota_rows(courier, is_cancelled, now)
  prove @retired.entries().all_distinct(entry => entry.0)
  pigeonhole(rows, entry => entry.0, keys)
  pigeonhole(keys, key => key, rows.map(entry => entry.0))
}

// ## The quota

// Whether a courier has fewer than 1,000 cancelled deliveries, and fewer than 1,000 others.
spec fn State.has_room(self, courier: Text, now: Moment) -> Bool {
  @retired_quota_rows(courier, true, now).size < 1_000
    and @quota_rows(courier, now).size + @retired_quota_rows(courier, false, now).size < 1_000
}
