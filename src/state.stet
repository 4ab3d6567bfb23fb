// The saved deliveries, and all that can be done to them. The rules that check each change are in
// saved_rules.stet.
part privacy, quota, saved_rules

import server/saved_state
import server/store
import ./checksums { Checksums }
import ./clocks { Clocks, Now }
import ./delivery { ConnectionId, Delivery, Verdict }
import ./estimate { Speed }
import ./ledger { Range }
import ./maps { Survey }
import ./refusal { Refusal }
import ./terms { Amendment, Kind, Name, Terms }

// A delivery's account can be asked for until this long after its first deadline, or the one in
// force if that's later. So by the time it's forgotten, its OPEN can't start it afresh.
const retention = 7 * 24h

// Cancelled deliveries are counted apart from the rest, so that a cancel makes room for a new one.
const max_deliveries_per_courier = 1_000

// The courier, whose name comes from a token, and the name that the phone gave the delivery.
pub type DeliveryKey = (Text, Name)

// One connection's part in a delivery. `terms` are the first terms, as its OPEN stated them.
pub data Link { key: DeliveryKey, terms: Terms, kind: Kind, id: ConnectionId }

// A retired delivery has given up its name, so it goes by its first terms as well.
type RetiredKey = (Text, Name, Terms)

fn retired_key(key: DeliveryKey, first_terms: Terms) -> RetiredKey {
  claim result.0 == key.0 and result.1 == key.1 and result.2 == first_terms

  (key.0, key.1, first_terms)
}

fn Link.retired_key(self) -> RetiredKey { retired_key(@key, @terms) }

// The tables are private, so other modules can only reach a delivery through a Link.
pub type State {
  deliveries: store.Table<DeliveryKey, Delivery> = store.Table(),

  // These are kept apart, since a delivery's row is written again for every range.
  checksums: store.Table<DeliveryKey, Checksums> = store.Table(),

  // A delivery comes here when it's cancelled, or when it has ended and another needs its name.
  // A phone that missed its END, or whose other connection was just opening, sends the same OPEN
  // again. That has to get the account, and not a new delivery with the whole cap to spend.
  retired: store.Table<RetiredKey, Delivery> = store.Table(),

  pub clocks: Clocks = Clocks(),
}

// That table once held only cancelled deliveries. It keeps that name on disk, so that data folders
// from then still open.
pub State is store.Tables { retired as "cancelled" }

pub const database = saved_state.Database<State>.new()

// ## Finding

// Returns the delivery that a link names, whichever connections it has.
pub fn State.find(self, link: Link) -> Delivery? {
  @retired.get(link.retired_key()) else @find_by_name(link)
}

fn State.find_by_name(self, link: Link) -> Delivery? {
  named = try @deliveries.get(link.key)
  if named.first_terms() == link.terms { named } else { none }
}

// If this is true, the row under the link's name may be another delivery's, and mustn't be touched.
pub fn State.has_ended(self, link: Link) -> Bool {
  @retired.has(link.retired_key()) or @find_by_name(link)?.ending is not none
}

// The row under the link's name, if that's the link's own delivery.
spec fn State.named_row(self, link: Link) -> Delivery? {
  is_own = @retired.row(link.retired_key()) is none
    and @deliveries.row(link.key)?.first_terms() == link.terms
  if is_own { @deliveries.row(link.key) } else { none }
}

spec fn State.row_of(self, link: Link) -> Delivery? {
  @retired.row(link.retired_key()) else @named_row(link)
}

// ## Opening

// Whether the name's delivery is still going, and isn't due to be forgotten.
spec fn State.is_name_taken(self, key: DeliveryKey, now: Moment) -> Bool {
  @deliveries.row(key) is some(named) and named.ending is none and not is_expired(named, now)
}

// Whether the link asks for a new delivery, in time and under a name that's free.
spec fn State.is_new(self, link: Link, now: Moment) -> Bool {
  @row_of(link) is none and not @is_name_taken(link.key, now) and now < link.terms.deadline
}

// Whether a new delivery for this link would retire the one that has its name, under `key`.
spec fn State.would_retire(self, key: RetiredKey, link: Link, now: Moment) -> Bool {
  @is_new(link, now)
    and @deliveries.row(link.key) is some(named)
    and not is_expired(named, now)
    and key == retired_key(link.key, named.first_terms())
}

// Makes a connection the one of its kind for a delivery, which it starts unless an earlier
// connection did. Only a new delivery needs `survey`, which is none if the map isn't in the folder.
pub fn State.open(edit self, link: Link, survey: Survey?, paid_speed: Speed, now: Now) {
  // **No fresh cap.** The OPEN of a delivery that has ended starts nothing, and changes nothing.
  claim if (old self).has_ended(link) { succeeds and identical(self, old self) }

  // **No dead name.** Only a delivery that's still going, and isn't due to be forgotten, keeps
  // another from having its name.
  claim (fails Refusal.terms)
    == ((old self).row_of(link) is none and (old self).is_name_taken(link.key, now.date))

  // **Reopening.** A delivery opens on its first terms, and keeps the terms in force, its charges
  // and what it has delivered.
  claim if (old self).named_row(link) is some(was) {
    succeeds
      and @deliveries.differs_only_at(old @deliveries, link.key)
      and @deliveries.row(link.key) is some(next)
      and next.carries_on_from(was)
      and identical(@checksums, old @checksums)
      and identical(@retired, old @retired)
  }

  // A new one has the terms that were asked for, and starts from nothing.
  claim if succeeds and (old self).row_of(link) is none {
    now.date < link.terms.deadline
      and @deliveries.row(link.key) is some(added)
      and survey is some(map)
      and added.carries_on_from(Delivery(link.terms, map.version, paid_speed, now))
      and @checksums.row(link.key) == map.checksums
  }

  // One that's in time, for a map that exists, is accepted just if its courier has room.
  claim if (old self).is_new(link, now.date) and survey is not none {
    succeeds == (old self).has_room(link.key.0, now.date)
  }

  claim if succeeds and not (old self).has_ended(link) {
    @named_row(link)?.connection(link.kind) == link.id
  }

  // The one whose name it takes is remembered just as it was, until it's due to be forgotten.
  claim every key: RetiredKey {
    if succeeds and (old self).would_retire(key, link, now.date) {
      (old @retired).row(key) is none
        and identical(@retired.row(key), (old @deliveries).row(link.key))
    } else {
      @is_retired_kept_or_expired(old self, key, link.key.0, now.date)
    }
  }

  claim every key: DeliveryKey {
    key == link.key or @is_kept_or_expired(old self, key, link.key.0, now.date)
  }

  if @has_ended(link) { return }
  var delivery = @find_by_name(link) else @start(link, survey, paid_speed, now)
  delivery.attach(link.kind, link.id, now)
  @deliveries.put(link.key, delivery)
}

// Makes room for a new delivery under the link's name, and returns it for the caller to put there.
fn State.start(edit self, link: Link, survey: Survey?, paid_speed: Speed, now: Now) -> Delivery {
  if @deliveries.get(link.key) is some(last) {
    if last.ending is none and not is_old(last, now.date) { fail Refusal.terms }
    if @retired.has(retired_key(link.key, last.first_terms())) {
      panic("a retired delivery has no name")
    }
  }

  // This also keeps a phone from getting its cap afresh once its delivery has been forgotten.
  if link.terms.deadline <= now.date { fail Refusal.past }
  (cancelled, others) = @forget_old(link.key.0, now.date)
  if max(cancelled, others) >= max_deliveries_per_courier { fail Refusal.full }
  map = survey else fail Refusal.missing

  // The name's last delivery is looked up again, since it may just have been forgotten.
  if @deliveries.get(link.key) is some(last) {
    @retired.put(retired_key(link.key, last.first_terms()), last)
  }

  @checksums.put(link.key, map.checksums)
  Delivery(link.terms, map.version, paid_speed, now)
}

// ## Forgetting

// Keep this apart from `may_forget` in saved_rules.stet and `is_expired` in quota.stet. The three
// check one another, so if they were merged, one slip would change the code, the saved rules and
// the claims alike.
fn is_old(delivery: Delivery, now: Moment) -> Bool {
  now > max(delivery.first_terms().deadline, delivery.terms.deadline) + retention
}

// Forgets a courier's old deliveries. It returns how many of those left were cancelled, and how
// many weren't.
fn State.forget_old(edit self, courier: Text, now: Moment) -> (Size, Size) {
  claim every key: DeliveryKey { @is_kept_or_expired(old self, key, courier, now) }
  claim every key: DeliveryKey { key.0 != courier or not has_expired(@deliveries, key, now) }
  claim every key: RetiredKey {
    is_forgotten = key.0 == courier and has_expired(old @retired, key, now)
    identical(@retired.row(key), if is_forgotten { none } else { (old @retired).row(key) })
  }

  claim result.0 == (old self).quota_used(courier, true, now)
  claim result.1 == (old self).quota_used(courier, false, now)

  named = take_stock(@deliveries, courier, now)
  retired = take_stock(@retired, courier, now)
  for key in named.expired {
    @deliveries.remove(key)
    @checksums.remove(key)
  }

  for key in retired.expired {
    invariant every other: RetiredKey { @is_retired_kept_or_expired(old self, other, courier, now) }

    @retired.remove(key)
  }

  (named.cancelled + retired.cancelled, named.others + retired.others)
}

type Deliveries<K: store.SavedKey> = store.Table<K, Delivery>

// A courier's rows in one table: the keys of the old ones, and a count of the rest.
data Stock<K> { expired: List<K>, cancelled: Size, others: Size }

fn take_stock<K: store.SavedKey>(
  table: Deliveries<K>,
  courier: store.Prefix<K>,
  now: Moment,
) -> Stock<K> {
  claim every key: K {
    result.expired.has(key) == (courier.covers(key) and has_expired(table, key, now))
  }

  claim result.cancelled == quota_rows(table, courier, true, now).size
  claim result.others == quota_rows(table, courier, false, now).size

  var expired = List<K>(), cancelled = List<K>(), others = List<K>()
  for row in table.all().under(courier) {
    invariant every key: K {
      cancelled.has(key)
        == (is_quota_key(table, key, courier, true, now) and not _rest.rows_left().has(key))
    }

    invariant every key: K {
      others.has(key)
        == (is_quota_key(table, key, courier, false, now) and not _rest.rows_left().has(key))
    }

    invariant every key: K {
      expired.has(key)
        == (courier.covers(key) and has_expired(table, key, now) and not _rest.rows_left().has(key))
    }

    delivery = row.value()
    if is_old(delivery, now) {
      expired.push(row.key())
    } else if delivery.ending is some(:cancelled) {
      cancelled.push(row.key())
    } else {
      others.push(row.key())
    }
  }

  proof counts_quota_keys(table, cancelled, courier, true, now)
  proof counts_quota_keys(table, others, courier, false, now)
  Stock { expired, cancelled: cancelled.size, others: others.size }
}

// ## What an open connection does

// Fails if the delivery has been forgotten, or if it's still going and a newer connection has taken
// this one's place.
pub fn State.delivery_for(self, link: Link) -> Delivery {
  claim succeeds == (@has_ended(link) or @named_row(link)?.connection(link.kind) == link.id)
  claim if succeeds { @row_of(link) == result }

  if @retired.get(link.retired_key()) is some(retired) { return retired }
  delivery = @find_by_name(link) else fail Refusal.past
  if delivery.ending is none and delivery.connection(link.kind) != link.id { fail Refusal.replaced }
  delivery
}

// Returns none for a delivery that was saved before maps had checksums.
pub fn State.checksums_for(self, link: Link) -> Checksums? {
  claim result == @checksums.row(link.key)

  @checksums.get(link.key)
}

pub fn State.has_news(self, link: Link, seen: Delivery) -> Bool {
  current = @delivery_for(link) catch _ { return true }
  current != seen
}

pub fn State.assign(edit self, link: Link, wanted: Size, now: Now) -> Range? {
  // A range that's returned is in the row, and so is its charge.
  claim if succeeds and result is some(range) {
    (old @deliveries).row(link.key) is some(was)
      and @deliveries.row(link.key) is some(next)
      and next.ledger.unconfirmed(link.kind) == range
      and next.ledger.paid - was.ledger.paid == if link.kind is :paid { range.size } else { 0 }
  }

  // A connection that asks gets a range, if it's free or if it's time to pay and the cap allows.
  claim if wanted > 0
      and (old self).named_row(link) is some(was)
      and was.connection(link.kind) == link.id
      and was.ending is none
      and was.ledger.missing() > 0
      and (link.kind is :free or (was.ledger.paid < was.terms.cap and may_charge(was, now))) {
    succeeds and result is not none
  }

  if @has_ended(link) { return none }
  var delivery = @delivery_for(link)
  range = try delivery.assign(link.kind, wanted, now)
  @deliveries.put(link.key, delivery)
  range
}

// Records what became of the range that this connection was last assigned. `took` is how long
// its receipt took, which only matters if it's intact.
pub fn State.settle(edit self, link: Link, is_intact: Bool, took: Duration, now: Now) {
  // An intact range is delivered.
  claim if is_intact
      and (old self).named_row(link) is some(was)
      and was.connection(link.kind) == link.id
      and was.ending is none
      and was.ledger.unconfirmed(link.kind) is some(range) {
    succeeds and @deliveries.row(link.key) is some(next) and every offset: Int {
      next.ledger.lacks(offset) == (was.ledger.lacks(offset) and not range.has(offset))
    }
  }

  // Nothing is delivered by a damaged range, or by a connection that has been replaced.
  claim if (old @deliveries).row(link.key) is some(was)
      and (not is_intact or was.connection(link.kind) != link.id) {
    @deliveries.row(link.key) is some(next) and next.carries_on_from(was)
  }

  if @has_ended(link) { return }
  var delivery = @delivery_for(link)
  if is_intact { delivery.confirm(link.kind, took, now) } else { delivery.abandon(link.kind, now) }
  @deliveries.put(link.key, delivery)
}

pub fn State.amend(edit self, link: Link, amendment: Amendment, now: Now) -> Verdict {
  // A newer amendment that's in time is accepted, unless its connection has been replaced.
  claim (succeeds and result is :amended)
    == ((old self).named_row(link) is some(was)
      and was.connection(link.kind) == link.id
      and was.ending is none
      and was.amendment_number < amendment.number
      and now.date < amendment.deadline)

  // Its terms are then in the row, and otherwise nothing changes.
  claim if succeeds and result is :amended {
    @deliveries.row(link.key) is some(next)
      and next.amendment_number == amendment.number
      and next.terms.deadline == amendment.deadline
      and next.terms.cap == max(amendment.cap, next.ledger.paid)
  } else {
    identical(self, old self)
  }

  if @has_ended(link) { return :ended }
  var delivery = @delivery_for(link)
  verdict = delivery.amend(amendment, now)
  if verdict is :amended { @deliveries.put(link.key, delivery) }
  verdict
}

pub fn State.end_as_changed(edit self, link: Link) {
  if @has_ended(link) { return }
  var delivery = @delivery_for(link)
  delivery.end_as_changed()
  @deliveries.put(link.key, delivery)
}

// Ends a delivery and frees its name, unless it has ended already.
pub fn State.cancel(edit self, link: Link) {
  // **Cancelling.** It takes effect just if the delivery hasn't ended and the connection hasn't
  // been replaced. The account stays as it stood, and the name is free.
  claim if (old self).named_row(link) is some(was)
      and was.connection(link.kind) == link.id
      and was.ending is none {
    succeeds
      and @retired.row(link.retired_key()) is some(next)
      and next.ending == :cancelled
      and next.ledger == was.ledger
      and next.has_terms_of(was)
      and @deliveries.row(link.key) is none
  } else {
    identical(self, old self)
  }

  // **My other deliveries** are left alone, as are everyone else's.
  claim @deliveries.differs_only_at(old @deliveries, link.key)
  claim @checksums.differs_only_at(old @checksums, link.key)
  claim @retired.differs_only_at(old @retired, link.retired_key())

  if @has_ended(link) { return }
  var delivery = @delivery_for(link)
  delivery.cancel()
  @retired.put(link.retired_key(), delivery)
  @deliveries.remove(link.key)
  @checksums.remove(link.key)
}

// ## Restarting

// The links of the paid connections that owe a receipt. No connection calls this.
pub fn State.busy_paid_links(self) -> List<Link> {
  var links = List<Link>()
  for row in @deliveries.all() {
    delivery = row.value()
    if delivery.ending is not none { continue }
    if delivery.ledger.unconfirmed(:paid) is not none and delivery.connection(:paid) is some(id) {
      links.push(Link { key: row.key(), terms: delivery.first_terms(), kind: :paid, id })
    }
  }

  links
}
