// The saved deliveries, and the rules that every change to them has to follow.
import server/saved_state
import server/store
import ./delivery { ConnectionId, Delivery }
import ./estimate { Speed }
import ./ledger { Range }
import ./maps { Version }
import ./refusal { Refusal }
import ./terms { Kind, Name, Terms }

// A delivery's account can be asked for until this long after its deadline.
const retention = 7 * 24h
const max_deliveries_per_courier = 1_000

// The courier, whose name comes from a token, and the name that the phone gave the delivery.
pub type DeliveryKey = (Text, Name)

// One connection's part in a delivery.
pub data Link { key: DeliveryKey, kind: Kind, id: ConnectionId }

pub type State { pub readonly deliveries: store.Table<DeliveryKey, Delivery> = store.Table() }

pub State is store.Tables

pub const database = saved_state.Database<State>.new()

pub State is saved_state.Stored {
  // This runs after every change, and nothing is saved if a rule is broken.
  fn rules(before: State, after: State, edit tx: saved_state.Tx) {
    now: Moment = tx.now
    keeps_terms = every_edit(before, after, (was, next) => next.terms == was.terms)
    tx.guard_rule("a delivery's terms never change", keeps_terms)

    keeps_charges = every_edit(before, after, (was, next) => next.ledger.paid >= was.ledger.paid)
    tx.guard_rule("a charge is never forgotten", keeps_charges)

    pays_as_last_resort = every_edit(before, after, (was, next) => {
      next.ledger.paid <= was.ledger.paid or may_charge(was, now)
    })

    tx.guard_rule("nothing is charged unless free delivery is falling short", pays_as_last_resort)

    keeps_accounts = after.deliveries.all_changes(before.deliveries, (_, was, next) => {
      next is not none or (was is some(removed) and now > removed.terms.deadline)
    })

    tx.guard_rule("a delivery isn't forgotten while it could still be paid for", keeps_accounts)
  }
}

inline fn every_edit(before: State, after: State, rule: fn(Delivery, Delivery) -> Bool) -> Bool {
  after.deliveries.all_changes(before.deliveries, (_, earlier, later) => {
    if earlier is some(was) and later is some(next) { rule(was, next) } else { true }
  })
}

fn may_charge(delivery: Delivery, now: Moment) -> Bool {
  estimate = delivery.estimate(now) else return false
  delivery.ending is none and now < delivery.terms.deadline and estimate.shortfall() > 0
}

// ## Opening

// Makes a connection the one of its kind for a delivery, which it starts unless an earlier
// connection did. `version` is none if the map isn't in the folder.
pub fn State.open(
  edit self,
  link: Link,
  terms: Terms,
  version: Version?,
  paid_speed: Speed,
  now: Moment,
) {
  var delivery = @deliveries.get(link.key) else {
    // This also keeps a phone from getting its cap afresh once its delivery has been forgotten.
    if terms.deadline <= now { fail Refusal.past }
    @make_room(link.key.0, now)
    Delivery(terms, version else fail Refusal.missing, paid_speed, now)
  }

  if delivery.terms != terms { fail Refusal.terms }
  delivery.attach(link.kind, link.id, now)
  @deliveries.put(link.key, delivery)
}

// Forgets a courier's old deliveries, and fails if there are still too many.
fn State.make_room(edit self, courier: Text, now: Moment) {
  var expired = List<DeliveryKey>()
  for row in @deliveries.all().under(courier) {
    if now > row.value().terms.deadline + retention { expired.push(row.key()) }
  }

  for key in expired { @deliveries.remove(key) }
  if @deliveries.count_under(courier) >= max_deliveries_per_courier { fail Refusal.full }
}

// ## What an open connection does

// Fails if a newer connection has taken this one's place, or the delivery has been forgotten.
pub fn State.delivery_for(self, link: Link) -> Delivery {
  delivery = @deliveries.get(link.key) else fail Refusal.past
  if delivery.connection(link.kind) != link.id { fail Refusal.replaced }
  delivery
}

pub fn State.assign(edit self, link: Link, wanted: Size, now: Moment) -> Range? {
  var delivery = @delivery_for(link)
  range = try delivery.assign(link.kind, wanted, now)
  @deliveries.put(link.key, delivery)
  range
}

// Records what became of the range that this connection was last assigned.
pub fn State.settle(edit self, link: Link, is_intact: Bool, now: Moment) {
  var delivery = @delivery_for(link)
  if is_intact { delivery.confirm(link.kind, now) } else { delivery.abandon(link.kind, now) }
  @deliveries.put(link.key, delivery)
}

pub fn State.end_as_changed(edit self, link: Link) {
  var delivery = @delivery_for(link)
  delivery.end_as_changed()
  @deliveries.put(link.key, delivery)
}
