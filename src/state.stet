// The saved deliveries, and the rules that every change to them has to follow.
import server/saved_state
import server/store
import ./delivery { Delivery }
import ./maps { Version }
import ./refusal { Refusal }
import ./terms { Name, Terms }

// The courier, whose name comes from a token, and the name that the phone gave the delivery.
pub type DeliveryKey = (Text, Name)

pub type State { pub readonly deliveries: store.Table<DeliveryKey, Delivery> = store.Table() }

pub State is store.Tables

pub const database = saved_state.Database<State>.new()

pub State is saved_state.Stored {
  // This runs after every change, and nothing is saved if a rule is broken.
  fn rules(before: State, after: State, edit tx: saved_state.Tx) {
    terms_are_fixed = after.deliveries.all_changes(before.deliveries, (_, earlier, later) => {
      if earlier is some(was) and later is some(now) { now.terms == was.terms } else { true }
    })

    tx.guard_rule("a delivery's terms never change", terms_are_fixed)
  }
}

// Starts a delivery, or finds the one that an earlier connection started. `version` is none if the
// map isn't in the folder.
pub fn State.open(
  edit self,
  key: DeliveryKey,
  terms: Terms,
  version: Version?,
  now: Moment,
) -> Delivery {
  if @deliveries.get(key) is some(existing) {
    if existing.terms != terms { fail Refusal.terms }
    return existing
  }

  if terms.deadline <= now { fail Refusal.past }
  delivery = Delivery(terms, version else fail Refusal.missing)
  @deliveries.insert(key, delivery)
  delivery
}
