// The rules that every change to the saved deliveries has to follow.
//
// Each change that the server can make is proved to keep them. They also run after each one, and
// nothing is saved if a rule is broken. They check the rest of this module, so they mustn't be
// rewritten to share its logic.
part of state

pub State is saved_state.Stored {
  fn rules(before: State, after: State, edit tx: saved_state.Tx) {
    now = after.clocks.time_of_change(tx.now)

    var kept =
      tx.keeps_rule("a delivery's map and its version never change", keeps_its_map(before, after))
    proved require kept

    kept = tx.keeps_rule(
      "the terms change only by a newer amendment that's in time, and leaves the account alone",
      amends_in_order(before, after, now.date),
    )
    proved require kept

    kept = tx.keeps_rule(
      "a delivery starts with its map's checksums",
      starts_with_checksums(before, after),
    )
    proved require kept

    kept = tx.keeps_rule("a delivery's checksums never change", keeps_its_checksums(before, after))
    proved require kept

    kept = tx.keeps_rule("a charge is never forgotten", never_refunds(before, after))
    proved require kept

    kept = tx.keeps_rule(
      "nothing is charged until free delivery is falling short and it's time to pay",
      pays_as_last_resort(before, after, now),
    )
    proved require kept

    kept = tx.keeps_rule("a final account never changes", stays_ended(before, after))
    proved require kept

    kept = tx.keeps_rule(
      "a map is on time just if it's done by the deadline",
      ends_truthfully(before, after, now.date),
    )
    proved require kept

    kept = tx.keeps_rule(
      "a delivery starts before its deadline, with nothing paid or delivered",
      starts_from_nothing(before, after, now.date),
    )
    proved require kept

    kept = tx.keeps_rule(
      "a delivery that has ended never starts again",
      never_starts_again(before, after),
    )
    proved require kept

    kept = tx.keeps_rule(
      "a delivery is kept for a week after its deadlines",
      remembers_for_a_week(before, after, now.date),
    )
    proved require kept

    kept = tx.keeps_rule(
      "a delivery that gives up its name has ended, and its account is kept as it stood",
      retires_with_its_account(before, after, now.date),
    )
    proved require kept
  }
}

// ## The map and the terms

fn keeps_its_map(before: State, after: State) -> Bool {
  every_edit(before, after, (was, next) => {
    next.terms.map == was.terms.map and next.version == was.version
  })
}

fn amends_in_order(before: State, after: State, now: Moment) -> Bool {
  every_edit(before, after, (was, next) => {
    if next.amendment_number == was.amendment_number {
      next.terms == was.terms
    } else {
      next.amendment_number > was.amendment_number
        and was.ending is none
        and now < next.terms.deadline
        and next.ledger.paid == was.ledger.paid
        and next.ledger.kept() == was.ledger.kept()
        and next.ledger.missing() == was.ledger.missing()
    }
  })
}

fn starts_with_checksums(before: State, after: State) -> Bool {
  every_start(before, after, (key, _) => after.checksums.has(key))
}

fn keeps_its_checksums(before: State, after: State) -> Bool {
  after.checksums.all_changes(before.checksums, (key, _, _) => {
    not is_same_delivery(before.deliveries.get(key), after.deliveries.get(key))
  })
}

// ## The account

fn never_refunds(before: State, after: State) -> Bool {
  every_edit(before, after, (was, next) => next.ledger.paid >= was.ledger.paid)
}

fn pays_as_last_resort(before: State, after: State, now: Now) -> Bool {
  every_edit(before, after, (was, next) => {
    next.ledger.paid <= was.ledger.paid or may_charge(was, now)
  })
}

fn stays_ended(before: State, after: State) -> Bool {
  every_edit(before, after, (was, next) => {
    was.ending is none or (next.ending == was.ending and next.ledger.kept() == was.ledger.kept())
  })
}

fn ends_truthfully(before: State, after: State, now: Moment) -> Bool {
  every_edit(before, after, (was, next) => {
    was.ending is not none or match next.ending {
      some(:on_time) => now <= next.terms.deadline
      some(:late) => now > next.terms.deadline
      some(:changed) | none => true
      some(:cancelled) => false  // It has to give up its name.
    }
  })
}

// ## Starting and leaving

// Together, these keep a phone from getting its cap afresh for the same terms.

fn starts_from_nothing(before: State, after: State, now: Moment) -> Bool {
  every_start(before, after, (_, added) => {
    now < added.terms.deadline
      and added.first_terms() == added.terms
      and added.ledger.paid == 0
      and added.ledger.missing() == added.version.size
  })
}

fn never_starts_again(before: State, after: State) -> Bool {
  every_start(before, after, (key, added) => not before.retired.has(retired_key(key, added.terms)))
}

fn remembers_for_a_week(before: State, after: State, now: Moment) -> Bool {
  after.deliveries.all_changes(before.deliveries, (key, was, next) => {
    if was is some(removed) and not is_same_delivery(was, next) {
      new_key = retired_key(key, removed.first_terms())
      may_forget(removed, now) or (after.retired.has(new_key) and not before.retired.has(new_key))
    } else {
      true
    }
  })
}

fn retires_with_its_account(before: State, after: State, now: Moment) -> Bool {
  after.retired.all_changes(before.retired, (key, was, next) => {
    if was is some(removed) { return next is none and may_forget(removed, now) }

    (courier, name, first_terms) = key
    before.deliveries.get((courier, name)) is some(named)
      and named.first_terms() == first_terms
      and not is_same_delivery(named, after.deliveries.get((courier, name)))
      and next is some(added)
      and added.ending == (named.ending else :cancelled)
      and added.first_terms() == first_terms
      and added.terms == named.terms
      and added.ledger == named.ledger
  })
}

// ## The terms that the rules use

// This checks `is_old` in state.stet, so it mustn't call that or use its constant.
fn may_forget(delivery: Delivery, now: Moment) -> Bool {
  now > delivery.terms.deadline + 7 * 24h and now > delivery.first_terms().deadline + 7 * 24h
}

// A name's deliveries are told apart by their first terms. So a row that's given others counts as
// one delivery leaving and another starting.
fn is_same_delivery(was: Delivery?, next: Delivery?) -> Bool {
  was is some(earlier) and next is some(later) and earlier.first_terms() == later.first_terms()
}

inline fn every_edit(before: State, after: State, rule: fn(Delivery, Delivery) -> Bool) -> Bool {
  after.deliveries.all_changes(before.deliveries, (_, earlier, later) => {
    if earlier is some(was) and later is some(next) and is_same_delivery(earlier, later) {
      rule(was, next)
    } else {
      true
    }
  })
}

inline fn every_start(
  before: State,
  after: State,
  rule: fn(DeliveryKey, Delivery) -> Bool,
) -> Bool {
  after.deliveries.all_changes(before.deliveries, (key, was, next) => {
    if next is some(added) and not is_same_delivery(was, next) { rule(key, added) } else { true }
  })
}

fn may_charge(delivery: Delivery, now: Now) -> Bool {
  estimate = delivery.estimate(now) else return false
  delivery.ending is none
    and now.date < delivery.terms.deadline
    and estimate.shortfall() > 0
    and estimate.is_time_to_pay()
}
