// Saves what becomes of a delivery once a connection is open: a range arrives or is lost, the terms
// are amended, or it ends early.
import server/rules
import ./delivery { Verdict }
import ./roster { Roster }
import ./state { database, Link, State }
import ./terms { Amendment, Kind }
import ./timekeeper

pub fn settle(link: Link, is_intact: Bool, took: Duration) {
  claim before State.settle(_, used, recorded, time, _) {
    used == link and recorded == is_intact and time == took
  }

  timekeeper.change((state, now) => state.settle(link, is_intact, took, now))
}

// A range that was on its way when its connection ended is lost, which may call for a warning on
// the other connection.
pub fn write_off_range(link: Link) {
  claim before settle(_, is_intact, _) { not is_intact }

  if database.state().delivery_for(link).ledger.unconfirmed(link.kind) is not none {
    settle(link, false, 0s)
  }
}

pub fn amend(link: Link, amendment: Amendment) -> Verdict {
  claim before State.amend(_, used, saved, _) { used == link and saved == amendment }

  timekeeper.change((state, now) => state.amend(link, amendment, now))
}

// ## Endings

// These two don't use `timekeeper.change`, since neither they nor the saved rules that allow them
// go by the time. So they leave any new step of the clock for `timekeeper.count_clock_steps`.

pub fn cancel(link: Link) {
  database.change(rules.no_caller(), (state, _) => state.cancel(link))
  set_apart_if_ended(link)
}

pub fn end_as_changed(link: Link) {
  database.change(rules.no_caller(), (state, _) => state.end_as_changed(link))
  set_apart_if_ended(link)
}

// The other connection may be stuck in a write, and has to count beside the name's new ones.
pub fn set_apart_if_ended(link: Link) {
  delivery = database.state().delivery_for(link)
  if delivery.ending is none { return }
  for kind in Kind.all {
    if delivery.connection(kind) is some(id) { Roster.set_apart(Link { ..link, kind, id }) }
  }
}
