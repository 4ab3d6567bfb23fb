import system
import ./clocks { on }
import ./delivery { Ending }
import ./maps { Version }

fn day(number: Int) -> Moment { Moment.epoch() + 24h * number }

// All 1,000 bytes of the map may be paid for.
fn link_to(courier: Str, name: Str, kind: Kind, deadline: Moment = day(1)) -> Link {
  key: DeliveryKey = (courier, Name.of(name) else panic("not a name"))
  terms = Terms { map: "city.map", deadline, cap: 1_000 }
  Link { key, terms, kind, id: ConnectionId("first") }
}

// A paid connection of Ann's `monday`, which is told from its namesakes by its deadline.
fn monday_due(deadline: Moment) -> Link { link_to("ann", "monday", :paid, deadline) }

fn survey_of(letter: u8, modified: Int) -> Survey {
  var checksums = Checksums()
  checksums.add(List.filled(1_000, letter))
  version = Version { size: 1_000, modified: system.FileTime.from_seconds(modified) }
  Survey { version, checksums }
}

fn State.open_at(edit self, link: Link, now: Moment) {
  @open(link, survey_of('A', 0), 64_000, on(now))
}

test "a courier's quota doesn't affect others, and frees up a week after the deadlines" {
  var state = State {}
  for number in 0..1_000 { state.open_at(link_to("ann", "d{number}", :free), day(0)) }

  extra = link_to("ann", "extra", :free, day(9))
  expect state.open_at(extra, day(8)) fails :full
  state.open_at(link_to("ann", "d0", :paid), day(8))
  state.open_at(link_to("anna", "extra", :free, day(9)), day(8))

  state.open_at(extra, day(8) + 1s)
  expect state.deliveries.size() == 2 and state.checksums.size() == 2
}

test "a delivery that's been forgotten can't be opened again for a fresh cap" {
  var state = State {}
  monday = link_to("ann", "monday", :paid)
  state.open_at(monday, day(0))
  state.open_at(link_to("ann", "later", :free, day(10)), day(9))
  expect state.delivery_for(monday) fails :past
  expect state.open_at(monday, day(9)) fails :past
}

fn State.move_deadline(edit self, link: Link, number: Int, deadline: Moment, now: Moment) {
  expect @amend(link, Amendment { number, deadline, cap: 1_000 }, on(now)) == :amended
}

test "an amended delivery opens on just its first terms, and keeps those in force" {
  var state = State {}
  link = link_to("ann", "monday", :paid)
  state.open_at(link, day(0))
  state.move_deadline(link, 1, day(2), day(0))
  expect state.open_at(monday_due(day(2)), day(0)) fails :terms

  state.open_at(link, day(3))
  expect state.delivery_for(link).terms.deadline == day(2)
}

test "a connection that has been replaced can't amend" {
  var state = State {}
  link = link_to("ann", "monday", :paid)
  state.open_at(link, day(0))
  state.open_at(Link { ..link, id: ConnectionId("second") }, day(0))
  amendment = Amendment { number: 1, deadline: day(2), cap: 0 }
  expect state.amend(link, amendment, on(day(0))) fails :replaced
}

test "a delivery is kept for a week after the later of its first deadline and the one in force" {
  (first, in_force) = each((1, 30), (30, 1))
  var state = State {}
  monday = monday_due(day(first))
  state.open_at(monday, day(0))
  state.move_deadline(monday, 1, day(60), day(0))
  state.move_deadline(monday, 2, day(in_force), day(0))

  state.open_at(link_to("ann", "second", :free, day(40)), day(37))
  expect state.find(monday) is not none
  state.open_at(link_to("ann", "third", :free, day(40)), day(37) + 1s)
  expect state.open_at(monday, day(37) + 1s) fails :past
}

// ## Cancelling, and other endings

fn State.start_and_cancel(edit self, link: Link, now: Moment) {
  @open_at(link, now)
  @cancel(link)
}

fn State.start_and_end(edit self, link: Link, ending: Ending, now: Moment) {
  @open_at(link, now)
  match ending {
    :cancelled => @cancel(link)
    :changed => @end_as_changed(link)
    :on_time | :late => {
      due_at = link.terms.deadline
      expect @assign(link, 1_000, on(due_at - 5s)) is not none
      @settle(link, true, 1s, on(if ending is :late { due_at + 1s } else { due_at }))
    }
  }

  expect @delivery_for(link).ending == ending
}

test "cancelling keeps the account and frees the name, for a delivery that starts from nothing" {
  var state = State {}
  first = monday_due(day(1))
  state.open_at(first, day(0))
  expect state.assign(first, 100, on(day(1) - 5s)) is not none
  state.cancel(first)
  expect state.checksums.size() == 0

  state.open_at(monday_due(day(2)), day(1))
  expect state.delivery_for(monday_due(day(2))).ledger.paid == 0
  cancelled = state.delivery_for(first)
  expect cancelled.ending == :cancelled and cancelled.ledger.paid == 100
  expect cancelled.ledger.kept() == 0
}

test "nothing that an ended delivery's connection does changes it, or the name's new one" {
  var state = State {}
  first = monday_due(day(1))
  state.start_and_end(first, each(Ending.all), day(0))
  if each(false, true) { state.start_and_cancel(monday_due(day(2)), day(0)) }
  if each(false, true) { state.open_at(monday_due(day(3)), day(0)) }
  rows = (state.deliveries.all().to_list(), state.retired.all().to_list())

  now = day(1) - 5s
  state.open_at(first, now)
  expect state.assign(first, 100, on(now)) is none
  state.settle(first, true, 1s, on(now))
  expect state.amend(first, Amendment { number: 1, deadline: day(9), cap: 5 }, on(now)) == :ended
  state.end_as_changed(first)
  state.cancel(first)
  expect (state.deliveries.all().to_list(), state.retired.all().to_list()) == rows
}

test "a connection that has been replaced can't cancel, and a delivery that has ended stays" {
  var state = State {}
  link = monday_due(day(1))
  newer = Link { ..link, id: ConnectionId("second") }
  state.open_at(link, day(0))
  state.open_at(newer, day(0))
  expect state.cancel(link) fails :replaced

  state.end_as_changed(newer)
  state.cancel(newer)
  expect state.delivery_for(newer).ending == :changed
}

test "a courier who has 1,000 deliveries can cancel one and start another" {
  var state = State {}
  for number in 0..1_000 { state.open_at(link_to("ann", "d{number}", :free), day(0)) }

  state.cancel(link_to("ann", "d0", :free))
  state.open_at(link_to("ann", "d0", :free, day(2)), day(0))
  expect state.open_at(link_to("ann", "extra", :free), day(0)) fails :full
}

test "1,000 cancelled deliveries fill their own courier's quota, until a week after the deadlines" {
  var state = State {}
  tuesday = link_to("ann", "tuesday", :free)
  state.open_at(tuesday, day(0))
  for number in 0..1_000 {
    state.start_and_cancel(monday_due(day(1) + 1s * number), day(0))
  }

  expect state.open_at(monday_due(day(9)), day(8)) fails :full
  state.open_at(link_to("anna", "monday", :free, day(20)), day(8))

  // Neither an account nor a cancel is ever refused for lack of room.
  state.open_at(monday_due(day(1)), day(8))
  state.cancel(tuesday)

  state.open_at(monday_due(day(9)), day(8) + 1s)
  expect state.retired.size() == 999
}

test "a cancelled delivery is kept for a week after both of its deadlines, and never starts again" {
  (first, in_force) = each((1, 30), (30, 1))
  var state = State {}
  monday = monday_due(day(first))
  state.open_at(monday, day(0))
  state.move_deadline(monday, 1, day(in_force), day(0))
  state.cancel(monday)

  state.open_at(link_to("ann", "second", :free, day(40)), day(37))
  state.open_at(link_to("bo", "second", :free, day(40)), day(38))
  expect state.has_ended(monday)
  state.open_at(link_to("ann", "third", :free, day(40)), day(37) + 1s)
  expect state.open_at(monday, day(37) + 1s) fails :past
}

test "deliveries that have given up a name count with those that have one, until their week is up" {
  var state = State {}
  state.open_at(link_to("ann", "tuesday", :free, day(2)), day(0))
  state.start_and_cancel(monday_due(day(2)), day(0))
  for number in 0..999 {
    state.start_and_end(monday_due(day(1) + 1s * number), Ending.all[number % 3], day(0))
  }

  expect state.open_at(monday_due(day(9)), day(8)) fails :full
  state.open_at(monday_due(day(9)), day(8) + 1s)
  expect state.find(monday_due(day(1))) is none and state.has_ended(monday_due(day(1) + 1s))
  expect state.open_at(link_to("ann", "extra", :free, day(9)), day(8) + 1s) fails :full
}

test "a delivery that's still going gives way a week after its deadlines, and is then past" {
  var state = State {}
  first = monday_due(day(1))
  state.open_at(first, day(0))
  state.move_deadline(first, 1, day(2), day(0))
  expect state.open_at(monday_due(day(20)), day(9)) fails :terms
  state.open_at(monday_due(day(20)), day(9) + 1s)
  expect state.delivery_for(first) fails :past
}

// ## These break each rule in saved_rules.stet on purpose, which the server never does.

const monday_key: DeliveryKey = ("ann", "monday")
const due = day(1)

fn rules_allow(before: State, after: State, now: Moment) -> Bool {
  var tx = saved_state.fake_tx("", now)
  saved_state.run_rules(before, after, edit tx)
  tx.broken_rule is none
}

fn State.allows(self, now: Moment, make_edit: fn(edit State) fails Refusal) -> Bool {
  var after = copy self
  make_edit(edit after)
  rules_allow(self, after, now)
}

// Returns whether the rules allow this edit at `now`, starting from a delivery that has been
// charged for 100 bytes.
fn is_allowed(now: Moment, make_edit: fn(edit State) fails Refusal) -> Bool {
  var before = State {}
  link = link_to("ann", "monday", :paid)
  before.open_at(link, day(0))
  expect before.assign(link, 100, on(due - 5s)) is not none
  before.allows(now, make_edit)
}

fn State.charge_again(edit self) {
  expect @assign(link_to("ann", "monday", :paid), 100, on(due - 4s)) is not none
}

test "a charge can't be made out of time or undone, and the first terms can't change" {
  expect is_allowed(due - 4s, state => state.charge_again())
  expect not is_allowed(each(day(0), due - 12s, due), state => state.charge_again())

  expect not is_allowed(due, state => {
    state.deliveries.remove(monday_key)
    state.open_at(link_to("ann", "monday", :paid), day(0))
  })

  expect not is_allowed(due - 4s, state => {
    state.deliveries.remove(monday_key)
    link = monday_due(due + 1s)
    state.open_at(link, day(0))
    expect state.assign(link, 100, on(due - 4s)) is not none
  })
}

test "an amendment can't be saved after its deadline, or along with a charge" {
  link = link_to("ann", "monday", :paid)
  expect is_allowed(day(2) - 1ms, state => state.move_deadline(link, 1, day(2), due))
  expect not is_allowed(day(2), state => state.move_deadline(link, 1, day(2), due))
  expect not is_allowed(due - 4s, state => {
    state.charge_again()
    state.move_deadline(link, 1, day(2), due - 4s)
  })
}

// A delivery that was first due on day 3, after one amendment.
fn amended(number: Int, deadline: Moment) -> State {
  var state = State {}
  link = monday_due(day(3))
  state.open_at(link, day(0))
  state.move_deadline(link, number, deadline, day(0))
  state
}

test "an amendment can only be undone by a newer one" {
  number = each(4, 5, 6)
  next = amended(number, day(4)).delivery_for(monday_due(day(3)))
  expect amended(5, day(2)).allows(day(0), state => state.deliveries.put(monday_key, next))
    == (number == 6)
}

test "an amended delivery can't be forgotten until a week after both of its deadlines" {
  (in_force, kept_until) = each((day(2), day(10)), (day(4), day(11)))
  before = amended(1, in_force)
  expect not before.allows(kept_until, state => state.deliveries.remove(monday_key))
  expect before.allows(kept_until + 1s, state => state.deliveries.remove(monday_key))
}

test "a map can't be saved as on time after its deadline, or as late before it" {
  (saved, confirmed) = (each(due, due + 1ms), each(due, due + 1ms))
  link = link_to("ann", "monday", :free)
  is_saved = is_allowed(saved, state => {
    state.open_at(link, day(0))
    expect state.assign(link, 1_000, on(due - 4s)) is not none
    state.settle(link, true, 4s, on(confirmed))
  })

  expect is_saved == (saved == confirmed)
}

test "a delivery can't be forgotten until a week after its deadline" {
  expect not is_allowed(each(due, due + 1s, day(8)), state => state.deliveries.remove(monday_key))
  expect is_allowed(day(8) + 1s, state => state.deliveries.remove(monday_key))
}

test "a delivery can't start past its deadline, or with something paid or delivered" {
  link = link_to("ann", "tuesday", :paid)
  expect is_allowed(due - 4s, state => state.open_at(link, day(0)))
  expect not is_allowed(due, state => state.open_at(link, day(0)))

  kind = each(Kind.all)
  expect not is_allowed(due - 4s, state => {
    carrier = Link { ..link, kind }
    state.open_at(carrier, day(0))
    expect state.assign(carrier, 100, on(due - 4s)) is not none
    state.settle(carrier, kind is :free, 0s, on(due - 4s))
  })
}

test "a delivery can't move to another version of its map" {
  survey = each(survey_of('A', 1), survey_of('B', 0))
  expect not is_allowed(due - 4s, state => {
    state.deliveries.remove(monday_key)
    state.open(link_to("ann", "monday", :paid), survey, 64_000, on(day(0)))
    state.charge_again()
  })
}

test "a delivery can't start without its checksums, or lose them" {
  expect not is_allowed(day(0), state => state.checksums.remove(monday_key))
  expect not is_allowed(day(0), state => {
    link = link_to("ann", "tuesday", :paid)
    state.open_at(link, day(0))
    state.checksums.remove(link.key)
  })
}

test "a delivery that has ended can't be taken up again" {
  var running = State {}
  link = link_to("ann", "monday", :paid)
  running.open_at(link, day(0))
  var ended = copy running
  ended.end_as_changed(link)

  expect not ended.allows(
    day(0),
    state => state.deliveries.put(monday_key, running.delivery_for(link)),
  )
}

test "a delivery can't be cancelled without its account, or keep its name" {
  link = monday_due(due)
  expect is_allowed(due, state => state.cancel(link))
  expect not is_allowed(due, state => {
    state.cancel(link)
    state.retired.remove(link.retired_key())
  })

  expect not is_allowed(due, state => {
    state.deliveries.remove(monday_key)
    state.start_and_cancel(link, day(0))
  })

  expect not is_allowed(due, state => {
    _ = state.deliveries.update(monday_key, delivery => delivery.cancel())
  })
}

test "a cancelled delivery can't start again, change, or be forgotten within its week" {
  var before = State {}
  before.start_and_cancel(monday_due(due), day(0))
  key = monday_due(due).retired_key()
  expect before.allows(day(0), state => state.open_at(monday_due(day(2)), day(0)))
  expect not before.allows(day(0), state => {
    cancelled = state.delivery_for(monday_due(due))
    state.retired.remove(key)
    state.open_at(monday_due(due), day(0))
    state.retired.put(key, cancelled)
  })

  expect not before.allows(day(0), state => {
    state.retired.put(key, amended(1, day(2)).delivery_for(monday_due(day(3))))
  })

  expect not before.allows(day(8), state => state.retired.remove(key))
  expect before.allows(day(8) + 1s, state => state.retired.remove(key))
}

test "a delivery that has ended can't lose its name without its account, or one that hasn't at all" {
  var running = State {}
  link = monday_due(due)
  running.open_at(link, day(0))
  var ended = copy running
  ended.end_as_changed(link)
  var reused = copy ended
  reused.open_at(monday_due(day(2)), day(0))

  (has_ended, keeps_account) = (each(false, true), each(false, true))
  if not keeps_account { reused.retired.remove(link.retired_key()) }
  before = if has_ended { ended } else { running }
  expect rules_allow(before, reused, day(0)) == (has_ended and keeps_account)
}
