import system
import ./clocks { after_step, at, on }

pub fn new_delivery(
  size: Size,
  deadline: Moment,
  cap: Size,
  paid_speed: Speed = 64_000,
  began: Moment = at(0),
) -> Delivery {
  version = Version { size, modified: system.FileTime.from_seconds(0) }
  Delivery(Terms { map: "city.map", deadline, cap }, version, paid_speed, on(began))
}

// A delivery of 1,000 bytes that began at 0.
fn due_at(deadline: Int, cap: Size) -> Delivery { new_delivery(1_000, at(deadline), cap) }

// ## Whole rides

// These are played a tenth of a second at a time, to see what the rules add up to.
const step = 100ms
const shift_starts = at(600)

// `free` is the free speed in each half minute before the shift, and repeats if it's too short.
data Ride { size: Size, cap: Size, free: List<Size>, paid: Size }

data Outcome { ending: Ending?, paid: Size, first_warned: Moment? }

// A range, and how much of it has still to cross.
data Crossing { kind: Kind, left: Int = 0 }

fn play(ride: Ride) -> Outcome {
  var delivery = new_delivery(ride.size, shift_starts, ride.cap)
  var now = at(0), first_warned: Moment? = none
  var crossings = [Crossing { kind: :free }, Crossing { kind: :paid }]
  while delivery.ending is none and now < shift_starts {
    if first_warned is none and delivery.estimate(on(now))?.outlook() is some(:short(_)) {
      first_warned = now
    }

    for edit crossing in crossings {
      if crossing.left <= 0 {
        crossing.left = delivery.assign(crossing.kind, 64_000, on(now))?.size else 0
      }
    }

    free_speed = ride.free[now.seconds() / 30 % ride.free.size]
    now += step
    for edit crossing in crossings {
      crossing.left -= (if crossing.kind is :free { free_speed } else { ride.paid }) / 10
      if crossing.left <= 0 { delivery.confirm(crossing.kind, step, on(now)) }
    }
  }

  Outcome { ending: delivery.ending, paid: delivery.ledger.paid, first_warned }
}

const megabyte = 1_000_000

test "free wireless that comes and goes costs nothing if it's enough in the end" {
  outcome =
    play(Ride { size: 10 * megabyte, cap: 10 * megabyte, free: [0, 0, 150_000], paid: 64_000 })
  expect outcome == Outcome { ending: :on_time, paid: 0, first_warned: none }
}

test "weak free wireless is used to the end, and little more than the difference is paid for" {
  // It carries 6 of the 10 megabytes by the deadline.
  outcome = play(Ride { size: 10 * megabyte, cap: 10 * megabyte, free: [10_000], paid: 200_000 })
  expect outcome.ending == :on_time and outcome.first_warned is none
  expect 4 * megabyte <= outcome.paid <= 4 * megabyte + 200_000
}

test "mobile data that's somewhat slower than assumed still ends in time" {
  outcome = play(Ride { size: 5 * megabyte, cap: 5 * megabyte, free: [0], paid: 35_000 })
  expect outcome.ending == :on_time
}

test "a hopeless delivery is warned of as soon as the trial is over" {
  outcome = play(Ride { size: 100 * megabyte, cap: megabyte, free: [50_000], paid: 64_000 })
  expect outcome.ending is none and outcome.first_warned == at(3)
}

table Signal | speed: Size {
  lost       | 0
  weak       | 10_000
  fair       | 60_000
  strong     | 300_000
}

type Megabytes = Int where 0 <= it <= 40

test "no courier overpays, or misses a deadline unwarned" (
  size: Megabytes,
  cap: Megabytes,
  first: Signal,
  later: [Signal],
  paid: Signal,
) {
  free = [first.speed] + later.map(signal => signal.speed)
  outcome = play(Ride { size: size * megabyte, cap: cap * megabyte, free, paid: paid.speed })
  expect outcome.paid <= cap * megabyte
  expect outcome.ending == :on_time or outcome.first_warned is not none
}

// ## Single moments

test "a clock that's set back doesn't restart the trial" {
  delivery = new_delivery(100, shift_starts, 0, began: at(500))
  expect delivery.estimate(on(at(100)))?.outlook() == :short(100)
}

test "a paid range that's overdue lowers the paid speed, and after a minute leaves the budget" {
  var delivery = new_delivery(10 * megabyte, shift_starts, 10 * megabyte)
  sent = shift_starts - 2m
  expect delivery.assign(:paid, 64_000, on(sent)) is not none

  (age, speed, budget) = each(
    (-1s, 64_000, 10_000_000),  // The clock has been set back.
    (1s, 64_000, 10_000_000),
    (9500ms, 9_600, 10_000_000),
    (60s, 528, 9_936_000),
  )
  estimate = delivery.estimate(on(sent + age)) else panic("no estimate")
  expect (estimate.paid_speed, estimate.budget) == (speed, budget)
}

test "a last receipt on the deadline is on time, and a later one isn't, whenever its range was sent" {
  var delivery = new_delivery(100, shift_starts, 100)
  kind = each(Kind.all)
  expect delivery.assign(kind, 100, on(shift_starts - 1s)) is not none

  (delay, ending) = each((0s, Ending.on_time), (1ms, Ending.late))
  delivery.confirm(kind, 1s + delay, on(shift_starts + delay))
  expect delivery.ending == ending
  expect delivery.assign(each(Kind.all), 100, on(shift_starts - 1s)) is none
}

// ## Amending

test "an amendment's number is judged before its deadline, and one that's refused changes nothing" {
  var delivery = due_at(600, 100)
  expect delivery.amend(Amendment { number: 5, deadline: at(300), cap: 200 }, on(at(10)))
    == :amended
  before = copy delivery

  (number, deadline, verdict) = each<(Int, Int, Verdict)>(
    (4, 900, :outdated),
    (5, 900, :outdated),
    (5, 20, :outdated),
    (6, 20, :past),
  )
  expect delivery.amend(Amendment { number, deadline: at(deadline), cap: 0 }, on(at(20))) == verdict
  expect delivery == before
}

test "a cap goes no lower than the charges, and the range that's on its way can still end the map" {
  var delivery = due_at(10, 5_000)
  expect delivery.assign(:paid, 1_000, on(at(5))) is not none
  expect delivery.amend(Amendment { number: 1, deadline: at(20), cap: 0 }, on(at(6))) == :amended
  expect delivery.terms == Terms { map: "city.map", deadline: at(20), cap: 1_000 }
  expect delivery.first_terms() == due_at(10, 5_000).terms

  delivery.confirm(:paid, 10s, on(at(15)))
  expect delivery.ending == :on_time
  expect delivery.amend(Amendment { number: 2, deadline: at(30), cap: 5_000 }, on(at(16))) == :ended
  expect delivery.ledger.cap == 1_000
}

test "the trial goes by the deadline in force, but doesn't come back once it's over" {
  (first, amended_at, next, trial_ends) =
    each((600, 100ms, 5, 500ms), (5, 100ms, 600, 3s), (5, 1s, 600, 1s))
  var delivery = due_at(first, 0)
  amendment = Amendment { number: 1, deadline: at(next), cap: 0 }
  expect delivery.amend(amendment, on(at(0) + amended_at)) == :amended
  expect delivery.estimate(on(at(0) + trial_ends)) is not none
  if amended_at < trial_ends {
    expect delivery.estimate(on(at(0) + trial_ends - 1ms)) is none
  }
}

test "a quote counts on free delivery, and on a paid range only while it's expected" {
  var delivery = due_at(10, 1_000)
  expect delivery.assign(:paid, 300, on(at(5))) is not none
  expect delivery.quote(at(600), on(at(5))) == :need(1_000, 0)
  expect delivery.quote(at(600), on(at(65))) == :need(1_300, 0)

  // 240 bytes in the last minute make a cautious 2 a second.
  expect delivery.assign(:free, 240, on(at(60))) is not none
  delivery.confirm(:free, 1s, on(at(61)))
  expect delivery.quote(at(161), on(at(61))) == :need(560, 0)
  expect delivery.quote(at(each(291, 600)), on(at(61))) == :need(300, 0)

  delivery.abandon(:paid, on(at(61)))
  expect delivery.quote(at(161), on(at(61))) == :need(860, 0)
}

// ## The last ten seconds

// 600 of its bytes were confirmed at 10, and none since.
fn last_heard_from_at_ten(deadline: Int) -> Delivery {
  var delivery = due_at(deadline, 0)
  expect delivery.assign(:free, 600, on(at(9))) is not none
  delivery.confirm(:free, 1s, on(at(10)))
  delivery
}

test "a quiet signal counts for nothing, but only after three seconds and in the last ten" {
  (deadline, now, is_counted) = each(
    (20, at(13) - 1ms, true),
    (20, at(13), false),
    (24, at(14) - 1ms, true),
    (24, at(14), false),
  )
  var delivery = last_heard_from_at_ten(deadline)

  // A damaged range is no sign of life.
  expect delivery.assign(:free, 100, on(at(11))) is not none
  delivery.abandon(:free, on(at(12)))
  expect (delivery.estimate(on(now))?.free_speed != 0) == is_counted
}

test "a quote counts on a quiet signal by the deadline that it asks about" {
  delivery = last_heard_from_at_ten(each(20, 600))
  expect delivery.quote(at(25), on(at(15))) == :need(400, 0)
  expect delivery.quote(at(26), on(at(15))) == :need(180, 0)
}

// ## A clock that's set back

test "a step back neither cuts the trial short nor brings it back" {
  (deadline, trial_ends) = each((600, 3s), (5, 500ms))
  delivery = due_at(deadline, 0)
  expect delivery.estimate(after_step(90s, at(0) + trial_ends - 1ms)) is none
  expect delivery.estimate(after_step(90s, at(0) + trial_ends)) is not none
}

test "a step back doesn't hide a paid range that's overdue, or a signal lost in the last seconds" {
  var paying = due_at(10, 1_000)
  expect paying.assign(:paid, 300, on(at(5))) is not none
  expect paying.estimate(after_step(90s, at(65)))?.budget == 700

  quiet = last_heard_from_at_ten(20)
  expect quiet.estimate(after_step(2s, at(12)))?.free_speed == 25
  expect quiet.estimate(after_step(2s, at(13)))?.free_speed == 0
}
