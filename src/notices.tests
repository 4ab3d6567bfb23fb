import ./clocks { after_step, at, on }
import ./delivery { ConnectionId, new_delivery }

// A delivery that began at 0, is due at 1,000, and has had nothing over a free connection.
fn stalled(size: Size, cap: Size) -> Delivery {
  new_delivery(size, at(1_000), cap, paid_speed: 1_000)
}

test "a warning goes out once, and is withdrawn only after ten better seconds in a row" {
  short = stalled(5_000, 4_000)
  affordable = stalled(5_000, 5_000)
  var briefing = Briefing(:free)
  expect briefing.next_notice(short, on(at(2))) is none
  expect briefing.next_notice(short, on(at(3))) == :outlook(:short(1_000))
  expect briefing.next_notice(affordable, on(at(4))) is none
  expect briefing.next_notice(short, on(at(12))) is none
  expect briefing.next_notice(affordable, on(at(21))) is none
  expect briefing.next_notice(affordable, on(at(22))) == :outlook(:paid(at(980)))
  expect briefing.next_notice(short, on(at(22))) == :outlook(:short(1_000))
  expect briefing.next_notice(short, on(at(1_000))) is none
  expect briefing.next_notice(short, on(at(1_001))) == :missed(0)
  expect briefing.next_notice(short, on(at(1_002))) is none
}

test "a step back neither hurries better news nor holds it up" {
  step = each(5s, 90s)
  var briefing = Briefing(:free)
  expect briefing.next_notice(stalled(5_000, 4_000), on(at(3))) == :outlook(:short(1_000))
  expect briefing.next_notice(stalled(5_000, 5_000), after_step(step, at(12))) is none
  expect briefing.next_notice(stalled(5_000, 5_000), after_step(step, at(13))) is not none
}

test "a new starting time goes only to a free connection, and at most every ten seconds" {
  kind = each(Kind.all)
  var briefing = Briefing(kind)
  expect briefing.next_notice(stalled(5_000, 50_000), on(at(3))) == :outlook(:paid(at(980)))
  expect briefing.next_notice(stalled(50_000, 50_000), on(at(12))) is none
  expect briefing.next_notice(stalled(6_000, 50_000), on(at(13))) is none

  moved = briefing.next_notice(stalled(50_000, 50_000), on(at(13)))
  expect if kind is :free { moved == :outlook(:paid(at(890))) } else { moved is none }
}

test "a new connection of the other kind has bad news told again, once, and nothing else" {
  (size, now, again) = each<(Size, Moment, Notice?)>(
    (0, at(3), none),
    (5_000, at(3), :outlook(:paid(at(980)))),
    (5_001, at(3), :outlook(:short(1))),
    (5_001, at(1_001), none),
  )
  var delivery = stalled(size, 5_000), briefing = Briefing(:paid)
  expect briefing.next_notice(delivery, on(now)) is not none
  delivery.attach(:free, ConnectionId("new"), on(now))
  expect briefing.next_notice(delivery, on(now)) == again
  expect briefing.next_notice(delivery, on(now + 1s)) is none
}

test "the account at the deadline is given again if a last charge turns up after it" {
  var delivery = stalled(5_000, 5_000), briefing = Briefing(:free)
  expect briefing.next_notice(delivery, on(at(1_000) + 1ms)) == :missed(0)
  expect delivery.assign(:paid, 100, on(at(1_000) - 1ms)) is not none
  expect briefing.next_notice(delivery, on(at(1_000) + 5ms)) == :missed(100)
}

// With no free speed, these give each of the three outlooks.
table Prospect | size: Size {
  arrived      | 0
  affordable   | 5_000
  hopeless     | 5_001
}

type Seconds = Int where 1 <= it <= 12
type Event = open(Kind) | close(Kind) | change(Prospect) | wait(Seconds)

test "the last that a phone heard, on any connection, is never better than the estimate" (
  first: Prospect,
  events: [Event],
) {
  var now = at(3), prospect = first, last_heard: Notice? = none
  var ids = Map<Kind, ConnectionId>(), briefings = Map<Kind, Briefing>()
  for number, event in [Event.open(:free)] + events {
    match event {
      :open(kind) => {
        ids[kind] = ConnectionId("{number}")
        briefings[kind] = Briefing(kind)
      }
      :close(kind) => _ = briefings.swap_remove(kind)
      :change(next) => prospect = next
      :wait(seconds) => now += 1s * seconds
    }

    var delivery = stalled(prospect.size, 5_000)
    for kind, id in ids { delivery.attach(kind, id, on(now)) }
    for _, edit briefing in briefings {
      last_heard = briefing.next_notice(delivery, on(now)) else last_heard
    }

    if briefings.is_empty() { continue }
    estimate = delivery.estimate(on(now)) else panic("no estimate")
    expect last_heard is some(notice) and severity(notice) >= severity(:outlook(estimate.outlook()))
  }
}
