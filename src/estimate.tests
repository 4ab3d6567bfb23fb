import ./clocks { at }

// With 1,000 seconds left, free delivery will carry 400,000 of the million bytes.
const falling_short = Estimate {
  now: at(0),
  deadline: at(1_000),
  missing: 1_000_000,
  free_speed: 400,
  paid_speed: 10_000,
  budget: 600_000,
}

test "the shortfall is paid for as late as is safe" {
  // 600,000 bytes take 120 seconds at half the paid speed, and the margin is 10.
  expect falling_short.outlook() == :paid(at(870))

  stalled = Estimate { ..falling_short, missing: 600_000, free_speed: 0 }
  expect not Estimate { ..stalled, now: at(870) - 1ms }.is_time_to_pay()
  expect Estimate { ..stalled, now: at(870) }.is_time_to_pay()
  expect not Estimate { ..stalled, now: at(1_000) }.is_time_to_pay()
}

test "free delivery that would end just on the deadline is in time" {
  expect Estimate { ..falling_short, free_speed: 1_000 }.outlook() == :free
  expect Estimate { ..falling_short, free_speed: 999 }.outlook() == :paid(at(989))
}

test "the deadline is missed if either the cap or the paid speed is too low" {
  expect Estimate { ..falling_short, budget: 599_999 }.outlook() == :short(1)
  expect Estimate { ..falling_short, paid_speed: 500 }.outlook() == :short(100_000)
  expect Estimate { ..falling_short, now: at(2_000) }.outlook() == :short(1_000_000)
}

test "a cap that's too small is spent as late as it can be" {
  expect Estimate { ..falling_short, budget: 50_000 }.latest_start() == at(980)
}

test "a deadline that's thousands of years away needs no paying" {
  distant = Estimate { ..falling_short, deadline: at(500_000_000_000), free_speed: 1 << 40 }
  expect distant.outlook() == :free
}
