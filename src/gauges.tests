import ./clocks { at }

// The gauges start well after 1970, so that a test can set the clock back to before they did.
fn after_start(seconds: Int) -> Moment { at(1_000 + seconds) }

// A gauge that began at 0, and got 1,000 bytes in each second from `first` to `last`.
fn steady(first: Int, last: Int) -> FreeGauge {
  var gauge = FreeGauge(after_start(0))
  for second in first..=last {
    gauge.record(400, after_start(second))
    gauge.record(600, after_start(second) + 1ms)
  }

  gauge
}

test "a steady free connection is counted at half its speed, from its first seconds on" {
  seconds = each(3, 10, 60, 500)
  expect 499 <= steady(1, seconds).cautious_speed(after_start(seconds) + 1ms) <= 500
}

test "a lost signal counts for nothing after ten seconds" {
  gauge = steady(1, 100)
  expect gauge.cautious_speed(after_start(105)) == 250
  expect gauge.cautious_speed(after_start(110)) == 0
}

test "a signal that has only just come back is trusted gradually" {
  expect steady(101, 112).cautious_speed(after_start(112) + 1ms) == 100
}

test "a clock that's set back doesn't raise the free speed" {
  expect steady(1, 100).cautious_speed(after_start(each(-50, 0, 20))) == 0
}

expect steady(1, 1_000).arrivals.size == 60

test "measurements soon outweigh the assumed paid speed" {
  var gauge = PaidGauge(64_000)
  expect gauge.speed() == 64_000
  for _ in 0..6 { gauge = gauge.with_range(10_000, 1s) }
  expect 10_000 <= gauge.speed() <= 10_500
}

test "a lost range lowers the paid speed" {
  expect PaidGauge(64_000).with_range(0, 1500ms).speed() == 16_000
  expect PaidGauge(1).with_range(0, 60s).speed() == 1
}
