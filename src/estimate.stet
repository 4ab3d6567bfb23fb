// What the two connections can still carry before the deadline, and when to begin paying.
must not panic

// Paid delivery is planned to end this long before the deadline, at half of its measured speed.
const margin = 10s

pub type Speed = Int where 1 <= it <= 1 << 56  // in bytes a second

pub data Estimate {
  now: Moment,
  deadline: Moment,
  missing: Size,
  free_speed: Size,  // already cautious
  paid_speed: Speed,
  budget: Size,  // the most that paid ranges can still deliver within the cap
}

pub type Outlook =
  | free                // Free delivery will finish in time.
  | paid(from: Moment)  // Both together will, if paid delivery begins by then.
  | short(bytes: Size)  // Both together will be this far short at the deadline.

// ## The rules, in SPEC.md's words

spec fn Estimate.ms_left(self) -> Int { max((@deadline - @now).ms(), 0) }

pub spec fn Estimate.free_will_finish(self) -> Bool { @free_speed * @ms_left() >= @missing * 1_000 }

pub spec fn Estimate.both_will_miss(self) -> Bool {
  @free_speed * @ms_left() / 1_000 + min(@paid_speed * @ms_left() / 1_000, @budget) < @missing
}

// ## The calculations

// Returns how many of `bytes` would be left at the deadline, at this speed.
fn Estimate.left_over(self, bytes: Size, speed: Size) -> Size {
  capacity = i128(speed) * max((@deadline - @now).ms(), 0) / 1_000
  if capacity >= bytes { 0 } else { bytes - Int(capacity) }
}

// How much of the map free delivery won't have carried by the deadline.
pub fn Estimate.shortfall(self) -> Size {
  claim result == max(@missing - @free_speed * @ms_left() / 1_000, 0)
  claim (result == 0) == @free_will_finish()

  @left_over(@missing, @free_speed)
}

// How much of the shortfall the cap allows paying for.
fn Estimate.to_pay(self) -> Size {
  claim result <= @shortfall() and result <= @budget
  claim result == @shortfall() or result == @budget

  min(@shortfall(), @budget)
}

// The latest moment to begin paid delivery, which may have passed. It's worked out afresh before
// each paid range, so paying pauses whenever it gets ahead, and leaves free wireless every chance.
pub fn Estimate.latest_start(self) -> Moment {
  @deadline - margin - Duration.from_seconds((2 * @to_pay()).ceil_div(@paid_speed))
}

pub fn Estimate.is_time_to_pay(self) -> Bool {
  // **Last resort.** It's never time to pay while free delivery will finish in time.
  claim if @free_will_finish() or @now >= @deadline { not result }

  // **The latest moment.** Paying isn't put off unless half the paid speed would still end ten
  // seconds early, and doesn't begin while it would end eleven seconds early.
  claim if not result and @now < @deadline and @to_pay() > 0 {
    @paid_speed * (@ms_left() - 10_000) >= 2 * @to_pay() * 1_000
  }

  claim if result { @paid_speed * (@ms_left() - 11_000) < 2 * @to_pay() * 1_000 }

  @to_pay() > 0 and @latest_start() <= @now < @deadline
}

pub fn Estimate.outlook(self) -> Outlook {
  claim (result is :free) == @free_will_finish()
  claim (result is :short(_)) == @both_will_miss()

  if @shortfall() == 0 { return :free }
  short = @shortfall() - @to_pay() + @left_over(@to_pay(), @paid_speed)
  if short > 0 { :short(short) } else { :paid(@latest_start()) }
}
