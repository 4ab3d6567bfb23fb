// What the two connections can still carry before the deadline, and when to begin paying.
must not panic

// Paid delivery is planned to end this long before the deadline, at half of its measured speed.
const margin = 10s

pub type Speed = Int where 1 <= it <= 1 << 56  // in bytes a second

pub data Estimate {
  now: Moment,
  deadline: Moment,
  missing: Size,
  free_speed: Size,  // already cautious
  paid_speed: Speed,
  budget: Size,  // the most that paid ranges can still deliver within the cap
}

pub type Outlook =
  | free                // Free delivery will finish in time.
  | paid(from: Moment)  // Both together will, if paid delivery begins by then.
  | short(bytes: Size)  // Both together will be this far short at the deadline.

// ## The rules, in SPEC.md's words

spec fn Estimate.ms_left(self) -> Int { max((@deadline - @now).ms(), 0) }

pub spec fn Estimate.free_will_finish(self) -> Bool { @free_speed * @ms_left() >= @missing * 1_000 }

spec fn Estimate.free_capacity(self) -> Int { @free_speed * @ms_left() / 1_000 }

spec fn Estimate.joint_capacity(self) -> Int {
  @free_capacity() + min(@paid_speed * @ms_left() / 1_000, @budget)
}

pub spec fn Estimate.both_will_miss(self) -> Bool { @joint_capacity() < @missing }

// Whether paying from `start`, at half the paid speed, carries what free delivery won't and ends
// ten seconds early.
spec fn Estimate.is_safe_start(self, start: Moment) -> Bool {
  micros = @deadline.micros() - start.micros() - 10_000_000
  @paid_speed * micros >= 2 * (@missing - @free_capacity()) * 1_000_000
}

// ## The calculations

// Returns how many of `bytes` would be left at the deadline, at this speed.
fn Estimate.left_over(self, bytes: Size, speed: Size) -> Size {
  capacity = i128(speed) * max((@deadline - @now).ms(), 0) / 1_000
  if capacity >= bytes { 0 } else { bytes - Int(capacity) }
}

// How much of the map free delivery won't have carried by the deadline.
pub fn Estimate.shortfall(self) -> Size {
  claim result == max(@missing - @free_speed * @ms_left() / 1_000, 0)
  claim (result == 0) == @free_will_finish()

  @left_over(@missing, @free_speed)
}

// How much of the shortfall the cap allows paying for.
fn Estimate.to_pay(self) -> Size {
  claim result <= @shortfall() and result <= @budget
  claim result == @shortfall() or result == @budget

  min(@shortfall(), @budget)
}

// The latest moment to begin paid delivery, which may have passed. It's worked out afresh before
// each paid range, so paying pauses whenever it gets ahead, and leaves free wireless every chance.
pub fn Estimate.latest_start(self) -> Moment {
  @deadline - margin - Duration.from_seconds((2 * @to_pay()).ceil_div(@paid_speed))
}

pub fn Estimate.is_time_to_pay(self) -> Bool {
  // **Last resort.** It's never time to pay while free delivery will finish in time.
  claim if @free_will_finish() or @now >= @deadline { not result }

  // **The latest moment.** Paying isn't put off unless half the paid speed would still end ten
  // seconds early, and doesn't begin while it would end eleven seconds early.
  claim if not result and @now < @deadline and @to_pay() > 0 {
    @paid_speed * (@ms_left() - 10_000) >= 2 * @to_pay() * 1_000
  }

  claim if result { @paid_speed * (@ms_left() - 11_000) < 2 * @to_pay() * 1_000 }

  @to_pay() > 0 and @latest_start() <= @now < @deadline
}

pub fn Estimate.outlook(self) -> Outlook {
  claim (result is :free) == @free_will_finish()
  claim (result is :short(_)) == @both_will_miss()

  // **The bytes in a warning** are those that neither connection will have carried.
  claim if result is :short(bytes) { bytes == @missing - @joint_capacity() }

  // **The time in a plan** is the last second that's safe. Times can't go back forever, so this
  // leaves out a clock that's set before the second minute of 1970.
  claim if result is :paid(from) and @now.seconds() >= 60 {
    @is_safe_start(from) and not @is_safe_start(from + 1s)
  }

  // A phone that opens its paid connection when it's told to is neither early nor late.
  claim if result is :paid(from) { @is_time_to_pay() == (from <= @now) }

  if @shortfall() == 0 { return :free }
  short = @shortfall() - @to_pay() + @left_over(@to_pay(), @paid_speed)
  if short > 0 { return :short(short) }

  // The start is at most about twice the time left before the deadline, so it isn't clamped.
  spec seconds = (2 * @to_pay()).ceil_div(@paid_speed)
  prove (seconds - 1) * 1_000 < 2 * @ms_left()
  prove if @now.seconds() >= 60 {
    @latest_start().micros() == @deadline.micros() - 10_000_000 - seconds * 1_000_000
  }

  :paid(@latest_start())
}
