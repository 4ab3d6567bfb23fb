// Measures a delivery's connections. Speeds are in bytes a second, and times are steady ones
// (clocks.stet), which only go back if the clock is set back while the server is down.
import server/store
import ./estimate { Speed }

// ## Free wireless

const short_window = 10s
const long_window = 60s

// Ranges are sized to take under two seconds, so a steady signal confirms one within this.
const quiet_window = 3s

// The bytes that were confirmed in the second that begins `at`.
data Arrival { at: Moment, bytes: Size }

// Free wireless is measured against the clock, so time without a signal counts against it, whether
// or not a connection looks open.
pub type FreeGauge { pub readonly since: Moment, arrivals: List<Arrival> = [] }

pub FreeGauge is store.Row

// The bytes that were confirmed in the seconds that began in the `window` before `now`.
pub spec fn FreeGauge.bytes_within(self, window: Duration, now: Moment) -> Int {
  @arrivals.sum(arrival => if now - window < arrival.at <= now { arrival.bytes } else { 0 })
}

// Whether the last `window` brought at least `speed` on average. A young delivery is measured over
// its whole life, in whole milliseconds, unless the clock has been set back.
spec fn FreeGauge.averaged(self, speed: Int, window: Duration, now: Moment) -> Bool {
  ms = if @since < now and now - @since < window {
    max((now - @since).ms(), 1)
  } else {
    window.ms()
  }

  @bytes_within(window, now) * 1_000 >= speed * ms
}

pub spec fn FreeGauge.has_kept_up(self, speed: Int, now: Moment) -> Bool {
  @averaged(speed, 10s, now) and @averaged(speed, 60s, now)
}

// Whether this is `was` with `bytes` more in the second of `now`, as any stretch of the last minute
// shows it. Times can't go back forever, so this leaves out a clock that's set before 1970.
pub spec fn FreeGauge.has_added(self, was: FreeGauge, bytes: Int, now: Moment) -> Bool {
  now < Moment.epoch() or every window: Duration {
    if window <= 60s {
      @bytes_within(window, now)
        == was.bytes_within(window, now) + if now - window < now.round_down(1s) { bytes } else { 0 }
    }
  }
}

pub fn FreeGauge.new(since: Moment) -> FreeGauge {
  claim result.since == since and result.arrivals.is_empty()

  FreeGauge { since }
}

pub fn FreeGauge.record(edit self, bytes: Size, now: Moment) {
  // The bytes are counted once, in this second, and nothing else from the last minute changes.
  claim @has_added(old self, bytes, now)
  claim @since == old @since

  @arrivals.retain(arrival => arrival.is_within(long_window, now))
  second = now.round_down(1s)
  if @arrivals.find_where(arrival => arrival.at == second) is some(index) {
    @arrivals[index].bytes += bytes
  } else {
    @arrivals.push(Arrival { at: second, bytes })
  }
}

// Half of the lower of two averages. The short one notices a lost signal quickly, and the long one
// keeps a brief burst from being taken for a good connection.
pub fn FreeGauge.cautious_speed(self, now: Moment) -> Size {
  // **The cautious speed.** At any age, it's exactly half of the speed that has been kept up over
  // both the last ten seconds and the last minute, rounded down.
  claim @has_kept_up(2 * result, now) and not @has_kept_up(2 * (result + 1), now)

  min(@average(short_window, now), @average(long_window, now)) / 2
}

// Whether nothing has been confirmed for between two and three seconds, as arrivals are rounded.
pub fn FreeGauge.is_quiet(self, now: Moment) -> Bool {
  claim result == (@bytes_within(3s, now) == 0)

  @total(quiet_window, now) == 0
}

fn FreeGauge.total(self, window: Duration, now: Moment) -> Int {
  @arrivals.sum(arrival => if arrival.is_within(window, now) { arrival.bytes } else { 0 })
}

fn FreeGauge.average(self, window: Duration, now: Moment) -> Size {
  // A young delivery is measured over its whole life, unless the clock has been set back.
  span = if now > @since { min(now - @since, window) } else { window }
  per_second(@total(window, now), span)
}

fn Arrival.is_within(self, window: Duration, now: Moment) -> Bool { now - window < @at <= now }

// ## Mobile data

// Mobile data is idle by choice, so it's measured only while a range is on its way. Each range
// halves the weight of those before it.
pub type PaidGauge { bytes: Size, time: Duration }

pub PaidGauge is store.Row

// Whether `speed` is the bytes over the time, rounded down, but at least 1.
pub spec fn PaidGauge.shows(self, speed: Int) -> Bool {
  ms = max(@time.ms(), 1)
  speed >= 1 and (speed == 1 or speed * ms <= @bytes * 1_000) and @bytes * 1_000 < (speed + 1) * ms
}

// Whether this is `was` at half its weight, with one more range.
pub spec fn PaidGauge.has_added(self, was: PaidGauge, bytes: Int, took: Duration) -> Bool {
  @bytes == was.bytes / 2 + bytes and @time == was.time / 2 + took
}

// A trial would cost money, so it starts from a guess, which counts as one second's measurement.
pub fn PaidGauge.new(assumed: Speed) -> PaidGauge {
  claim result.bytes == assumed and result.time == 1s
  claim result.shows(assumed)

  PaidGauge { bytes: assumed, time: 1s }
}

// `bytes` is 0 for a range that was lost.
pub fn PaidGauge.with_range(self, bytes: Size, took: Duration) -> PaidGauge {
  claim result.has_added(self, bytes, took)

  PaidGauge { bytes: @bytes / 2 + bytes, time: @time / 2 + took }
}

pub fn PaidGauge.speed(self) -> Speed {
  claim @shows(result)

  max(per_second(@bytes, @time), 1)
}

// Whether the bytes came no faster than `speed`, or no slower, give or take the rounding of halves.
spec fn PaidGauge.is_at_most(self, speed: Int) -> Bool {
  @bytes * 1_000_000 <= speed * (@time.micros() + 1)
}

spec fn PaidGauge.is_at_least(self, speed: Int) -> Bool {
  (@bytes + 1) * 1_000_000 >= speed * @time.micros()
}

// **The paid speed isn't made up.** A range only moves the measurement toward its own speed, and
// never past it. Too high a speed would start paying late, and too low a one would start early.
pub proof fn stays_between(
  was: PaidGauge,
  next: PaidGauge,
  bytes: Size,
  took: Duration,
  limit: Speed,
) {
  require 0s <= was.time <= 1h, 0s <= took <= 1h, next.has_added(was, bytes, took)

  claim if was.is_at_most(limit) and bytes * 1_000_000 <= limit * took.micros() {
    next.is_at_most(limit)
  }

  claim if was.is_at_least(limit) and bytes * 1_000_000 >= limit * took.micros() {
    next.is_at_least(limit)
  }
}

// Speeds go by whole milliseconds, and a shorter time is taken as one.
fn per_second(bytes: Size, time: Duration) -> Size { bytes * 1_000 / max(time.ms(), 1) }
