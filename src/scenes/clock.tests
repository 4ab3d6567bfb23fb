// A server whose clock is set back.
import server/scenarios { kill, move_clock, start, wait }
import ../main { ann, bo, fast_paid, map_of, seconds_from_now, with_server }
import ../phone { done_for_free, Line, Phone, Piece }

with scenarios

test "a clock that's set back while a paid range is on its way doesn't make the map late" {
  with_server(6_400_000, () => {
    // Mobile data is as fast as assumed throughout, and needs 100 seconds.
    var phone = Phone(ann, 215s, 6_400_000), paid = phone.open("paid", "paid")
    for number in 0..3 {
      piece = paid.expect_range(1m)
      if number == 2 { move_clock(-2s) }
      wait(1s * piece.bytes.size / 64_000)
      phone.confirm(edit paid, piece)
    }

    phone.download(edit paid, 64_000, 4m)
    expect paid.heard.last() == "END on_time paid=6400000 kept=6400000 cap=6400000"
  })
}

type Seconds = Int where 0 <= it <= 90

test "steady mobile data ends ten seconds early, whenever and however far the clock is set back" (
  steps_back: [Seconds; 6],
) {
  with_server(1_000_000, () => {
    var phone = Phone(ann, 45s, 1_000_000), paid = phone.open("paid", "paid")
    for seconds in steps_back {
      piece = paid.expect_range(3m)
      move_clock(-1s * seconds)
      wait(1s * piece.bytes.size / 64_000)
      phone.confirm(edit paid, piece)
    }

    phone.download(edit paid, 64_000, 3m)
    expect paid.heard.last() == "END on_time paid=1000000 kept=1000000 cap=1000000"
    expect Clock.now().seconds() <= phone.deadline - 10
  })
}

// The server has saved a change just before its clock is set back.
fn step_back_after_change(step: Duration) {
  expect Phone(bo, 1h, 0).open("paid", "bo").first_answer().starts_with("OK ")
  wait(1s)
  move_clock(-step)
}

test "a delivery that starts just after the clock is set back is paid for in time" {
  step = each(30s, 10s, 90s)
  with_server(1_000_000, () => {
    step_back_after_change(step)
    latest = Clock.now().round_down(1s) + 5s
    var phone = Phone(ann, 45s, 1_000_000), paid = phone.open("paid", "paid")
    first = paid.expect_range(1m)
    expect Clock.now() <= latest

    wait(1s * first.bytes.size / 64_000)
    phone.confirm(edit paid, first)
    phone.download(edit paid, 64_000, 1m)
    expect paid.heard.last() == "END on_time paid=1000000 kept=1000000 cap=1000000"
  })
}

test "after any step back, starting, amending, paying and ending all go by the clock as it is" {
  (step, amends) = (each(0s, 2s, 10s, 30s, 55s, 61s, 1h), each(false, true))
  with_server(5_000, () => {
    step_back_after_change(step)
    due = seconds_from_now(20s)
    var phone = Phone(ann, if amends { 2h } else { 20s }, 5_000)
    var paid = phone.open("paid", "paid", lines: if amends { "AMEND 1 {due} 5000\n" } else { "" })

    piece = paid.expect_range(20s)
    expect paid.heard.last() == "PLAN paid {due - 11}" and Clock.now().seconds() == due - 11
    phone.confirm(edit paid, piece)
    expect paid.listen(1s).last() == "END on_time paid=5000 kept=5000 cap=5000"
  })
}

test "a step back brings back a deadline that had passed, and paying with it" {
  with_server(5_000, flags: fast_paid, () => {
    var phone = Phone(ann, 5s, 5_000), free = phone.open("free", "free")
    expect free.first_answer() == "OK 5000"
    free.hang_up()
    wait(7s)

    var paid = phone.open("paid", "paid")
    expect paid.listen(1s) == ["OK 5000", "MISSED paid=0 kept=0 cap=5000"]
    move_clock(-10s)
    phone.download(edit paid, 1_000_000, 5s)
    expect phone.pieces == [Piece { offset: 0, bytes: map_of(5_000) }]
    expect paid.heard == ["END on_time paid=5000 kept=5000 cap=5000"]
  })
}

test "setting the clock back doesn't make a courier on good wireless pay, or warn her" {
  (step, cap) = each((90s, 6_400_000), (30s, 6_400_000), (30s, 0), (90s, 0))
  with_server(6_400_000, flags: "--paid-speed 20000", () => {
    var phone = Phone(ann, 300s, cap), free = phone.open("free", "free")
    phone.download(edit free, 100_000, 15s)
    _ = phone.open("paid", "paid")
    move_clock(-step)
    phone.download(edit free, 100_000, 2m)
    expect free.heard == ["OK 6400000", "PLAN free", "END on_time paid=0 kept=0 cap={cap}"]
  })
}

// The clock is set back, and some seconds later the server may be killed and started again.
data Upset { back: Seconds, restarts: Bool }

// The free speed that the server counts on, to within 1%, which shows in a quote.
fn quoted_speed(phone: Phone, edit paid: Line) -> Int {
  answer = paid.ask("QUOTE {seconds_from_now(200s)}").first_where(it => it.starts_with("NEED "))
  some(["NEED", cap, _]) = answer?.words().list() else panic("no quote")
  to_pay = cap.trim_prefix("cap=").to_int() else panic("no cap")
  (1_000_000 - phone.pieces.sum(piece => piece.bytes.size) - to_pay) / 200
}

test "however the clock is set back, the free speed is what the phone's own receipts show" (
  upsets: [Upset; 9],
) {
  with_server(1_000_000, () => {
    var phone = Phone(ann, 1h, 0), receipts = List<MonotonicTime>()
    began = Clock.monotonic()
    var free = phone.open("free", "free"), paid = phone.open("paid", "paid")
    expect paid.first_answer() == "OK 1000000"

    // The signal is good through the first four, and lost through the rest.
    for i, upset in upsets {
      move_clock(-1s * upset.back)
      for _ in 0..3 {
        piece = if i < 4 { free.next_range(1s) } else { none }
        wait(1s)
        phone.confirm(edit free, piece else continue)
        receipts.push(Clock.monotonic())
      }

      wait(50ms)
      if upset.restarts {
        kill()
        start([])
        (free, paid) = (phone.open("free", "free-{i}"), phone.open("paid", "paid-{i}"))
      }

      // Each range is 8,192 bytes, and the server rounds its time down to the second.
      now = Clock.monotonic()
      [least, most] = [8900ms, 10100ms].map(window => {
        recent = receipts.count(at => now - at < window) * 8_192 / 10
        overall = receipts.size * 8_192_000 / (now - began).ms()
        if now - began < 10s { overall / 2 } else { min(recent, overall) / 2 }
      }) else panic("two bounds")

      expect least * 95 / 100 <= quoted_speed(phone, edit paid) <= most * 105 / 100
      expect i >= 4 or not free.heard.any(line => line.starts_with("WARN "))
    }
  })
}

test "a step back while nothing is changing doesn't bring a lost signal back after a restart" {
  with_server(1_000_000, () => {
    var phone = Phone(ann, 1h, 0), free = phone.open("free", "free")
    phone.download(edit free, 8_000, 20s)
    free.hang_up()
    wait(15s)
    move_clock(-20s)
    wait(2s)
    kill()
    start([])

    var paid = phone.open("paid", "paid")
    expect paid.listen(1m) == ["OK 1000000", "WARN {1_000_000 - phone.map().size}"]
  })
}

test "a fast clock that's put right doesn't make free wireless look slower either" {
  with_server(1_000_000, () => {
    move_clock(90s)
    var phone = Phone(ann, 300s, 0), free = phone.open("free", "free")
    phone.download(edit free, 20_000, 15s)
    move_clock(-90s)
    phone.download(edit free, 20_000, 1m)
    expect free.heard == ["OK 1000000", "PLAN free", done_for_free]
  })
}
