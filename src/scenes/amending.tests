// AMEND and QUOTE.
import tasks
import server/scenarios { kill, move_clock, power_loss, set_disk_fault, start, wait }
import ../main { ann, bo, Digit, fast_paid, map_of, return_on_paid, seconds_from_now, with_server }
import ../phone { Line, Phone, Piece, without_plans_or_warnings }

with scenarios

// Ann has no free wireless, and a cap of a tenth of her map.
fn spend_small_cap(edit phone: Phone) -> Line {
  var paid = phone.open("paid", "paid")
  for size in [8_192, 1_808] {
    piece = paid.expect_range(2s)
    expect piece.bytes.size == size
    phone.confirm(edit paid, piece)
  }

  expect paid.listen(200ms) == ["OK 100000", "WARN 90000"]
  paid
}

fn finish_on_raised_cap(edit phone: Phone, edit paid: Line, deadline: Int) {
  paid.say("AMEND 1 {deadline} 100000\n")
  phone.download(edit paid, 1_000_000, 5s)
  expect phone.map() == map_of(100_000) and paid.range_bytes == 100_000
  expect paid.heard == [
    "TERMS 1 {deadline} 100000",
    "PLAN paid {deadline - 11}",
    "END on_time paid=100000 kept=100000 cap=100000",
  ]
}

test "a courier who's warned asks what it would take, raises her cap to that, and is on time" {
  with_server(100_000, flags: fast_paid, () => {
    var phone = Phone(ann, 8s, 10_000), paid = spend_small_cap(edit phone)
    expect paid.ask("QUOTE {phone.deadline}") == ["NEED cap=100000 short=0"]
    finish_on_raised_cap(edit phone, edit paid, phone.deadline)
  })
}

test "a quote needs an estimate and a deadline that's ahead, and says when money won't help" {
  with_server(100_000, flags: "--paid-speed 1000", () => {
    phone = Phone(ann, 1h, 0)
    var paid = phone.open("paid", "paid")
    expect paid.first_answer() == "OK 100000"
    expect paid.ask("QUOTE {phone.deadline}") == ["DECLINED early"]
    expect paid.ask("QUOTE 5") == ["DECLINED past"]
    expect paid.listen(5s) == ["WARN 100000"]
    expect paid.ask("QUOTE {phone.deadline}") == ["NEED cap=100000 short=0"]

    [answer] = paid.ask("QUOTE {seconds_from_now(40s)}") else panic("no answer")
    short = answer.strip_prefix("NEED cap=100000 short=")?.to_int() else panic("no quote")
    expect 60_000 <= short <= 61_000

    expect paid.listen(5m).is_empty()
    expect paid.ask("AMEND 0 {phone.deadline} 5") == ["ERR bad"] and paid.is_closed
  })
}

test "lines that come together are answered in order, also while a receipt is owed" {
  with_server(100_000, flags: fast_paid, () => {
    var phone = Phone(ann, 8s, 100_000), paid = phone.open("paid", "paid")
    piece = paid.expect_range(2s)
    due = phone.deadline
    expect paid.ask("QUOTE {due}\nAMEND 1 {due} 0\nAMEND 2 5 0\nAMEND 1 5 0\nQUOTE {due}") == [
      "NEED cap=100000 short=0",
      "TERMS 1 {due} 8192",
      "WARN 91808",
      "DECLINED past",
      "TERMS 1 {due} 8192",
      "NEED cap=100000 short=0",
    ]

    phone.confirm(edit paid, piece)
    expect paid.listen(8s) == ["MISSED paid=8192 kept=8192 cap=8192"]
  })
}

test "a later deadline revives a delivery that has missed its first" {
  with_server(100_000, flags: fast_paid, () => {
    var phone = Phone(ann, 8s, 10_000), paid = spend_small_cap(edit phone)
    expect paid.listen(8s) == ["MISSED paid=10000 kept=10000 cap=10000"]
    expect paid.ask("AMEND 1 {phone.deadline} 100000") == ["DECLINED past"]
    finish_on_raised_cap(edit phone, edit paid, phone.deadline + 10)
  })
}

// Ann says to stop spending while her first paid range is on its way, which this returns.
fn stop_spending(phone: Phone, edit paid: Line) -> Piece {
  piece = paid.expect_range(2s)
  expect (piece.offset, piece.bytes.size) == (91_808, 8_192)
  expect paid.ask("AMEND 5 {phone.deadline} 0") == ["TERMS 5 {phone.deadline} 8192", "WARN 91808"]
  piece
}

test "a cap of 0 stops the spending, and an older or repeated amendment doesn't start it again" {
  with_server(100_000, flags: fast_paid, () => {
    var phone = Phone(ann, 8s, 100_000), paid = phone.open("paid", "paid")
    phone.confirm(edit paid, stop_spending(phone, edit paid))
    expect paid.listen(1s).is_empty()

    terms = "TERMS 5 {phone.deadline} 8192"
    expect paid.ask("AMEND 4 {phone.deadline} 100000") == [terms]
    expect paid.ask("AMEND 5 {phone.deadline} 100000") == [terms]

    var free = phone.open("free", "free")
    phone.download(edit free, 1_000_000, 1m)
    account = "END on_time paid=8192 kept=8192 cap=8192"
    expect phone.map() == map_of(100_000) and free.heard.last() == account

    // Once it has ended, an amendment changes nothing.
    var again = phone.open("paid", "again")
    again.say("AMEND 6 {phone.deadline} 100000\n")
    expect again.listen(1s) == ["OK 100000", terms, account]
  })
}

test "an amendment outlives a crash, and OPEN goes on stating the first terms" {
  with_server(100_000, flags: fast_paid, () => {
    phone = Phone(ann, 8s, 100_000)
    var paid = phone.open("paid", "paid")
    _ = stop_spending(phone, edit paid)
    if each(false, true) { kill() } else { power_loss() }
    start([])

    var again = phone.open("paid", "again")
    expect again.listen(2s) == ["OK 100000", "TERMS 5 {phone.deadline} 8192", "WARN 100000"]
    expect (Phone { ..phone, cap: 8_192 }).open("paid", "other").first_answer() == "ERR terms"
  })
}

test "both connections hear an amendment and how things stand at once, and nobody else does" {
  with_server(100_000, flags: fast_paid, () => {
    phone = Phone(ann, 1h, 100_000)
    var free = phone.open("free", "free"), paid = phone.open("paid", "paid")
    var his = Phone { ..phone, token: bo }.open("paid", "bo")
    expect free.next_range(1s) is not none

    opening: List<Text> = ["OK 100000", "PLAN paid {phone.deadline - 11}"]
    expect free.listen(5s) == opening and paid.listen(200ms) == opening

    sooner = phone.deadline - 1_800
    worse: List<Text> = ["TERMS 1 {sooner} 40000", "WARN 60000"]
    expect free.ask("AMEND 1 {sooner} 40000") == worse and paid.listen(10ms) == worse

    better: List<Text> = ["TERMS 2 {sooner} 100000", "PLAN paid {sooner - 11}"]
    expect paid.ask("AMEND 2 {sooner} 100000") == better and free.listen(10ms) == better
    expect paid.listen(30s).is_empty() and his.listen(1s) == opening
  })
}

test "an amendment that comes with the OPEN is heeded before any range is charged" {
  with_server(100_000, flags: fast_paid, () => {
    phone = Phone(ann, 8s, 100_000)
    var paid = return_on_paid(phone, "AMEND 1 {phone.deadline} 0\n")
    expect paid.listen(8s) == [
      "OK 100000",
      "PLAN paid {phone.deadline - 11}",
      "TERMS 1 {phone.deadline} 0",
      "WARN 100000",
      "MISSED paid=0 kept=0 cap=0",
    ]
  })
}

test "an amendment is heeded before a charge, however many lines are ahead of it" {
  count = each(1, 300, 5_000)
  with_server(100_000, flags: fast_paid, () => {
    phone = Phone(ann, 8s, 100_000)
    quotes = "QUOTE {phone.deadline}\n".repeat(count)
    var paid = return_on_paid(phone, "{quotes}AMEND 1 {phone.deadline} 0\n")
    expect paid.listen(1m).last() == "MISSED paid=0 kept=0 cap=0"
  })
}

test "neither quotes nor half an amendment hold up paying" {
  lines = each("QUOTE 5\nQUOTE 5\n", "AMEND 1", "CANCEL")
  with_server(100_000, flags: fast_paid, () => {
    var paid = return_on_paid(Phone(ann, 8s, 100_000), lines)
    expect paid.next_range(200ms) is not none and paid.heard.size == 2
  })
}

test "an amendment that follows a receipt is heeded before the next charge, even if she hangs up" {
  (cap, hangs_up) = each((0, false), (0, true), (50_000, true))
  with_server(100_000, flags: "{fast_paid} --courier-connections 2", () => {
    var phone = Phone(ann, 8s, 100_000), paid = phone.open("paid", "paid")
    phone.confirm(edit paid, paid.expect_range(2s))

    // This arrives while the receipt is being saved.
    paid.say("AMEND 1 {phone.deadline} {cap}\n")
    if hangs_up { paid.hang_up() }
    wait(1s)

    // A connection that has closed is let go once its amendment has been read.
    var free = phone.open("free", "free")
    other = Phone(ann, 1h, 0).open("paid", "other", "tuesday").first_answer()
    expect other == if hangs_up { "OK 100000" } else { "ERR busy" }

    phone.download(edit free, 1_000_000, 1m)
    expect free.heard.last() == "END on_time paid=8192 kept=8192 cap={max(cap, 8_192)}"
  })
}

test "a delivery whose deadline was brought forward is still there for its first OPEN" {
  with_server(100_000, () => {
    phone = Phone(ann, 30 * 24h, 0)
    terms = "1 {seconds_from_now(1h)} 0"
    var paid = phone.open("paid", "paid")
    expect paid.first_answer() == "OK 100000" and paid.ask("AMEND {terms}") == ["TERMS {terms}"]
    paid.hang_up()

    move_clock(9 * 24h)
    expect Phone(ann, 1h, 0).open("paid", "other", "tuesday").first_answer() == "OK 100000"
    var again = phone.open("paid", "again")
    expect again.listen(1s) == ["OK 100000", "TERMS {terms}", "MISSED paid=0 kept=0 cap=0"]
  })
}

test "an amendment that can't be saved gets no TERMS, and one that changes nothing is answered" {
  with_server(100, () => {
    phone = Phone(ann, 1h, 0)
    var paid = phone.open("paid", "paid")
    expect paid.listen(5s) == ["OK 100", "WARN 100"]
    expect paid.ask("AMEND 1 {phone.deadline} 1") == ["TERMS 1 {phone.deadline} 1", "WARN 99"]

    set_disk_fault(:full)
    expect paid.ask("AMEND 1 {phone.deadline} 2") == ["TERMS 1 {phone.deadline} 1"]
    expect paid.ask("AMEND 2 5 2") == ["DECLINED past"]
    expect paid.ask("AMEND 2 {phone.deadline} 2") == ["ERR down"]
  })
}

test "of amendments that come on both connections at once, the newest stays in force" {
  with_server(100_000, () => {
    phone = Phone(ann, 1h, 0)
    var lines = [phone.open("free", "free"), phone.open("paid", "paid")]
    expect lines[0].next_range(1s) is not none and lines[1].first_answer() == "OK 100000"
    wait(5s)

    newest = each(0, 1)
    simulate(only: [], () => tasks.each(edit lines, (i, line) => {
      numbers = if i == newest { [1, 4] } else { [2, 3] }
      for number in numbers { line.say("AMEND {number} {phone.deadline} {number}\n") }
      _ = line.next_range(1s)
    }))

    for line in lines {
      terms = line.heard.filter(text => text.starts_with("TERMS "))
      expect terms.is_sorted() and terms.last() == "TERMS 4 {phone.deadline} 4"
      expect line.heard.last_where(text => text.starts_with("WARN ")) == "WARN 99996"
    }
  })
}

// What a courier does in one second. A deadline is in seconds from now, and a cap in 10,000 bytes.
type Deed =
  | amend(on_paid: Bool, number: Digit, deadline: Digit, cap: Digit)
  | confirm
  | report_damage
  | reconnect
  | reconnect_after_power_failure

test "however a courier amends, she's sent and charged for just what her newest terms allow" (
  deeds: [Deed; 10],
) {
  with_server(150_000, () => {
    // No free range is confirmed, and each deadline is so near that it's time to pay until then.
    var phone = Phone(ann, 5s, 30_000), number = 0, deadline = phone.deadline, cap = phone.cap
    var free = phone.open("free", "free"), paid = phone.open("paid", "paid")
    var owed = paid.next_range(2s), billed = paid.range_bytes
    expect owed is not none and free.next_range(10ms) is not none

    for i, deed in deeds {
      wait(Clock.now().round_down(1s) + 1100ms - Clock.now())
      now = Clock.now().seconds()
      var answer: Text? = none
      match deed {
        :amend(on_paid, digit, seconds, size) => {
          edit line = if on_paid { paid } else { free }
          _ = line.listen(10ms)
          line.say("AMEND {digit + 1} {now + seconds} {size * 10_000}\n")
          is_newer = digit + 1 > number
          if is_newer and seconds > 0 {
            (number, deadline, cap) = (digit + 1, now + seconds, max(size * 10_000, billed))
          }

          answer = if is_newer and seconds == 0 {
            "DECLINED past"
          } else {
            "TERMS {number} {deadline} {cap}"
          }
        }
        :confirm => if owed.take() is some(piece) { phone.confirm(edit paid, piece) }
        :report_damage => if owed.take() is some(piece) {
          paid.say("GOT {piece.offset} 0badc0de\n")
        }
        :reconnect | :reconnect_after_power_failure => {
          if deed is not :reconnect {
            power_loss()
            start([])
          }

          (free, paid, owed) =
            (phone.open("free", "free-{i}"), phone.open("paid", "paid-{i}"), none)
          expect free.next_range(200ms) is not none
          expect number == 0 or free.heard[1] == "TERMS {number} {deadline} {cap}"
        }
      }

      piece = paid.next_range(200ms)
      expect (piece is not none) == (owed is none and billed < cap and now < deadline)
      if piece is some(sent) { (owed, billed) = (sent, billed + sent.bytes.size) }
      expect billed <= cap

      expect free.next_range(10ms) is none
      if deed is :amend(on_paid, _, _, _) {
        // A notice may cross the AMEND, since connections look at the time only once a second.
        heard = if on_paid { paid.heard } else { free.heard }
        replies = without_plans_or_warnings(heard).filter(line => not line.starts_with("MISSED "))
        expect replies is [reply] and reply == answer
      }
    }

    kept = phone.pieces.sum(piece => piece.bytes.size)
    var last = phone.open("free", "last")
    phone.download(edit last, 1_000_000, 1m)
    expect phone.map() == map_of(150_000) and last.range_bytes == 150_000 - kept
    account = last.account()
    expect (account.paid, account.kept, account.cap) == (billed, kept, cap)
  })
}
