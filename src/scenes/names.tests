// Using a delivery's name again.
import tasks
import server/scenarios { kill, move_clock, power_loss, start, wait, write_file }
import ../main {
  ann, Digit, fast_paid, fetch_north, map_of, north_phone, with_server, with_two_maps,
}
import ../phone { before_stall, done_for_free, Line, Phone }

with scenarios

test "a finished delivery gives up its name, and after a crash each OPEN gets its own account" {
  with_two_maps(() => {
    first = north_phone(1h, 0)
    expect fetch_north("free", 1h, 0) == ["OK 5000", done_for_free]

    var second = Phone(ann, 8s, 100_000), paid = second.open("paid", "paid")
    second.download(edit paid, 1_000_000, 1m)
    account = "END on_time paid=100000 kept=100000 cap=100000"
    expect paid.heard[0] == "OK 100000" and paid.heard.last() == account

    kill()
    start([])
    var lines = [first.open("free", "a"), second.open("paid", "b")]
    expect lines[0].listen(1s) == ["OK 5000", done_for_free]
    expect lines[1].listen(1s) == ["OK 100000", account]
  })
}

test "terms that an ended delivery was amended to start a new one, and its first terms get its END" {
  with_server(100_000, flags: fast_paid, () => {
    var first = Phone(ann, 1h, 0)
    terms = "1 {first.deadline - 1_800} 500"
    account = "END on_time paid=0 kept=0 cap=500"
    amended: List<Text> = ["OK 100000", "TERMS {terms}", account]
    var line = first.open("free", "first", lines: "AMEND {terms}\n")
    first.download(edit line, 1_000_000, 1m)
    expect line.heard == amended

    var second = Phone { ..first, deadline: first.deadline - 1_800, cap: 500, pieces: [] }
    var free = second.open("free", "second")
    second.download(edit free, 1_000_000, 1m)
    expect free.heard == ["OK 100000", account]
    expect second.map() == map_of(100_000) and free.range_bytes == 100_000

    var again = first.open("free", "again")
    expect again.listen(1s) == amended
  })
}

test "a delivery whose map changed gives up its name, and its OPEN leaves the next one alone" {
  with_two_maps(() => {
    var first = Phone(ann, 1h, 0), line = first.open("free", "first")
    piece = line.expect_range(1s)
    write_file("maps/city.map", map_of(100_000))
    first.confirm(edit line, piece)
    changed: List<Text> = ["OK 100000", "END changed paid=0 kept=0 cap=0"]
    expect line.listen(200ms) == changed

    var second = Phone { ..first, deadline: first.deadline + 1, pieces: [] }
    var free = second.open("free", "second")
    expect free.next_range(1s) == piece and (piece.offset, piece.bytes.size) == (0, 8_192)
    var again = first.open("free", "again")
    expect again.listen(200ms) == changed

    second.confirm(edit free, piece)
    second.download(edit free, 1_000_000, 1m)
    expect second.map() == map_of(100_000) and free.heard == ["OK 100000", done_for_free]
  })
}

test "a delivery that hasn't ended keeps its name until it's due to be forgotten" {
  with_two_maps(() => {
    var paid = Phone(ann, 3s, 0).open("paid", "paid")
    expect paid.listen(5s).last() == "MISSED paid=0 kept=0 cap=0"
    paid.hang_up()
    expect north_phone(1h, 0).open("free", "early").first_answer() == "ERR terms"

    move_clock(8 * 24h)
    expect fetch_north("free", 1h, 0) == ["OK 5000", done_for_free]
  })
}

type Fate = left | finished | cancelled | map_changed
type Gap = moment | power_failure | five_days

// Ann repeats one of her earlier OPENs of `monday`, if she has that many, or else sends a new one.
data Shift { repeats: Digit, fate: Fate, gap: Gap }

// Does that to a delivery of north.map that has yet to end, and returns its END if it gets one.
fn meet_fate(edit phone: Phone, edit line: Line, fate: Fate) -> Text? {
  piece = line.expect_range(1s)
  expect piece.bytes.size == 5_000
  ending = match fate {
    :left => return none
    :finished => {
      phone.confirm(edit line, piece)
      if Clock.now().seconds() < phone.deadline { "on_time" } else { "late" }
    }
    :cancelled => {
      line.say("CANCEL\n")
      "cancelled"
    }
    :map_changed => {
      write_file("maps/north.map", map_of(5_000))
      line.say("GOT 0 0badc0de\n")
      "changed"
    }
  }

  account = "END {ending} paid=0 kept=0 cap={phone.cap}"
  expect line.listen(200ms).last() == account
  account
}

test "however deliveries end, only one that's still going keeps a name, and none starts twice" (
  shifts: [Shift; 10],
) {
  with_two_maps(() => {
    // A delivery's cap is its position among the OPENs. Its account is none until it ends.
    var sent = List<Phone>(), remembered = Map<Int, Text?>()
    for i, shift in shifts {
      if shift.repeats >= sent.size { sent.push(north_phone(1h, sent.size)) }
      var phone = copy sent[min(shift.repeats, sent.size - 1)]
      var line = phone.open("free", "line-{i}")
      now = Clock.now().seconds()
      recent = Set.of(sent.filter(it => now <= it.deadline + 7 * 86_400).map(it => it.cap))
      if remembered.get(phone.cap) is some(some(account)) {
        expect line.listen(200ms) == ["OK 5000", account]
      } else if remembered.has(phone.cap) {
        remembered[phone.cap] = meet_fate(edit phone, edit line, shift.fate)
      } else if remembered.any((cap, account) => account is none and recent.has(cap)) {
        expect line.listen(200ms) == ["ERR terms"]
      } else if phone.deadline <= now {
        expect line.listen(200ms) == ["ERR past"]
      } else {
        remembered.retain((cap, _) => recent.has(cap))
        remembered[phone.cap] = meet_fate(edit phone, edit line, shift.fate)
      }

      line.hang_up()
      wait(100ms)
      match shift.gap {
        :moment => {}
        :power_failure => {
          power_loss()
          start([])
        }
        :five_days => move_clock(5 * 24h)
      }
    }
  })
}

test "of two new deliveries that want a freed name at once one gets it, and the old one's OPEN its END" {
  with_two_maps(() => {
    phones = [north_phone(1h, 0), Phone(ann, 1h, 1), Phone(ann, 1h, 2)]
    _ = fetch_north("free", 1h, 0)
    heard = simulate(only: [], () => tasks.map_index(3, i => {
      var line = phones[i].open(if i == 2 { "paid" } else { "free" }, "line-{i}")
      while line.next_range(1s) is not none {}
      line.heard
    }))

    expect heard[0] == ["OK 5000", done_for_free]
    expect (heard[1] + heard[2]).sorted() == ["ERR terms", "OK 100000"]
  })
}

test "an ended delivery's stuck connection counts until it closes, and hears its own END" {
  is_changed = each(false, true)
  size = before_stall + 300_000
  with_server(size, flags: "--courier-connections 2", () => {
    var phone = Phone(ann, 20s, size), stuck = phone.open("free", "stuck")
    phone.stall_in_large_range(edit stuck)
    wait(100ms)
    if is_changed { write_file("maps/city.map", map_of(size)) }
    var paid = phone.open("paid", "paid")
    phone.download(edit paid, 1_000_000, 20s)
    account = if is_changed {
      "END changed paid=0 kept=0 cap={size}"
    } else {
      "END on_time paid=300000 kept=300000 cap={size}"
    }

    expect paid.heard.last() == account
    var again = phone.open("free", "again")
    expect again.listen(1s) == ["OK {size}", account]

    next = Phone(ann, 1h, 0)
    expect next.open("free", "free").first_answer() == "OK {size}"
    expect next.open("paid", "a").first_answer() == "ERR busy"
    expect stuck.next_range(1s) is not none
    expect stuck.listen(1s).last() == account and stuck.is_closed
    expect next.open("paid", "b").first_answer() == "OK {size}"
  })
}
