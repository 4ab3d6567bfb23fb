// The limit on a courier's connections.
import tasks
import server/scenarios { close, kill, set_disk_fault, start, wait }
import ../main { ann, ask, bo, map_of, seconds_from_now, with_server }
import ../phone { Line, Phone }

with scenarios

test "a courier's 65th connection is refused and starts nothing, unless it replaces one" {
  with_server(1_000, () => {
    phone = Phone(ann, 1h, 1_000)
    var lines = List.filled_by(64, i => phone.open("paid", "line-{i}", "d{i}"))
    for edit line in lines { expect line.first_answer() == "OK 1000" }
    expect phone.open("paid", "a", "d64").first_answer() == "ERR busy"
    expect phone.open("free", "b", "d0").first_answer() == "ERR busy"
    expect Phone(bo, 1h, 1_000).open("paid", "c").first_answer() == "OK 1000"

    expect phone.open("paid", "d", "d0").first_answer() == "OK 1000"
    expect lines[0].listen(1s).last() == "ERR replaced"
    expect phone.open("paid", "e", "d64").first_answer() == "ERR busy"

    lines[1].hang_up()
    wait(1s)
    expect (Phone { ..phone, cap: 999 }).open("paid", "f", "d64").first_answer() == "OK 1000"
  })
}

test "of ten OPENs that arrive at once, just as many as the limit are accepted" {
  with_server(1_000, flags: "--courier-connections 2", () => {
    phone = Phone(ann, 1h, 1_000)
    answers = simulate(only: [], () => {
      tasks.map_index(10, i => phone.open("paid", "line-{i}", "d{i}").first_answer())
    })

    expect answers.sorted() == List<Text>.filled(8, "ERR busy") + ["OK 1000", "OK 1000"]
    expect ask("a", "OPEN {ann} paid") == "ERR bad"
    expect ask("b", "OPEN {ann}0 paid d10 city.map {phone.deadline} 1000") == "ERR token"
  })
}

test "OPENs that replace each other at once are all let in, and leave one place taken" {
  with_server(1_000, flags: "--courier-connections 2", () => {
    phone = Phone(ann, 1h, 1_000)
    expect phone.open("paid", "other", "d0").first_answer() == "OK 1000"
    var lines = simulate(only: [], () => tasks.map_index(4, i => phone.open("paid", "line-{i}")))
    for edit line in lines {
      expect line.first_answer() is "OK 1000" | "ERR replaced"
      _ = line.next_range(200ms)
    }

    expect lines.count(line => not line.is_closed) == 1
    expect phone.open("paid", "a", "d1").first_answer() == "ERR busy"
    for edit line in lines { line.hang_up() }
    wait(1s)
    expect phone.open("paid", "b", "d1").first_answer() == "OK 1000"
  })
}

test "a connection that's replaced stops counting, even while it's stuck in a write" {
  with_server(600_000, flags: "--courier-connections 2", () => {
    var phone = Phone(ann, 1h, 0), first = phone.open("free", "first")
    phone.stall_in_large_range(edit first)
    expect phone.open("paid", "paid").first_answer() == "OK 600000"

    var second = phone.open("free", "second")
    expect second.first_answer() == "OK 600000"
    second.hang_up()
    wait(1s)
    expect phone.open("paid", "a", "tuesday").first_answer() == "OK 600000"
    expect phone.open("free", "b").first_answer() == "ERR busy"
  })
}

test "an OPEN whose map is still being read is replaced by a newer one, and stops if it's closed" {
  with_server(8 << 20, flags: "--courier-connections 2", () => {
    phone = Phone(ann, 1h, 0)
    var first = phone.open("paid", "first"), other = phone.open("paid", "other", "tuesday")
    expect first.listen(10ms).is_empty() and other.listen(10ms).is_empty()
    expect phone.open("paid", "a", "friday").first_answer() == "ERR busy"

    var second = phone.open("paid", "second")
    other.hang_up()
    expect first.listen(1s) == ["ERR replaced"]
    expect second.listen(2s) == ["OK {8 << 20}"]

    var third = Phone { ..phone, cap: 1 }.open("paid", "third", "tuesday")
    expect third.listen(2s) == ["OK {8 << 20}"]
  })
}

test "a cancelled delivery's stuck connection counts until it closes, and hears its own END" {
  with_server(600_000, flags: "--courier-connections 2", () => {
    var phone = Phone(ann, 1h, 0), stuck = phone.open("free", "stuck")
    phone.stall_in_large_range(edit stuck)
    account = "END cancelled paid=0 kept=0 cap=0"
    var paid = phone.open("paid", "paid", lines: "CANCEL\n")
    expect paid.listen(1s).last() == account
    var again = phone.open("free", "again")
    expect again.listen(1s) == ["OK 600000", account]

    var next = Phone { ..phone, cap: 1, pieces: [] }, free = next.open("free", "free")
    expect free.first_answer() == "OK 600000"
    expect next.open("paid", "a").first_answer() == "ERR busy"
    expect phone.open("free", "b").first_answer() == "ERR busy"

    // Its receipt comes too late, and delivers nothing of the new delivery.
    phone.confirm(edit stuck, stuck.expect_range(1s))
    expect stuck.listen(1s).last() == account and stuck.is_closed
    expect next.open("paid", "c").first_answer() == "OK 600000"

    var last = next.open("free", "last")
    next.download(edit last, 1_000_000, 1m)
    expect next.map() == map_of(600_000) and last.range_bytes == 600_000
  })
}

test "the OPEN of a cancelled delivery doesn't replace a new one whose map is still being read" {
  with_server(8 << 20, () => {
    phone = Phone(ann, 1h, 0)
    cancelled: List<Text> = ["OK {8 << 20}", "END cancelled paid=0 kept=0 cap=0"]
    var first = phone.open("paid", "first", lines: "CANCEL\n")
    expect first.listen(2s) == cancelled

    // The slow disk keeps that OPEN waiting behind another change.
    var other = Phone(bo, 1h, 0).open("paid", "bo")
    expect other.listen(2s) == ["OK {8 << 20}"]
    set_disk_fault(:slow(500ms))
    other.say("AMEND 1 {phone.deadline} 5\n")

    var next = Phone { ..phone, cap: 1 }.open("paid", "next")
    expect next.listen(10ms).is_empty()
    var again = phone.open("paid", "again")
    expect again.listen(2s) == cancelled
    expect next.listen(2s).first() == "OK {8 << 20}" and not next.is_closed
  })
}

// Whose connection it is, and for which delivery and kind.
data Use { is_bo: Bool, is_tuesday: Bool, is_paid: Bool }
type Move = open(Use) | open_for_no_map(Use) | hang_up(Use) | break_protocol(Use)

test "an OPEN is busy just if it replaces nothing and its own courier is at the limit" (
  runs: [[Move; 10]; 2],
) {
  with_server(1_000, flags: "--courier-connections 2", () => {
    deadline = seconds_from_now(1h)
    var started = Set<(Bool, Bool)>()
    for run, moves in runs {
      // Each run of the server begins with Ann taking both of her places.
      var held = Map<Use, Line>()
      first = Use { is_bo: false, is_tuesday: run == 1, is_paid: false }
      for i, move in [Move.open(first), Move.open(Use { ..first, is_paid: true })] + moves[..] {
        match move {
          :open(use) | :open_for_no_map(use) => {
            token = if use.is_bo { bo } else { ann }
            kind = if use.is_paid { "paid" } else { "free" }
            map = if move is :open(_) { "city.map" } else { "town.map" }
            var line = Line { name: "line-{run}-{i}" }
            line.say("OPEN {token} {kind} {use.is_tuesday} {map} {deadline} 0\n")

            if not held.has(use) and held.count((other, _) => other.is_bo == use.is_bo) == 2 {
              expect line.first_answer() == "ERR busy"
            } else if move is :open(_) {
              expect line.first_answer() == "OK 1000"
              started.add((use.is_bo, use.is_tuesday))
              held[use] = line
            } else {
              is_started = started.has((use.is_bo, use.is_tuesday))
              expect line.first_answer() == if is_started { "ERR terms" } else { "ERR missing" }
            }
          }
          :hang_up(use) => if held.swap_remove(use) is some(line) { close(line.name) }
          :break_protocol(use) => if held.swap_remove(use) is some(line) {
            _ = ask(line.name, "THANKS")
          }
        }

        wait(100ms)
      }

      kill()
      start([])
    }
  })
}
