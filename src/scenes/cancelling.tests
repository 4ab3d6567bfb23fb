// CANCEL, and the account that it gives.
import tasks
import server/scenarios { kill, power_loss, remove_file, set_disk_fault, start, wait, write_file }
import ../main {
  ann, bo, fetch_north, Few, map_of, north_phone, return_on_paid, seconds_from_now, with_server,
  with_two_maps,
}
import ../phone { done_for_free, Line, Phone }

with scenarios

const cancelled_midway = "END cancelled paid=24576 kept=8192 cap=100000"

// Ann confirms one paid range, and cancels while she owes the receipt for the next.
fn cancel_midway() -> Phone {
  var phone = Phone(ann, 8s, 100_000), paid = phone.open("paid", "paid")
  first = paid.expect_range(2s)
  expect (first.offset, first.bytes.size) == (91_808, 8_192)
  phone.confirm(edit paid, first)
  second = paid.expect_range(1s)
  expect (second.offset, second.bytes.size) == (75_424, 16_384)
  expect paid.ask("CANCEL") == [cancelled_midway] and paid.is_closed
  phone
}

test "a cancel gives the account, in which the range on its way is charged and isn't kept" {
  with_two_maps(() => { _ = cancel_midway() })
}

test "both connections hear a cancel, nobody else does, and the name is free for another map" {
  with_two_maps(() => {
    phone = Phone(ann, 1h, 50_000)
    var free = phone.open("free", "free"), paid = phone.open("paid", "paid")
    var his = Phone(bo, 1h, 0), his_line = his.open("free", "bo")
    var hers = Phone(ann, 1h, 0), her_line = hers.open("free", "other", "tuesday")
    expect free.next_range(1s) is not none

    account = "END cancelled paid=0 kept=0 cap=20000"
    expect free.ask("AMEND 3 {phone.deadline} 20000\nCANCEL").last() == account and free.is_closed
    expect paid.listen(10ms).last() == account and paid.is_closed

    his.download(edit his_line, 1_000_000, 1m)
    expect his.map() == map_of(100_000) and his_line.heard.last() == done_for_free
    hers.download(edit her_line, 1_000_000, 1m)
    expect hers.map() == map_of(100_000) and her_line.heard.last() == done_for_free

    expect fetch_north("free", 1h, 0) == ["OK 5000", done_for_free]
  })
}

test "a cancel outlives a crash, and the name's new delivery starts from nothing" {
  with_two_maps(() => {
    _ = cancel_midway()
    if each(false, true) { kill() } else { power_loss() }
    start([])

    heard = fetch_north("paid", 12s, 5_000)
    expect heard[0] == "OK 5000" and heard.last() == "END on_time paid=5000 kept=5000 cap=5000"
  })
}

test "a delivery that has missed its deadline can be cancelled" {
  with_two_maps(() => {
    var paid = Phone(ann, 3s, 0).open("paid", "paid")
    expect paid.listen(5s).last() == "MISSED paid=0 kept=0 cap=0"
    expect paid.ask("CANCEL") == ["END cancelled paid=0 kept=0 cap=0"]
  })
}

test "a cancel that comes with the OPEN is heeded before a charge, whatever lines are ahead of it" {
  count = each(0, 1, 300, 5_000)
  with_two_maps(() => {
    phone = Phone(ann, 8s, 100_000)
    quotes = "QUOTE {phone.deadline}\n".repeat(count)
    var paid = return_on_paid(phone, "{quotes}CANCEL\n")
    heard = paid.listen(1m)
    expect heard.last() == "END cancelled paid=0 kept=0 cap=100000" and paid.is_closed
    expect heard.count(line => line.starts_with("NEED ")) == count
  })
}

test "a cancel that follows a receipt is heeded before the next charge, even if she hangs up" {
  hangs_up = each(false, true)
  with_two_maps(() => {
    var phone = Phone(ann, 8s, 100_000), paid = phone.open("paid", "paid")
    phone.confirm(edit paid, paid.expect_range(2s))
    paid.say("CANCEL\n")
    if hangs_up { paid.hang_up() }
    wait(1s)

    var again = phone.open("free", "again")
    expect again.listen(1s) == ["OK 100000", "END cancelled paid=8192 kept=8192 cap=100000"]
  })
}

test "a delivery whose map has been removed or replaced can be cancelled along with its OPEN" {
  (is_removed, kind) = (each(false, true), each("free", "paid"))
  with_two_maps(() => {
    phone = Phone(ann, 1h, 0)
    var first = phone.open("free", "first")
    expect first.next_range(1s) is not none
    first.hang_up()
    if is_removed { remove_file("maps/city.map") } else { write_file("maps/city.map", map_of(1)) }

    var line = phone.open(kind, "second", lines: "QUOTE 5\nCANCEL\n")
    expect line.listen(1s) == ["OK 100000", "DECLINED past", "END cancelled paid=0 kept=0 cap=0"]
    expect fetch_north("free", 1h, 0) == ["OK 5000", done_for_free]
  })
}

test "CANCEL takes no word, and a delivery that has ended gives its END and stays as it ended" {
  with_two_maps(() => {
    var phone = north_phone(1h, 0), first = phone.open("free", "first")
    expect first.next_range(1s) is not none
    expect first.ask("CANCEL now") == ["ERR bad"] and first.is_closed

    // The receipt comes first, and ends the delivery.
    done: List<Text> = ["OK 5000", done_for_free]
    var second = phone.open("free", "second")
    phone.confirm(edit second, second.expect_range(1s))
    second.say(each("", "CANCEL\n"))
    expect second.listen(1s) == done

    var third = phone.open("free", "third", lines: "CANCEL\n")
    expect third.listen(1s) == done
    expect Phone { ..phone, map_name: "city.map" }.open("free", "a").first_answer() == "OK 100000"
  })
}

test "the OPEN of a cancelled delivery gets its account and no new cap, whatever has its name" {
  with_two_maps(() => {
    first = cancel_midway()
    var again = first.open("paid", "again")
    expect again.listen(1s) == ["OK 100000", cancelled_midway]

    second = north_phone(1h, 7)
    terms = "1 {second.deadline} 5"
    amended: List<Text> = ["OK 5000", "TERMS {terms}", "END cancelled paid=0 kept=0 cap=5"]
    var line = second.open("paid", "second", lines: "AMEND {terms}\nCANCEL\n")
    expect line.listen(1s) == amended
    if each(false, true) {
      power_loss()
      start([])
    }

    // The phone repeats all that it said for those two, while a third is on its way.
    var third = north_phone(1h, 0), free = third.open("free", "third")
    piece = free.expect_range(1s)
    kind = each("free", "paid")
    var repeated = first.open(kind, "a", lines: "CANCEL\n")
    expect repeated.listen(1s) == ["OK 100000", cancelled_midway]
    repeated = second.open(kind, "b", lines: "AMEND {terms}\nCANCEL\n")
    expect repeated.listen(1s) == amended

    third.confirm(edit free, piece)
    expect free.listen(1s) == ["OK 5000", done_for_free]
  })
}

test "a cancel that can't be saved gets no END, and the name stays in use" {
  with_two_maps(() => {
    var paid = Phone(ann, 1h, 0).open("paid", "paid")
    _ = paid.listen(5s)
    set_disk_fault(:full)
    expect paid.ask("CANCEL") == ["ERR down"]
    set_disk_fault(:ok)
    start([])
    expect north_phone(1h, 0).open("free", "north").first_answer() == "ERR terms"
  })
}

test "a cancel that races receipts and OPENs gives one account, which has every paid range" {
  with_two_maps(() => {
    phone = Phone(ann, 8s, 100_000)
    var lines = [phone.open("free", "free"), phone.open("paid", "paid"), Line { name: "late" }]
    expect lines[0].next_range(1s) is not none
    piece = lines[1].expect_range(2s)

    both_cancel = each(false, true)
    simulate(only: [], () => tasks.each(edit lines, (i, line) => {
      var radio = copy phone
      match i {
        0 => line.say("CANCEL\n")
        1 => {
          radio.confirm(edit line, piece)
          if both_cancel { line.say("CANCEL\n") }
        }
        else => line = radio.open("paid", "late")
      }

      while line.next_range(1s) is not none {}
    }))

    account = lines[0].account()
    expect account.ending == "cancelled"
    expect account.paid == lines[1].range_bytes + lines[2].range_bytes
    expect lines[1].heard.last() == "ERR replaced" or lines[1].account() == account
    expect lines[2].account() == account
    expect fetch_north("free", 1h, 0) == ["OK 5000", done_for_free]
  })
}

// Who opens `monday` on a paid connection, with which of four caps, and what the phone does then.
data Call { is_bo: Bool, cap: Few, ranges: Few, cancels: Bool, then_power_fails: Bool }

test "however a name is cancelled and used again, each delivery has one cap and one account" (
  calls: [Call; 8],
) {
  with_server(200_000, flags: "--paid-speed 100", () => {
    // Nothing is confirmed, so each range is a retry. It's time to pay throughout.
    deadline = seconds_from_now(1m)
    var in_use = Map<Bool, Int>(), billed = Map<(Bool, Int), Int>(), cancelled = Set<(Bool, Int)>()
    for i, call in calls {
      cap = 10_000 * (call.cap + 1)
      which = (call.is_bo, cap)
      phone = Phone { token: if call.is_bo { bo } else { ann }, deadline, cap }
      var line = phone.open("paid", "line-{i}")
      if not cancelled.has(which) and in_use.get_or_insert(call.is_bo, cap) != cap {
        expect line.listen(1s) == ["ERR terms"]
        continue
      }

      edit paid = billed.get_or_insert(which, 0)
      for number in 0..=call.ranges {
        piece = line.next_range(4s)
        expect (piece is not none) == (paid < cap and not cancelled.has(which))
        sent = piece else break
        paid += sent.bytes.size
        if number < call.ranges { line.say("GOT {sent.offset} 0badc0de\n") }
      }

      expect paid <= cap and line.first_answer() == "OK 200000"
      if call.cancels and cancelled.add(which) {
        line.say("CANCEL\n")
        _ = in_use.swap_remove(call.is_bo)
      }

      account = "END cancelled paid={paid} kept=0 cap={cap}"
      expect line.listen(200ms).has(account) == cancelled.has(which)
      line.hang_up()
      if call.then_power_fails {
        power_loss()
        start([])
      }
    }
  })
}
