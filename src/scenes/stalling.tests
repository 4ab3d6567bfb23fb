// Phones that stop reading, and a range's minute.
import server/scenarios { move_clock, wait }
import ../main { ann, map_of, with_server }
import ../phone { before_stall, Phone }

with scenarios

test "a phone that stops reading its free range is sent paid ones at the latest safe moment" {
  size = before_stall + 320_000
  with_server(size, () => {
    var phone = Phone(ann, 50s, size)
    var paid = phone.open("paid", "paid"), free = phone.open("free", "free")
    phone.stall_in_large_range(edit free)

    // The rest takes 10 seconds at half the assumed speed, and the margin is 10 more.
    first = paid.expect_range(1m)
    expect Clock.now().seconds() == phone.deadline - 20
    phone.confirm(edit paid, first)
    phone.download(edit paid, 64_000, 1m)
    expect phone.map() == map_of(size)

    account = "END on_time paid=320000 kept=320000 cap={size}"
    expect paid.heard.last() == account

    // The range that was stuck still comes whole, with the account behind it.
    expect free.next_range(1s)?.bytes.size == 256 << 10
    expect free.listen(1s).last() == account
  })
}

test "a phone that stops reading its free range is warned in time on its paid connection" {
  with_server(before_stall + 320_000, () => {
    var phone = Phone(ann, 5m, 1_000)
    var paid = phone.open("paid", "paid"), free = phone.open("free", "free")
    phone.stall_in_large_range(edit free)

    // The free speed counts for 9 to 10 seconds after the last receipt, and a tick is one more.
    expect paid.listen(8s) == ["OK {before_stall + 320_000}", "PLAN free"]
    expect paid.listen(3s) == ["WARN 319000"]
  })
}

test "a phone that stops reading its paid range is warned on its free connection, and pays once" {
  size = 600_000
  with_server(size, () => {
    var phone = Phone(ann, 11s, size), paid = phone.open("paid", "paid")
    phone.stall_in_large_range(edit paid)

    var free = phone.open("free", "free")
    first = free.expect_range(1s)
    expect free.listen(1s) is [_, plan] and plan.starts_with("PLAN paid ")
    expect free.listen(4s) is [warning] and warning.starts_with("WARN ")

    phone.confirm(edit free, first)
    phone.download(edit free, 1_000_000, 1m)
    expect phone.map() == map_of(size)
    charged = before_stall + (256 << 10)
    expect free.heard.last() == "END on_time paid={charged} kept={before_stall} cap={size}"
  })
}

test "a connection that's stuck in a write is closed after a minute, and can be replaced before" {
  is_replaced = each(false, true)
  with_server(600_000, () => {
    var phone = Phone(ann, 1h, 0), first = phone.open("free", "first")
    phone.stall_in_large_range(edit first)
    wait(if is_replaced { 5s } else { 62s })
    if not is_replaced { expect first.next_range(1s) is none and first.is_closed }

    var second = phone.open("free", "second")
    phone.download(edit second, 1_000_000, 1m)
    expect phone.map() == map_of(600_000)
    expect second.range_bytes == 600_000 - before_stall
  })
}

test "neither an amendment nor a quote extends a range's minute" {
  with_server(100, () => {
    phone = Phone(ann, 1h, 0)
    var free = phone.open("free", "free")
    expect free.next_range(1s) is not none
    for number in 1..=5 {
      wait(11500ms)
      expect free.ask("AMEND {number} {phone.deadline} 0\nQUOTE 5").last() == "DECLINED past"
    }

    expect free.listen(3s).is_empty() and free.is_closed
  })
}

test "answers that the phone doesn't read don't extend a range's minute" {
  with_server(100, flags: "--courier-connections 2", () => {
    phone = Phone(ann, 1h, 0)
    var free = phone.open("free", "free"), paid = phone.open("paid", "paid")
    expect free.next_range(1s) is not none and paid.first_answer() == "OK 100"
    _ = free.listen(50s)

    // The answers are more than the network holds, so the server is stuck in a write.
    free.say("QUOTE 5\n".repeat(7_000))
    wait(8s)
    expect phone.open("paid", "a", "tuesday").first_answer() == "ERR busy"
    wait(4s)
    expect phone.open("paid", "b", "tuesday").first_answer() == "OK 100"
  })
}

test "a notice that's due as a range's minute ends is still sent" {
  with_server(100, () => {
    var free = Phone(ann, 1h, 0).open("free", "free")
    expect free.next_range(1s) is not none
    expect free.listen(59500ms) == ["OK 100", "WARN 100"]
    move_clock(1h)
    expect free.listen(2s) == ["MISSED paid=0 kept=0 cap=0"] and free.is_closed
  })
}

test "a paid connection that's waiting can go on asking, even half a line at a time" {
  with_server(100, () => {
    var paid = Phone(ann, 1h, 0).open("paid", "paid")
    _ = paid.listen(5s)
    expect paid.ask("QUOTE 5") == ["DECLINED past"] and paid.listen(2m).is_empty()

    paid.say("QUO")
    for _ in 0..5 {
      wait(20s)
      paid.say("TE 5\nQUO")
      expect paid.listen(200ms) == ["DECLINED past"]
    }
  })
}
