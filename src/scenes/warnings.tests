// The plans and warnings that a phone hears.
import server/scenarios { wait }
import ../main { ann, map_of, with_server }
import ../phone { Phone }

with scenarios

test "a phone on free wireless alone is told when to open a paid connection" {
  with_server(320_000, () => {
    phone = Phone(ann, 2m, 320_000)
    var free = phone.open("free", "free")
    expect free.next_range(1s) is not none
    expect free.listen(5s) == ["OK 320000", "PLAN paid {phone.deadline - 20}"]
  })
}

test "when the free signal is lost and the cap won't cover the rest, both connections are warned" {
  with_server(900_000, () => {
    var phone = Phone(ann, 10m, 1_000)
    var free = phone.open("free", "free"), paid = phone.open("paid", "paid")
    phone.download(edit free, 20_000, 15s)
    expect free.next_range(1s) is not none
    expect paid.listen(1s) == ["OK 900000", "PLAN free"]

    warning = "WARN {900_000 - phone.map().size - 1_000}"
    expect paid.listen(10s) == [warning]
    expect free.listen(1s) == ["OK 900000", "PLAN free", warning]

    // A new connection hears it before its first range, and then hears it withdrawn.
    var again = phone.open("free", "again")
    first = again.expect_range(1s)
    expect again.heard == ["OK 900000", warning]
    phone.confirm(edit again, first)
    phone.download(edit again, 20_000, 20s)
    expect again.heard[2..] == ["PLAN free"]
  })
}

test "a warning that was withdrawn on a connection that has closed is given again on the other" {
  with_server(900_000, () => {
    var phone = Phone(ann, 2m, 1_000), free = phone.open("free", "free")
    first = free.expect_range(1s)
    expect free.listen(5s) == ["OK 900000", "WARN 899000"]

    // The signal comes back for a moment, just as the phone does what the warning asks.
    phone.confirm(edit free, first)
    for _ in 0..4 { phone.confirm(edit free, free.expect_range(1s)) }

    expect free.next_range(1s) is not none
    var paid = phone.open("paid", "paid")
    expect paid.listen(200ms) == ["OK 900000", "PLAN free"]
    paid.hang_up()

    expect free.listen(15s).last() is some(warning) and warning.starts_with("WARN ")
  })
}

test "the warning comes within a second of when mobile data becomes too slow to catch up" {
  with_server(640_000, () => {
    // The phone never opens the paid connection, which would need 10 seconds.
    phone = Phone(ann, 30s, 640_000)
    var free = phone.open("free", "free")
    expect free.next_range(1s) is not none
    early = free.listen(Moment.from_seconds(phone.deadline - 10) - Clock.now() - 200ms)
    expect early == ["OK 640000", "PLAN paid {phone.deadline - 30}"]
    expect free.listen(1200ms) is [warning] and warning.starts_with("WARN ")
  })
}

test "losing a paid range that the cap can't cover twice brings a warning at once" {
  with_server(8_000, () => {
    phone = Phone(ann, 10s, 10_000)
    var free = phone.open("free", "free"), paid = phone.open("paid", "paid")
    expect free.next_range(1s) is not none and paid.next_range(2s) is not none
    expect free.listen(100ms) == ["OK 8000", "PLAN paid {phone.deadline - 11}"]
    paid.hang_up()
    expect free.listen(100ms) == ["WARN 6000"]
  })
}

test "at the deadline paying stops and the account is given, and free delivery goes on" {
  with_server(100_000, () => {
    var phone = Phone(ann, 5s, 100_000)
    _ = phone.open("free", "first")
    wait(6s)

    var paid = phone.open("paid", "paid")
    expect paid.listen(1m) == ["OK 100000", "MISSED paid=0 kept=0 cap=100000"]

    var free = phone.open("free", "free")
    phone.download(edit free, 1_000_000, 1m)
    expect phone.map() == map_of(100_000)
    expect free.heard.last() == "END late paid=0 kept=0 cap=100000"
  })
}

test "half a line from the phone doesn't hold up a warning" {
  with_server(100, () => {
    var free = Phone(ann, 1h, 0).open("free", "free")
    expect free.next_range(1s) is not none
    free.say("GOT 0")
    expect free.listen(5s) == ["OK 100", "WARN 100"]
  })
}
