// A map's ranges, and their receipts.
import server/scenarios
import ../main { ann, map_of, with_server }
import ../phone { Phone }

with scenarios

test "a map comes whole over a free connection, and then the account" {
  size = each(0, 1, 8_192, 600_000)
  with_server(size, () => {
    var phone = Phone(ann, 1h, 50), free = phone.open("free", "free")
    phone.download(edit free, 1_000_000, 1m)
    expect phone.map() == map_of(size)
    expect free.heard == ["OK {size}", "END on_time paid=0 kept=0 cap=50"] and free.is_closed

    // A phone that missed the account can ask again.
    var again = phone.open("paid", "again")
    expect again.listen(1s) == free.heard
  })
}

test "a range that arrives damaged is sent again" {
  with_server(20_000, () => {
    var phone = Phone(ann, 1h, 0), free = phone.open("free", "free")
    first = free.expect_range(1s)
    free.say("GOT {first.offset} 0badc0de\n")
    expect free.next_range(1s) == first
  })
}

test "a receipt that's malformed or for another range closes the connection" {
  (receipt, answer) = each(("GOT 1 0\n", "ERR order"), ("THANKS\n", "ERR bad"))
  with_server(20_000, () => {
    var free = Phone(ann, 1h, 0).open("free", "free")
    expect free.next_range(1s) is not none
    free.say(receipt)
    expect free.listen(1s) == ["OK 20000", answer] and free.is_closed
  })
}

test "a receipt with no range on its way closes the connection, and delivers nothing" {
  with_server(100, () => {
    var phone = Phone(ann, 1h, 0), first = phone.open("free", "first")
    piece = first.expect_range(1s)

    // It's the right receipt, but for the other connection's range.
    var paid = phone.open("paid", "paid")
    phone.confirm(edit paid, piece)
    expect paid.listen(1s) == ["OK 100", "ERR order"] and paid.is_closed

    var second = phone.open("free", "second")
    expect second.next_range(1s) == piece
  })
}

test "a new connection replaces a silent one, and carries on from what was confirmed" {
  with_server(100_000, () => {
    var phone = Phone(ann, 1h, 0), first = phone.open("free", "first")
    phone.confirm(edit first, first.expect_range(1s))
    unconfirmed = first.expect_range(1s)

    var second = phone.open("free", "second")
    expect first.listen(1s) == ["OK 100000", "ERR replaced"]
    phone.download(edit second, 1_000_000, 1m)
    expect phone.map() == map_of(100_000)
    expect second.range_bytes == 100_000 - unconfirmed.offset
  })
}

test "a connection that doesn't confirm its range within a minute is closed" {
  with_server(100, () => {
    var free = Phone(ann, 1h, 0).open("free", "free")
    expect free.next_range(1s) is not none
    _ = free.listen(59s)
    expect not free.is_closed
    _ = free.listen(3s)
    expect free.is_closed
  })
}
