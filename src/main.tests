// These tests run the real main on a simulated network, disk and clock.
import server/scenarios { power_loss, start, wait, write_bytes }
import ./phone { Line, Phone }

with scenarios

const ann = "ann-0123456789abcdef"
const bo = "bo-0123456789abcdef"

fn map_of(size: Size) -> List<u8> { List.filled_by(size, i => u8(i % 251)) }

// Starts a server whose only map is city.map.
fn with_server(map_size: Size, scenario: fn()) {
  scenarios.run(
    main,
    settings: [
      "COURIERS=ann:{ann},bo:{bo}",
      "--listen",
      "127.0.0.1:8090",
      "--maps",
      "maps",
      "--data",
      "data",
    ],
    files: [("maps/city.map", map_of(map_size)), ("maps/drafts/new.map", map_of(1))],
    scenario,
  )
}

// Sends a line on the named connection, and returns the first line of the answer.
fn ask(connection: Str, line: Str) -> Text {
  write_bytes(connection, "{line}\n", 1s).bytes().cut('\n').0.utf8_lossy()
}

fn seconds_from_now(time: Duration) -> Int { (Clock.now() + time).seconds() }

// ## Opening

test "a delivery needs a courier's token, a map and a deadline that's still to come" {
  with_server(100, () => {
    deadline = seconds_from_now(1h)
    expect ask("a", "HELLO") == "ERR bad"
    expect ask("b", "x".repeat(2_000)) == "ERR bad"
    expect ask("c", "OPEN guess free monday city.map {deadline} 0") == "ERR token"
    expect ask("d", "OPEN {ann} free monday town.map {deadline} 0") == "ERR missing"
    expect ask("e", "OPEN {ann} free monday drafts {deadline} 0") == "ERR missing"
    expect ask("f", "OPEN {ann} free monday city.map {seconds_from_now(0s)} 0") == "ERR past"
    expect ask("g", "OPEN {ann} free monday city.map {deadline} 0") == "OK 100"
  })
}

test "a delivery keeps its terms through a power failure, and they bind only its own courier" {
  with_server(100, () => {
    deadline = seconds_from_now(1h)
    expect ask("a", "OPEN {ann} free monday city.map {deadline} 50") == "OK 100"

    power_loss()
    start([])
    expect ask("b", "OPEN {ann} paid monday city.map {deadline} 51") == "ERR terms"
    expect ask("c", "OPEN {ann} paid monday city.map {deadline + 1} 50") == "ERR terms"
    expect ask("d", "OPEN {ann} paid monday city.map {deadline} 50") == "OK 100"
    expect ask("e", "OPEN {bo} paid monday city.map {deadline} 51") == "OK 100"
  })
}

// ## Ranges

test "a map comes whole over a free connection, and then the account" {
  size = each(0, 1, 8_192, 600_000)
  with_server(size, () => {
    var phone = Phone(ann, 1h, 50), free = phone.open("free", "free")
    phone.download(edit free, 1_000_000, 1m)
    expect phone.map() == map_of(size)
    expect free.heard == ["OK {size}", "END on_time paid=0 kept=0 cap=50"] and free.is_closed

    // A phone that missed the account can ask again.
    var again = phone.open("paid", "again")
    expect again.listen(1s) == free.heard
  })
}

test "a range that arrives damaged is sent again" {
  with_server(20_000, () => {
    var phone = Phone(ann, 1h, 0), free = phone.open("free", "free")
    first = free.next_range(1s) else panic("no range")
    free.say("GOT {first.offset} 0badc0de\n")
    expect free.next_range(1s) == first
  })
}

test "a receipt that's malformed or for another range closes the connection" {
  (receipt, answer) = each(("GOT 1 0\n", "ERR order"), ("THANKS\n", "ERR bad"))
  with_server(20_000, () => {
    var free = Phone(ann, 1h, 0).open("free", "free")
    expect free.next_range(1s) is not none
    free.say(receipt)
    expect free.listen(1s) == ["OK 20000", answer] and free.is_closed
  })
}

test "a new connection replaces a silent one, and carries on from what was confirmed" {
  with_server(100_000, () => {
    var phone = Phone(ann, 1h, 0), first = phone.open("free", "first")
    phone.confirm(edit first, first.next_range(1s) else panic("no range"))
    unconfirmed = first.next_range(1s) else panic("no range")

    var second = phone.open("free", "second")
    expect first.listen(1s) == ["OK 100000", "ERR replaced"]
    phone.download(edit second, 1_000_000, 1m)
    expect phone.map() == map_of(100_000)
    expect second.range_bytes == 100_000 - unconfirmed.offset
  })
}

test "a connection that doesn't confirm its range within a minute is closed" {
  with_server(100, () => {
    var free = Phone(ann, 1h, 0).open("free", "free")
    expect free.next_range(1s) is not none
    _ = free.listen(59s)
    expect not free.is_closed
    _ = free.listen(3s)
    expect free.is_closed
  })
}
