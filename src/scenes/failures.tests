// Crashes, shutdowns, power failures and a full disk.
import tasks
import server/scenarios {
  becomes_true, kill, power_loss, send_sigterm, set_disk_fault, start, start_command, wait,
}
import ../main {
  ann, bo, fast_paid, fetch_north, Few, map_of, north_phone, swap_map, with_server, with_two_maps,
}
import ../phone { done_for_free, Phone, Piece }

with scenarios

test "no paid range is sent if its charge can't be saved" {
  with_server(100, () => {
    var paid = Phone(ann, 20s, 100).open("paid", "paid")
    _ = paid.listen(5s)
    set_disk_fault(:full)
    expect paid.listen(10s) == ["ERR down"] and paid.is_closed
  })
}

test "a shutdown waits for the receipt of a paid range, so it isn't paid for twice" {
  with_server(20_000, () => {
    var phone = Phone(ann, 20s, 20_000), first = phone.open("paid", "first")
    piece = first.expect_range(10s)
    _ = tasks.all(
      () => {
        wait(2s)
        phone.confirm(edit first, piece)
        expect first.listen(1s).last() == "ERR down"
      },
      () => send_sigterm(),
    )

    start([])
    var second = phone.open("paid", "second")
    phone.download(edit second, 64_000, 1m)
    expect second.heard.last() == "END on_time paid=20000 kept=20000 cap=20000"
  })
}

test "a shutdown tells a waiting phone to come back, exits with 0, and keeps her delivery" {
  with_server(100_000, flags: fast_paid, () => {
    // Only a server that's started as a command shows its exit code.
    send_sigterm()
    server = start_command("--listen 127.0.0.1:8090 --maps maps --data data {fast_paid}")
    expect becomes_true(5s, () => server.stdout().contains("listening"))

    var phone = Phone(ann, 1h, 100_000), paid = phone.open("paid", "paid")
    expect paid.listen(200ms) == ["OK 100000"]
    server.signal(:term)
    expect paid.listen(2s) == ["ERR down"] and server.wait_for_exit(5s) == 0

    start([])
    var free = phone.open("free", "free")
    phone.download(edit free, 1_000_000, 1m)
    expect phone.map() == map_of(100_000)
    expect free.heard.last() == "END on_time paid=0 kept=0 cap=100000"
  })
}

test "a phone that's back on free wireless after a crash is warned that its paid range is lost" {
  with_server(8_000, flags: fast_paid, () => {
    var phone = Phone(ann, 13s, 8_000), paid = phone.open("paid", "paid")
    expect paid.next_range(5s) == Piece { offset: 0, bytes: map_of(8_000) }
    kill()
    start([])

    var free = phone.open("free", "free")
    piece = free.expect_range(1s)
    expect free.heard == ["OK 8000", "WARN 8000"]
    expect piece == Piece { offset: 0, bytes: map_of(8_000) }
    phone.confirm(edit free, piece)
    expect free.listen(1s).last() == "END on_time paid=8000 kept=0 cap=8000"
  })
}

type Stop = crash | power_failure | shutdown

// A phone confirms some paid ranges, and is sent one more that leaves `spare` KB of its cap.
data Stranded { confirmed: Few, spare: Few, returns_on_paid: Bool }

test "however the server stops, each phone's next warning counts on just the cap that's left" (
  stop: Stop,
  seconds_away: Few,
  couriers: [Stranded; 2],
) {
  with_server(200_000, flags: fast_paid, () => {
    var phones = List<Phone>()
    for i, courier in couriers {
      cap = 8_192 * ((2 << courier.confirmed) - 1) + 1_000 * courier.spare
      phones.push(Phone([ann, bo][i], 12s, cap))
    }

    var lines = List.filled_by(2, i => phones[i].open("paid", "paid-{i}"))
    for i, edit line in lines {
      for _ in 0..couriers[i].confirmed { phones[i].confirm(edit line, line.expect_range(5s)) }

      expect line.next_range(5s) is not none
    }

    match stop {
      :crash => kill()
      :power_failure => power_loss()
      :shutdown => send_sigterm()
    }

    start([])
    wait(1s * seconds_away)
    for i, courier in couriers {
      var again = phones[i].open(if courier.returns_on_paid { "paid" } else { "free" }, "again-{i}")
      _ = again.next_range(100ms)
      kept = phones[i].pieces.sum(piece => piece.bytes.size)
      expect again.heard == ["OK 200000", "WARN {200_000 - kept - 1_000 * courier.spare}"]
    }
  })
}

// This runs many times, each with a different fault inside `simulate`: a crash, a power loss, a
// full disk or a failed sync, at each write and sync in turn.
test "whatever fails, the cap holds, the account covers every paid byte, and the map is whole" {
  with_server(40_000, () => {
    var phone = Phone(ann, 10s, 30_000), first = phone.open("paid", "first")
    expect first.listen(200ms) == ["OK 40000"]
    simulate(() => phone.download(edit first, 64_000, 2s))

    var second = phone.open("paid", "second")
    phone.download(edit second, 64_000, 2s)
    var free = phone.open("free", "free")
    phone.download(edit free, 1_000_000, 1m)
    expect phone.map() == map_of(40_000)

    account = free.account()
    expect account.cap == 30_000
    expect first.range_bytes + second.range_bytes <= account.paid <= 30_000
  })
}

test "whatever fails during an amendment, nothing is charged past the TERMS that were heard" {
  with_server(40_000, () => {
    var phone = Phone(ann, 10s, 40_000), first = phone.open("paid", "first")
    piece = first.expect_range(2s)
    simulate(() => {
      first.say("AMEND 1 {phone.deadline} 12000\n")
      phone.confirm(edit first, piece)
      phone.download(edit first, 64_000, 1s)
    })

    var second = phone.open("paid", "second")
    phone.download(edit second, 64_000, 2s)
    var free = phone.open("free", "free")
    phone.download(edit free, 1_000_000, 1m)
    expect phone.map() == map_of(40_000)

    // An amendment that wasn't answered may have been saved, and then the next OPEN says so.
    terms = "TERMS 1 {phone.deadline} 12000"
    expect second.heard.has(terms) or not first.heard.has(terms)
    cap = if second.heard.has(terms) { 12_000 } else { 40_000 }
    account = free.account()
    expect account.cap == cap and first.range_bytes + second.range_bytes <= account.paid <= cap
  })
}

test "whatever fails during a cancel, an END that was heard stands, and no cap is given afresh" {
  with_two_maps(() => {
    phone = Phone(ann, 10s, 20_000)
    var first = phone.open("paid", "first")
    expect first.next_range(2s) is not none
    simulate(() => { _ = first.ask("CANCEL") })

    // A cancel that wasn't answered may have been saved, and then the next OPEN says so.
    var second = phone.open("paid", "second")
    was_saved = second.next_range(1s) is none
    expect was_saved or not first.heard.any(line => line.starts_with("END "))
    second.say("CANCEL\n")
    account = "END cancelled paid={first.range_bytes + second.range_bytes} kept=0 cap=20000"
    expect second.listen(1s).last() == account
    expect first.heard.all(line => not line.starts_with("END ") or line == account)

    expect fetch_north("free", 1h, 0) == ["OK 5000", done_for_free]
  })
}

test "whatever fails while a name is used again, the delivery that had it keeps its account" {
  with_two_maps(() => {
    (first, second) = (north_phone(1h, 0), Phone(ann, 1h, 0))
    _ = fetch_north("free", 1h, 0)
    simulate(() => { _ = second.open("paid", "second").listen(200ms) })

    var again = first.open("free", "again")
    expect again.listen(1s) == ["OK 5000", done_for_free]
    expect second.open("paid", "third").first_answer() == "OK 100000"
  })
}

test "whatever fails while a delivery starts, it can be opened again and its map is checked" {
  is_swapped = each(false, true)
  with_server(100_000, () => {
    var phone = Phone(ann, 1h, 0)
    simulate(() => { _ = phone.open("free", "first").next_range(1s) })

    var second = phone.open("free", "second")
    phone.confirm(edit second, second.expect_range(1s))
    if is_swapped { swap_map(:in_place, List.filled(100_000, u8(7))) }
    phone.download(edit second, 1_000_000, 1m)
    ending = if is_swapped { "changed" } else { "on_time" }
    expect second.heard.last() == "END {ending} paid=0 kept=0 cap=0"
    expect is_swapped or phone.map() == map_of(100_000)
  })
}
