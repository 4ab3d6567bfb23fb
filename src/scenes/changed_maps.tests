// Maps that are replaced or removed partway.
import io
import server/scenarios { kill, main_host, remove_file, start, wait, write_file }
import ../main { ann, bo, fast_paid, Few, map_of, Method, swap_map, with_server }
import ../phone { done_for_free, Line, Phone, Piece }

with scenarios

test "a map that's replaced partway ends its delivery, even if its size is the same" {
  new_size = each(100_000, 10, 200_000)
  with_server(100_000, () => {
    var phone = Phone(ann, 5s, 100_000), paid = phone.open("paid", "paid")
    first = paid.expect_range(2s)
    write_file("maps/city.map", List.filled(new_size, u8(7)))
    phone.confirm(edit paid, first)

    account = "END changed paid=8192 kept=8192 cap=100000"
    expect paid.listen(1s).last() == account
    var free = phone.open("free", "free")
    expect free.listen(1s) == ["OK 100000", account]
  })
}

test "a connection that's waiting to pay hears at its next tick that its map was replaced" {
  with_server(100, () => {
    var paid = Phone(ann, 1h, 100).open("paid", "paid")
    _ = paid.listen(5s)
    write_file("maps/city.map", map_of(101))

    // The ending has to be saved too, which takes a few milliseconds.
    expect paid.listen(1s + 50ms) == ["END changed paid=0 kept=0 cap=100"]
  })
}

test "a map that's removed partway closes the connection" {
  with_server(100, () => {
    var paid = Phone(ann, 1h, 100).open("paid", "paid")
    _ = paid.listen(5s)
    remove_file("maps/city.map")
    expect paid.listen(1s) == ["ERR missing"]
  })
}

test "a map that's renamed away closes its connections, and resumes once it's renamed back" {
  with_server(100_000, flags: fast_paid, () => {
    var phone = Phone(ann, 1h, 0), first = phone.open("free", "first")
    piece = first.expect_range(1s)
    main_host().run_function(() => io.rename("maps/city.map", "maps/.away"))
    phone.confirm(edit first, piece)
    expect first.listen(1s) == ["OK 100000", "ERR missing"]
    var second = phone.open("free", "second")
    expect second.listen(1s) == ["OK 100000", "ERR missing"]

    main_host().run_function(() => io.rename("maps/.away", "maps/city.map"))
    var third = phone.open("free", "third")
    phone.download(edit third, 1_000_000, 1m)
    expect third.heard == ["OK 100000", done_for_free]
    expect phone.map() == map_of(100_000) and third.range_bytes == 91_808
  })
}

fn million(letter: u8) -> List<u8> { List.filled(1_000_000, letter) }

// Ann confirms the first range of a map that's all A, and takes the rest once it's all `letter`.
fn resume_after_swap(edit phone: Phone, letter: u8) -> Line {
  swap_map(:in_place, million('A'))
  var first = phone.open("free", "first")
  phone.confirm(edit first, first.expect_range(1s))
  first.hang_up()
  wait(1s)

  swap_map(each(Method.all), million(letter))
  if each(false, true) {
    kill()
    start([])
  }

  var second = phone.open("free", "second")
  phone.download(edit second, 1_000_000, 1m)
  second
}

test "a map with other bytes but the same size and time ends a delivery, and a new one gets it" {
  with_server(1_000_000, () => {
    var hers = Phone(ann, 10m, 0)
    expect resume_after_swap(edit hers, 'B').heard.last() == "END changed paid=0 kept=0 cap=0"

    var his = Phone(bo, 10m, 0), free = his.open("free", "bo")
    his.download(edit free, 1_000_000, 1m)
    expect his.map() == million('B') and free.heard.last() == done_for_free
  })
}

test "a map that's put back with the same bytes, size and time resumes" {
  with_server(1_000_000, () => {
    var phone = Phone(ann, 10m, 0)
    resumed = resume_after_swap(edit phone, 'A')
    expect resumed.heard.last() == done_for_free
    expect phone.map() == million('A') and resumed.range_bytes == 1_000_000 - 8_192
  })
}

const edition_size = 150_000

type Offset = Int where 0 <= it < edition_size

// Maps of one size. A retouched one differs from the original in just those two bytes.
type Edition = original | redrawn | retouched(Offset, Offset)

fn Edition.bytes(self) -> List<u8> {
  var bytes = map_of(edition_size)
  match self {
    :original => {}
    :redrawn => bytes.reverse()
    :retouched(first, second) => (bytes[first], bytes[second]) = (255, 255)
  }

  bytes
}

// A phone opens a connection and takes some ranges, and then finds `next` in the map's place.
data Visit { is_paid: Bool, ranges: Few, confirms_last: Bool, next: Edition, method: Method }

test "however a map is swapped, a phone that's told it's done was only given one edition" (
  visits: [Visit; 3],
) {
  with_server(edition_size, () => {
    // It's time to pay, unless free ranges have just come.
    var phone = Phone(ann, 10s, 1_000_000), given = List<Piece>(), paid = 0
    _ = phone.open("free", "first")
    wait(1500ms)
    for i, visit in visits {
      var line = phone.open(if visit.is_paid { "paid" } else { "free" }, "visit-{i}")
      for number in 1..=visit.ranges {
        // This gives up between the server's ticks, so that no close crosses a charge.
        piece = line.next_range(500ms) else break
        given.push(piece)
        if number < visit.ranges or visit.confirms_last { phone.confirm(edit line, piece) }
      }

      line.hang_up()
      if visit.is_paid { paid += line.range_bytes }
      wait(100ms)
      swap_map(visit.method, visit.next.bytes())
    }

    var last = phone.open("free", "last")
    phone.download(edit last, 1_000_000, 1m)
    account = last.account()
    expect account.paid == paid
    if account.ending == "changed" {
      expect visits.any(visit => visit.next is not :original)
    } else {
      map = phone.map()
      expect map == map_of(edition_size) or visits.any(visit => map == visit.next.bytes())
      expect given.all(piece => map[piece.offset..].starts_with(piece.bytes))
    }
  })
}
