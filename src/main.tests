// These tests run the real main on a simulated network, disk and clock.
import io
import tasks
import unix { FileControl }
import server/scenarios {
  becomes_true, kill, main_host, move_clock, power_loss, run_command, send_sigterm, set_disk_fault,
  start, start_command, wait, write_bytes, write_file,
}
import ./phone { done_for_free, Line, Phone, Piece }

with scenarios

pub const ann = "ann-0123456789abcdef"
pub const bo = "bo-0123456789abcdef"

pub const fast_paid = "--paid-speed 1000000"

// Small ranges for generated inputs, so that they often meet.
pub type Few = Int where 0 <= it <= 3
pub type Digit = Int where 0 <= it <= 9

pub fn map_of(size: Size) -> List<u8> { List.filled_by(size, i => u8(i % 251)) }

// Starts a server whose only map is city.map.
pub fn with_server(map_size: Size, flags: Str = "", scenario: fn()) {
  settings = "COURIERS=ann:{ann},bo:{bo} --listen 127.0.0.1:8090 --maps maps --data data {flags}"
  scenarios.run(
    main,
    settings: settings.words().list(),
    files: [("maps/city.map", map_of(map_size)), ("maps/drafts/new.map", map_of(1))],
    scenario,
  )
}

// Starts a server that also has north.map.
pub fn with_two_maps(scenario: fn()) {
  with_server(100_000, flags: fast_paid, () => {
    write_file("maps/north.map", map_of(5_000))
    scenario()
  })
}

pub fn north_phone(time_left: Duration, cap: Int) -> Phone {
  Phone { ..Phone(ann, time_left, cap), map_name: "north.map" }
}

// Ann gets north.map as `monday`, in one range. This returns the lines that she hears.
pub fn fetch_north(kind: Str, time_left: Duration, cap: Int) -> List<Text> {
  var phone = north_phone(time_left, cap), line = phone.open(kind, "north")
  phone.download(edit line, 1_000_000, 1m)
  expect phone.pieces == [Piece { offset: 0, bytes: map_of(5_000) }]
  line.heard
}

// Sends a line on the named connection, and returns the first line of the answer.
pub fn ask(connection: Str, line: Str) -> Text {
  write_bytes(connection, "{line}\n", 1s).bytes().cut('\n').0.utf8_lossy()
}

pub fn seconds_from_now(time: Duration) -> Int { (Clock.now() + time).seconds() }

// Ann comes back when it's time to pay, and sends these lines in the same write as her OPEN.
pub fn return_on_paid(phone: Phone, lines: Str) -> Line {
  var free = phone.open("free", "free")
  expect free.first_answer() == "OK 100000"
  free.hang_up()
  wait(2s)

  phone.open("paid", "paid", lines: lines)
}

pub type Method = in_place | rename

// Gives city.map these bytes, and leaves it with the modification time that it had.
pub fn swap_map(method: Method, bytes: [u8]) {
  server = main_host()
  modified = server.run_function(() => io.stat("maps/city.map")?.modified)
  path = if method is :in_place { "maps/city.map" } else { "maps/.new" }
  server.edit_disk(disk => { disk.files[path] = copy bytes })
  if method is :rename {
    server.run_function(() => io.rename("maps/.new", "maps/city.map"))
  }

  expect server.run_function(() => io.stat("maps/city.map")?.modified) == modified
}

// ## A clock that's set back

test "a clock that's set back while a paid range is on its way doesn't make the map late" {
  with_server(6_400_000, () => {
    // Mobile data is as fast as assumed throughout, and needs 100 seconds.
    var phone = Phone(ann, 215s, 6_400_000), paid = phone.open("paid", "paid")
    for number in 0..3 {
      piece = paid.expect_range(1m)
      if number == 2 { move_clock(-2s) }
      wait(1s * piece.bytes.size / 64_000)
      phone.confirm(edit paid, piece)
    }

    phone.download(edit paid, 64_000, 4m)
    expect paid.heard.last() == "END on_time paid=6400000 kept=6400000 cap=6400000"
  })
}

type Seconds = Int where 0 <= it <= 90

test "steady mobile data ends ten seconds early, whenever and however far the clock is set back" (
  steps_back: [Seconds; 6],
) {
  with_server(1_000_000, () => {
    var phone = Phone(ann, 45s, 1_000_000), paid = phone.open("paid", "paid")
    for seconds in steps_back {
      piece = paid.expect_range(3m)
      move_clock(-1s * seconds)
      wait(1s * piece.bytes.size / 64_000)
      phone.confirm(edit paid, piece)
    }

    phone.download(edit paid, 64_000, 3m)
    expect paid.heard.last() == "END on_time paid=1000000 kept=1000000 cap=1000000"
    expect Clock.now().seconds() <= phone.deadline - 10
  })
}

// The server has saved a change just before its clock is set back.
fn step_back_after_change(step: Duration) {
  expect Phone(bo, 1h, 0).open("paid", "bo").first_answer().starts_with("OK ")
  wait(1s)
  move_clock(-step)
}

test "a delivery that starts just after the clock is set back is paid for in time" {
  step = each(30s, 10s, 90s)
  with_server(1_000_000, () => {
    step_back_after_change(step)
    latest = Clock.now().round_down(1s) + 5s
    var phone = Phone(ann, 45s, 1_000_000), paid = phone.open("paid", "paid")
    first = paid.expect_range(1m)
    expect Clock.now() <= latest

    wait(1s * first.bytes.size / 64_000)
    phone.confirm(edit paid, first)
    phone.download(edit paid, 64_000, 1m)
    expect paid.heard.last() == "END on_time paid=1000000 kept=1000000 cap=1000000"
  })
}

test "after any step back, starting, amending, paying and ending all go by the clock as it is" {
  (step, amends) = (each(0s, 2s, 10s, 30s, 55s, 61s, 1h), each(false, true))
  with_server(5_000, () => {
    step_back_after_change(step)
    due = seconds_from_now(20s)
    var phone = Phone(ann, if amends { 2h } else { 20s }, 5_000)
    var paid = phone.open("paid", "paid", lines: if amends { "AMEND 1 {due} 5000\n" } else { "" })

    piece = paid.expect_range(20s)
    expect paid.heard.last() == "PLAN paid {due - 11}" and Clock.now().seconds() == due - 11
    phone.confirm(edit paid, piece)
    expect paid.listen(1s).last() == "END on_time paid=5000 kept=5000 cap=5000"
  })
}

test "a step back brings back a deadline that had passed, and paying with it" {
  with_server(5_000, flags: fast_paid, () => {
    var phone = Phone(ann, 5s, 5_000), free = phone.open("free", "free")
    expect free.first_answer() == "OK 5000"
    free.hang_up()
    wait(7s)

    var paid = phone.open("paid", "paid")
    expect paid.listen(1s) == ["OK 5000", "MISSED paid=0 kept=0 cap=5000"]
    move_clock(-10s)
    phone.download(edit paid, 1_000_000, 5s)
    expect phone.pieces == [Piece { offset: 0, bytes: map_of(5_000) }]
    expect paid.heard == ["END on_time paid=5000 kept=5000 cap=5000"]
  })
}

test "setting the clock back doesn't make a courier on good wireless pay, or warn her" {
  (step, cap) = each((90s, 6_400_000), (30s, 6_400_000), (30s, 0), (90s, 0))
  with_server(6_400_000, flags: "--paid-speed 20000", () => {
    var phone = Phone(ann, 300s, cap), free = phone.open("free", "free")
    phone.download(edit free, 100_000, 15s)
    _ = phone.open("paid", "paid")
    move_clock(-step)
    phone.download(edit free, 100_000, 2m)
    expect free.heard == ["OK 6400000", "PLAN free", "END on_time paid=0 kept=0 cap={cap}"]
  })
}

// The clock is set back, and some seconds later the server may be killed and started again.
data Upset { back: Seconds, restarts: Bool }

// The free speed that the server counts on, to within 1%, which shows in a quote.
fn quoted_speed(phone: Phone, edit paid: Line) -> Int {
  answer = paid.ask("QUOTE {seconds_from_now(200s)}").first_where(it => it.starts_with("NEED "))
  some(["NEED", cap, _]) = answer?.words().list() else panic("no quote")
  to_pay = cap.trim_prefix("cap=").to_int() else panic("no cap")
  (1_000_000 - phone.pieces.sum(piece => piece.bytes.size) - to_pay) / 200
}

test "however the clock is set back, the free speed is what the phone's own receipts show" (
  upsets: [Upset; 9],
) {
  with_server(1_000_000, () => {
    var phone = Phone(ann, 1h, 0), receipts = List<MonotonicTime>()
    began = Clock.monotonic()
    var free = phone.open("free", "free"), paid = phone.open("paid", "paid")
    expect paid.first_answer() == "OK 1000000"

    // The signal is good through the first four, and lost through the rest.
    for i, upset in upsets {
      move_clock(-1s * upset.back)
      for _ in 0..3 {
        piece = if i < 4 { free.next_range(1s) } else { none }
        wait(1s)
        phone.confirm(edit free, piece else continue)
        receipts.push(Clock.monotonic())
      }

      wait(50ms)
      if upset.restarts {
        kill()
        start([])
        (free, paid) = (phone.open("free", "free-{i}"), phone.open("paid", "paid-{i}"))
      }

      // Each range is 8,192 bytes, and the server rounds its time down to the second.
      now = Clock.monotonic()
      [least, most] = [8900ms, 10100ms].map(window => {
        recent = receipts.count(at => now - at < window) * 8_192 / 10
        overall = receipts.size * 8_192_000 / (now - began).ms()
        if now - began < 10s { overall / 2 } else { min(recent, overall) / 2 }
      }) else panic("two bounds")

      expect least * 95 / 100 <= quoted_speed(phone, edit paid) <= most * 105 / 100
      expect i >= 4 or not free.heard.any(line => line.starts_with("WARN "))
    }
  })
}

test "a step back while nothing is changing doesn't bring a lost signal back after a restart" {
  with_server(1_000_000, () => {
    var phone = Phone(ann, 1h, 0), free = phone.open("free", "free")
    phone.download(edit free, 8_000, 20s)
    free.hang_up()
    wait(15s)
    move_clock(-20s)
    wait(2s)
    kill()
    start([])

    var paid = phone.open("paid", "paid")
    expect paid.listen(1m) == ["OK 1000000", "WARN {1_000_000 - phone.map().size}"]
  })
}

test "a fast clock that's put right doesn't make free wireless look slower either" {
  with_server(1_000_000, () => {
    move_clock(90s)
    var phone = Phone(ann, 300s, 0), free = phone.open("free", "free")
    phone.download(edit free, 20_000, 15s)
    move_clock(-90s)
    phone.download(edit free, 20_000, 1m)
    expect free.heard == ["OK 1000000", "PLAN free", done_for_free]
  })
}

// ## Failures

test "no paid range is sent if its charge can't be saved" {
  with_server(100, () => {
    var paid = Phone(ann, 20s, 100).open("paid", "paid")
    _ = paid.listen(5s)
    set_disk_fault(:full)
    expect paid.listen(10s) == ["ERR down"] and paid.is_closed
  })
}

test "a shutdown waits for the receipt of a paid range, so it isn't paid for twice" {
  with_server(20_000, () => {
    var phone = Phone(ann, 20s, 20_000), first = phone.open("paid", "first")
    piece = first.expect_range(10s)
    _ = tasks.all(
      () => {
        wait(2s)
        phone.confirm(edit first, piece)
        expect first.listen(1s).last() == "ERR down"
      },
      () => send_sigterm(),
    )

    start([])
    var second = phone.open("paid", "second")
    phone.download(edit second, 64_000, 1m)
    expect second.heard.last() == "END on_time paid=20000 kept=20000 cap=20000"
  })
}

test "a shutdown tells a waiting phone to come back, exits with 0, and keeps her delivery" {
  with_server(100_000, flags: fast_paid, () => {
    // Only a server that's started as a command shows its exit code.
    send_sigterm()
    server = start_command("--listen 127.0.0.1:8090 --maps maps --data data {fast_paid}")
    expect becomes_true(5s, () => server.stdout().contains("listening"))

    var phone = Phone(ann, 1h, 100_000), paid = phone.open("paid", "paid")
    expect paid.listen(200ms) == ["OK 100000"]
    server.signal(:term)
    expect paid.listen(2s) == ["ERR down"] and server.wait_for_exit(5s) == 0

    start([])
    var free = phone.open("free", "free")
    phone.download(edit free, 1_000_000, 1m)
    expect phone.map() == map_of(100_000)
    expect free.heard.last() == "END on_time paid=0 kept=0 cap=100000"
  })
}

test "a phone that's back on free wireless after a crash is warned that its paid range is lost" {
  with_server(8_000, flags: fast_paid, () => {
    var phone = Phone(ann, 13s, 8_000), paid = phone.open("paid", "paid")
    expect paid.next_range(5s) == Piece { offset: 0, bytes: map_of(8_000) }
    kill()
    start([])

    var free = phone.open("free", "free")
    piece = free.expect_range(1s)
    expect free.heard == ["OK 8000", "WARN 8000"]
    expect piece == Piece { offset: 0, bytes: map_of(8_000) }
    phone.confirm(edit free, piece)
    expect free.listen(1s).last() == "END on_time paid=8000 kept=0 cap=8000"
  })
}

type Stop = crash | power_failure | shutdown

// A phone confirms some paid ranges, and is sent one more that leaves `spare` KB of its cap.
data Stranded { confirmed: Few, spare: Few, returns_on_paid: Bool }

test "however the server stops, each phone's next warning counts on just the cap that's left" (
  stop: Stop,
  seconds_away: Few,
  couriers: [Stranded; 2],
) {
  with_server(200_000, flags: fast_paid, () => {
    var phones = List<Phone>()
    for i, courier in couriers {
      cap = 8_192 * ((2 << courier.confirmed) - 1) + 1_000 * courier.spare
      phones.push(Phone([ann, bo][i], 12s, cap))
    }

    var lines = List.filled_by(2, i => phones[i].open("paid", "paid-{i}"))
    for i, edit line in lines {
      for _ in 0..couriers[i].confirmed { phones[i].confirm(edit line, line.expect_range(5s)) }

      expect line.next_range(5s) is not none
    }

    match stop {
      :crash => kill()
      :power_failure => power_loss()
      :shutdown => send_sigterm()
    }

    start([])
    wait(1s * seconds_away)
    for i, courier in couriers {
      var again = phones[i].open(if courier.returns_on_paid { "paid" } else { "free" }, "again-{i}")
      _ = again.next_range(100ms)
      kept = phones[i].pieces.sum(piece => piece.bytes.size)
      expect again.heard == ["OK 200000", "WARN {200_000 - kept - 1_000 * courier.spare}"]
    }
  })
}

// This runs many times, each with a different fault inside `simulate`: a crash, a power loss, a
// full disk or a failed sync, at each write and sync in turn.
test "whatever fails, the cap holds, the account covers every paid byte, and the map is whole" {
  with_server(40_000, () => {
    var phone = Phone(ann, 10s, 30_000), first = phone.open("paid", "first")
    expect first.listen(200ms) == ["OK 40000"]
    simulate(() => phone.download(edit first, 64_000, 2s))

    var second = phone.open("paid", "second")
    phone.download(edit second, 64_000, 2s)
    var free = phone.open("free", "free")
    phone.download(edit free, 1_000_000, 1m)
    expect phone.map() == map_of(40_000)

    account = free.account()
    expect account.cap == 30_000
    expect first.range_bytes + second.range_bytes <= account.paid <= 30_000
  })
}

test "whatever fails during an amendment, nothing is charged past the TERMS that were heard" {
  with_server(40_000, () => {
    var phone = Phone(ann, 10s, 40_000), first = phone.open("paid", "first")
    piece = first.expect_range(2s)
    simulate(() => {
      first.say("AMEND 1 {phone.deadline} 12000\n")
      phone.confirm(edit first, piece)
      phone.download(edit first, 64_000, 1s)
    })

    var second = phone.open("paid", "second")
    phone.download(edit second, 64_000, 2s)
    var free = phone.open("free", "free")
    phone.download(edit free, 1_000_000, 1m)
    expect phone.map() == map_of(40_000)

    // An amendment that wasn't answered may have been saved, and then the next OPEN says so.
    terms = "TERMS 1 {phone.deadline} 12000"
    expect second.heard.has(terms) or not first.heard.has(terms)
    cap = if second.heard.has(terms) { 12_000 } else { 40_000 }
    account = free.account()
    expect account.cap == cap and first.range_bytes + second.range_bytes <= account.paid <= cap
  })
}

test "whatever fails during a cancel, an END that was heard stands, and no cap is given afresh" {
  with_two_maps(() => {
    phone = Phone(ann, 10s, 20_000)
    var first = phone.open("paid", "first")
    expect first.next_range(2s) is not none
    simulate(() => { _ = first.ask("CANCEL") })

    // A cancel that wasn't answered may have been saved, and then the next OPEN says so.
    var second = phone.open("paid", "second")
    was_saved = second.next_range(1s) is none
    expect was_saved or not first.heard.any(line => line.starts_with("END "))
    second.say("CANCEL\n")
    account = "END cancelled paid={first.range_bytes + second.range_bytes} kept=0 cap=20000"
    expect second.listen(1s).last() == account
    expect first.heard.all(line => not line.starts_with("END ") or line == account)

    expect fetch_north("free", 1h, 0) == ["OK 5000", done_for_free]
  })
}

test "whatever fails while a name is used again, the delivery that had it keeps its account" {
  with_two_maps(() => {
    (first, second) = (north_phone(1h, 0), Phone(ann, 1h, 0))
    _ = fetch_north("free", 1h, 0)
    simulate(() => { _ = second.open("paid", "second").listen(200ms) })

    var again = first.open("free", "again")
    expect again.listen(1s) == ["OK 5000", done_for_free]
    expect second.open("paid", "third").first_answer() == "OK 100000"
  })
}

test "whatever fails while a delivery starts, it can be opened again and its map is checked" {
  is_swapped = each(false, true)
  with_server(100_000, () => {
    var phone = Phone(ann, 1h, 0)
    simulate(() => { _ = phone.open("free", "first").next_range(1s) })

    var second = phone.open("free", "second")
    phone.confirm(edit second, second.expect_range(1s))
    if is_swapped { swap_map(:in_place, List.filled(100_000, u8(7))) }
    phone.download(edit second, 1_000_000, 1m)
    ending = if is_swapped { "changed" } else { "on_time" }
    expect second.heard.last() == "END {ending} paid=0 kept=0 cap=0"
    expect is_swapped or phone.map() == map_of(100_000)
  })
}

// ## Starting

test "the server doesn't start with a wrong folder of maps or an absurd speed or limit" {
  (flags, complaint) = each(
    ("--maps typo", "--maps"),
    ("--maps maps/city.map", "--maps"),
    ("--maps maps --paid-speed 0", "--paid-speed"),
    ("--maps maps --paid-speed 9223372036854776", "--paid-speed"),
    ("--maps maps --courier-connections 1", "--courier-connections"),
    ("--maps maps --courier-connections 1000001", "--courier-connections"),
    ("--maps maps --courier-connections many", "--courier-connections"),
  )
  files: [(Str, [u8])] = [("maps/city.map", map_of(1))]
  scenarios.run(main, autostart: false, settings: ["COURIERS=ann:{ann}"], files: files, () => {
    outcome = run_command("--listen 127.0.0.1:8090 --data data {flags}")
    expect outcome.exit_code == 2 and outcome.stderr.contains(complaint)
  })
}

test "the server doesn't start with its data in the folder of maps, and writes nothing there" {
  data = each("maps", "maps/.", "./maps/", "maps/drafts/..", "link", "link/.", "/here/maps")
  files: [(Str, [u8])] = [("maps/city.map", map_of(1)), ("maps/drafts/new.map", map_of(1))]
  scenarios.run(main, autostart: false, settings: ["COURIERS=ann:{ann}"], files: files, () => {
    server = main_host()
    server.run_function(() => {
      here = io.Folder.open_to_edit(".")
      expect FileControl.symlink_in("maps", here.handle, "link") is :done
    })

    process = start_command("--listen 127.0.0.1:8090 --maps maps --data {data}")
    expect process.wait_for_exit(5s) == 2 and process.stderr().contains("same folder")
    expect server.run_function(() => io.list_names("maps")).sorted() == ["city.map", "drafts"]
  })
}

test "the data may be in a folder inside the maps, where couriers can't reach it" {
  settings = "COURIERS=ann:{ann} --listen 127.0.0.1:8090 --maps maps --data maps/saved"
  files: [(Str, [u8])] = [("maps/city.map", map_of(100))]
  scenarios.run(main, settings: settings.words().list(), files: files, () => {
    start([])  // The folder exists this time.
    deadline = seconds_from_now(1h)
    expect ask("a", "OPEN {ann} free monday saved {deadline} 0") == "ERR missing"
    expect ask("b", "OPEN {ann} free monday saved/state.0 {deadline} 0") == "ERR bad"
    expect ask("c", "OPEN {ann} free monday city.map {deadline} 0") == "OK 100"
  })
}

test "a second server on the same data exits with 3, and leaves the first one's ranges alone" {
  with_server(100_000, flags: fast_paid, () => {
    var phone = Phone(ann, 1h, 0), free = phone.open("free", "free")
    piece = free.expect_range(1s)
    expect run_command("--listen 127.0.0.1:8091 --maps maps --data data").exit_code == 3

    phone.confirm(edit free, piece)
    phone.download(edit free, 1_000_000, 1m)
    expect phone.map() == map_of(100_000) and free.heard.last() == done_for_free
  })
}

test "the plan goes by --paid-speed until mobile data has been measured" {
  with_server(320_000, flags: "--paid-speed 16000", () => {
    // The map takes 40 seconds at half that speed, and the margin is 10 more.
    phone = Phone(ann, 2m, 320_000)
    var paid = phone.open("paid", "paid")
    expect paid.listen(5s) == ["OK 320000", "PLAN paid {phone.deadline - 50}"]
  })
}
