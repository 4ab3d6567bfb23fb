// Helpers that run the real main on a simulated network, disk and clock, for the scenes in scenes/.
// The scenes of starting the server are here too, since only this file can call main.
import io
import unix { FileControl }
import server/scenarios {
  main_host, run_command, start, start_command, wait, write_bytes, write_file,
}
import ./phone { done_for_free, Line, Phone, Piece }

with scenarios

pub const ann = "ann-0123456789abcdef"
pub const bo = "bo-0123456789abcdef"

pub const fast_paid = "--paid-speed 1000000"

// Small ranges for generated inputs, so that they often meet.
pub type Few = Int where 0 <= it <= 3
pub type Digit = Int where 0 <= it <= 9

pub fn map_of(size: Size) -> List<u8> { List.filled_by(size, i => u8(i % 251)) }

// Starts a server whose only map is city.map.
pub fn with_server(map_size: Size, flags: Str = "", scenario: fn()) {
  settings = "COURIERS=ann:{ann},bo:{bo} --listen 127.0.0.1:8090 --maps maps --data data {flags}"
  scenarios.run(
    main,
    settings: settings.words().list(),
    files: [("maps/city.map", map_of(map_size)), ("maps/drafts/new.map", map_of(1))],
    scenario,
  )
}

// Starts a server that also has north.map.
pub fn with_two_maps(scenario: fn()) {
  with_server(100_000, flags: fast_paid, () => {
    write_file("maps/north.map", map_of(5_000))
    scenario()
  })
}

pub fn north_phone(time_left: Duration, cap: Int) -> Phone {
  Phone { ..Phone(ann, time_left, cap), map_name: "north.map" }
}

// Ann gets north.map as `monday`, in one range. This returns the lines that she hears.
pub fn fetch_north(kind: Str, time_left: Duration, cap: Int) -> List<Text> {
  var phone = north_phone(time_left, cap), line = phone.open(kind, "north")
  phone.download(edit line, 1_000_000, 1m)
  expect phone.pieces == [Piece { offset: 0, bytes: map_of(5_000) }]
  line.heard
}

// Sends a line on the named connection, and returns the first line of the answer.
pub fn ask(connection: Str, line: Str) -> Text {
  write_bytes(connection, "{line}\n", 1s).bytes().cut('\n').0.utf8_lossy()
}

pub fn seconds_from_now(time: Duration) -> Int { (Clock.now() + time).seconds() }

// Ann comes back when it's time to pay, and sends these lines in the same write as her OPEN.
pub fn return_on_paid(phone: Phone, lines: Str) -> Line {
  var free = phone.open("free", "free")
  expect free.first_answer() == "OK 100000"
  free.hang_up()
  wait(2s)

  phone.open("paid", "paid", lines: lines)
}

pub type Method = in_place | rename

// Gives city.map these bytes, and leaves it with the modification time that it had.
pub fn swap_map(method: Method, bytes: [u8]) {
  server = main_host()
  modified = server.run_function(() => io.stat("maps/city.map")?.modified)
  path = if method is :in_place { "maps/city.map" } else { "maps/.new" }
  server.edit_disk(disk => { disk.files[path] = copy bytes })
  if method is :rename {
    server.run_function(() => io.rename("maps/.new", "maps/city.map"))
  }

  expect server.run_function(() => io.stat("maps/city.map")?.modified) == modified
}

// ## Starting

test "the server doesn't start with a wrong folder of maps or an absurd speed or limit" {
  (flags, complaint) = each(
    ("--maps typo", "--maps"),
    ("--maps maps/city.map", "--maps"),
    ("--maps maps --paid-speed 0", "--paid-speed"),
    ("--maps maps --paid-speed 9223372036854776", "--paid-speed"),
    ("--maps maps --courier-connections 1", "--courier-connections"),
    ("--maps maps --courier-connections 1000001", "--courier-connections"),
    ("--maps maps --courier-connections many", "--courier-connections"),
  )
  files: [(Str, [u8])] = [("maps/city.map", map_of(1))]
  scenarios.run(main, autostart: false, settings: ["COURIERS=ann:{ann}"], files: files, () => {
    outcome = run_command("--listen 127.0.0.1:8090 --data data {flags}")
    expect outcome.exit_code == 2 and outcome.stderr.contains(complaint)
  })
}

test "the server doesn't start with its data in the folder of maps, and writes nothing there" {
  data = each("maps", "maps/.", "./maps/", "maps/drafts/..", "link", "link/.", "/here/maps")
  files: [(Str, [u8])] = [("maps/city.map", map_of(1)), ("maps/drafts/new.map", map_of(1))]
  scenarios.run(main, autostart: false, settings: ["COURIERS=ann:{ann}"], files: files, () => {
    server = main_host()
    server.run_function(() => {
      here = io.Folder.open_to_edit(".")
      expect FileControl.symlink_in("maps", here.handle, "link") is :done
    })

    process = start_command("--listen 127.0.0.1:8090 --maps maps --data {data}")
    expect process.wait_for_exit(5s) == 2 and process.stderr().contains("same folder")
    expect server.run_function(() => io.list_names("maps")).sorted() == ["city.map", "drafts"]
  })
}

test "the data may be in a folder inside the maps, where couriers can't reach it" {
  settings = "COURIERS=ann:{ann} --listen 127.0.0.1:8090 --maps maps --data maps/saved"
  files: [(Str, [u8])] = [("maps/city.map", map_of(100))]
  scenarios.run(main, settings: settings.words().list(), files: files, () => {
    start([])  // The folder exists this time.
    deadline = seconds_from_now(1h)
    expect ask("a", "OPEN {ann} free monday saved {deadline} 0") == "ERR missing"
    expect ask("b", "OPEN {ann} free monday saved/state.0 {deadline} 0") == "ERR bad"
    expect ask("c", "OPEN {ann} free monday city.map {deadline} 0") == "OK 100"
  })
}

test "a second server on the same data exits with 3, and leaves the first one's ranges alone" {
  with_server(100_000, flags: fast_paid, () => {
    var phone = Phone(ann, 1h, 0), free = phone.open("free", "free")
    piece = free.expect_range(1s)
    expect run_command("--listen 127.0.0.1:8091 --maps maps --data data").exit_code == 3

    phone.confirm(edit free, piece)
    phone.download(edit free, 1_000_000, 1m)
    expect phone.map() == map_of(100_000) and free.heard.last() == done_for_free
  })
}

test "the plan goes by --paid-speed until mobile data has been measured" {
  with_server(320_000, flags: "--paid-speed 16000", () => {
    // The map takes 40 seconds at half that speed, and the margin is 10 more.
    phone = Phone(ann, 2m, 320_000)
    var paid = phone.open("paid", "paid")
    expect paid.listen(5s) == ["OK 320000", "PLAN paid {phone.deadline - 50}"]
  })
}
