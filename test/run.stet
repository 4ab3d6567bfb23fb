// Tries the built server on real sockets, with a large map and with a fleet of phones at once.
// It's run in an empty folder, with the program's path in PROGRAM and a free port in PORT.
import crc
import exec
import io
import net
import random
import settings
import tasks
import unix
import server/listener

const token = "ann-0123456789abcdef"
const other_token = "bo-0123456789abcdef"  // for what mustn't use up Ann's quotas
const fleet_size = 300
const large_size = 256 << 20
const huge_size = 64 << 30  // The file is sparse.
const small_size = 300_000

// These are the largest numbers that the lines can have.
const most = 1 << 56
const latest = 576_460_752_303

// `lines` are sent right after the OPEN.
data Order {
  delivery: Text,
  map: Text,
  deadline: Int,
  cap: Int,
  lines: Text = "",
  courier: Text = token,
}

// What one connection was sent, all of which matched `contents`.
data Received { bytes: Int, ending: Text }

fn download(port: net.Port, kind: Str, order: Order, contents: [u8]) -> Received {
  socket = net.connect("127.0.0.1", port)
  var connection = listener.wrap_outgoing(socket.id(), 60s), bytes = 0
  connection.send(
    "OPEN {order.courier} {kind} {order.delivery} {order.map} {order.deadline} {order.cap}\n"
  )
  connection.send(order.lines)
  loop {
    line = connection.read_line(256).utf8_lossy()
    match line.words().list() {
      ["RANGE", from, count, checksum] => {
        offset = from.to_int() else panic("no offset")
        range = connection.read_exact(count.to_int() else panic("no size"))
        if range != contents[offset..offset + range.size] { panic("wrong bytes") }
        if crc.crc32(0, range).hex(8) != checksum { panic("wrong checksum") }
        bytes += range.size
        connection.send("GOT {offset} {checksum}\n")
      }
      ["END" | "ERR" | "MISSED", ..] => return Received { bytes, ending: line }
      else => {}
    }
  }
}

fn write_map(name: Str, size: Size) -> List<u8> {
  var rng = random.new(1)
  contents = List.filled_by(size, _ => u8(rng.below(256)))
  io.save("maps/{name}", contents, durable: false)
  contents
}

fn check_large_map(port: net.Port) {
  contents = write_map("large.map", large_size)
  order = Order {
    delivery: "large",
    map: "large.map",
    deadline: (Clock.now() + 1h).seconds(),
    cap: 0,
  }

  received = download(port, "free", order, contents)
  if received != (Received { bytes: large_size, ending: "END on_time paid=0 kept=0 cap=0" }) {
    panic("the large map went wrong")
  }

  lines = "QUOTE {latest}\n".repeat(1_000) + "AMEND {most} {latest} {most}\n"
  amended = download(port, "free", Order { ..order, delivery: "amended", lines }, contents)
  if amended != (Received { bytes: large_size, ending: "END on_time paid=0 kept=0 cap={most}" }) {
    panic("the amended map went wrong")
  }
}

// The server takes minutes to read these maps for their checksums, or until their phones hang up.
fn check_no_wait_behind_huge_maps(port: net.Port) {
  io.open_to_write("maps/huge.map").resize(huge_size)
  deadline = (Clock.now() + 1h).seconds()
  sockets = List.filled_by(20, _ => net.connect("127.0.0.1", port))
  for i, socket in sockets {
    var connection = listener.wrap_outgoing(socket.id(), 60s)
    connection.send("OPEN {token} paid huge-{i} huge.map {deadline} 0\n")
    connection.flush()
  }

  contents = write_map("quick.map", small_size)
  began = Clock.monotonic()
  order = Order { delivery: "quick", map: "quick.map", deadline, cap: 0 }
  received = download(port, "free", order, contents)
  if received.bytes != small_size or Clock.monotonic() - began > 5s {
    panic("a phone had to wait for another's map")
  }

  io.remove("maps/huge.map")
}

// Every other phone has no free wireless, and so has to pay for all of its map, just in time.
fn check_fleet(port: net.Port) {
  contents = write_map("small.map", small_size)
  deadline = (Clock.now() + 20s).seconds()
  _ = tasks.map_index(fleet_size, i => {
    (kind, paid) = if i % 2 == 0 { ("free", 0) } else { ("paid", small_size) }
    order = Order { delivery: "phone-{i}", map: "small.map", deadline, cap: small_size }
    ending = "END on_time paid={paid} kept={paid} cap={small_size}"
    if download(port, kind, order, contents) != (Received { bytes: small_size, ending }) {
      panic("a phone's map went wrong")
    }
  })
}

// Which of the server's reads and writes meets the close is up to the system, so this tries many.
// The most quotes are more than a connection holds in memory.
fn check_hang_ups(port: net.Port) {
  deadline = (Clock.now() + 1h).seconds()
  for i in 0..60 {
    (kind, resets, quotes) = (["free", "paid"][i % 2], i % 4 < 2, [0, 300, 8_500][i % 3])
    request = "hang-up-{i} small.map {deadline} 100\n"
    socket = net.connect("127.0.0.1", port)
    var waiting = listener.wrap_outgoing(socket.id(), 10s)
    waiting.send("OPEN {other_token} {if kind == "free" { "paid" } else { "free" }} {request}")
    _ = waiting.read_line(256)

    hasty = net.connect("127.0.0.1", port)
    lines = "QUOTE 5\n".repeat(quotes) + "AMEND 1 {deadline} 7\nCANCEL\n"
    _ = Net.write(hasty, "OPEN {other_token} {kind} {request}{lines}")

    // Bytes that have yet to leave the phone would be lost with it.
    while Net.unacked_bytes(hasty) > 0 and tasks.sleep(1ms) is :woke {}
    if resets { net.reset(hasty) } else { Net.close(hasty) }

    loop {
      line = waiting.read_line(256).utf8_lossy()
      match line.words().list() {
        ["RANGE", _, count, _] => _ = waiting.read_exact(count.to_int() else panic("no size"))
        ["END", "cancelled", "paid=0", "kept=0", "cap=7"] => break
        ["END" | "ERR", ..] => panic("a phone's last lines were lost")
        else => {}
      }
    }
  }
}

// Uses one name for 1,000 deliveries, which fills the courier's quota. Each has to be sent `bytes`,
// and to end as `ending`.
fn check_quota(port: net.Port, kind: Str, first: Order, contents: [u8], ending: Str, bytes: Int) {
  for i in 0..1_000 {
    order = Order { ..first, cap: first.cap - i }
    account = "END {ending} paid=0 kept=0 cap={order.cap}"
    if download(port, kind, order, contents) != (Received { bytes, ending: account }) {
      panic("a name couldn't be used again after END {ending}")
    }
  }

  if download(port, kind, Order { ..first, cap: 0 }, contents).ending != "ERR full" {
    panic("deliveries that got END {ending} aren't held to the quota")
  }

  account = "END {ending} paid=0 kept=0 cap={first.cap}"
  if download(port, "free", Order { ..first, lines: "" }, contents)
      != (Received { bytes: 0, ending: account }) {
    panic("a delivery started again after END {ending}")
  }
}

fn largest_order(name: Str) -> Order {
  Order { delivery: name, map: name, deadline: latest, cap: most }
}

fn check_reused_name(port: net.Port) {
  first = Order { ..largest_order("r".repeat(128)), courier: other_token }
  check_quota(port, "free", first, write_map(first.map, 100), "on_time", bytes: 100)
}

// This comes last, since it fills Ann's quota of cancelled deliveries.
fn check_cancels(port: net.Port) {
  first = Order { ..largest_order("n".repeat(128)), lines: "CANCEL\n" }
  check_quota(port, "paid", first, write_map(first.map, small_size), "cancelled", bytes: 0)
}

fn main() {
  program = Env.get("PROGRAM") else panic("PROGRAM isn't set")
  port = settings.port("PORT") else panic("PORT isn't set")
  io.make_folders("maps")

  command = exec.any_program(program, [
    "--listen",
    "127.0.0.1:{port}",
    "--maps",
    "maps",
    "--data",
    "data",
    "--courier-connections",
    "1000",
  ])
  couriers = exec.EnvVar {
    name: "COURIERS",
    value: "ann:ann-0123456789abcdef,bo:bo-0123456789abcdef",
  }

  :started(server) = exec.start(command, exec.Start {
    output: :pipe,
    error: :inherit,
    settings: [couriers],
  }) else panic("the server didn't start")

  if Exec.stream(server, :output)?.next() is none { panic("the server didn't start") }

  check_large_map(port)
  check_no_wait_behind_huge_maps(port)
  check_fleet(port)
  check_hang_ups(port)
  check_reused_name(port)
  check_cancels(port)

  // On Windows, :term is a kill.
  stopped = exec.stop(server, :term, 10s)
  if stopped is not :exited(0) and Process.system() is not :windows {
    panic("the server didn't stop cleanly")
  }
}
