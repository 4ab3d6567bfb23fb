// These tests run the real main on a simulated network, disk and clock.
import server/scenarios { power_loss, start, write_bytes }

with scenarios

const ann = "ann-0123456789abcdef"
const bo = "bo-0123456789abcdef"

fn map_of(size: Size) -> List<u8> { List.filled_by(size, i => u8(i % 251)) }

// Starts a server whose only map is city.map.
fn with_server(map_size: Size, scenario: fn()) {
  scenarios.run(
    main,
    settings: [
      "COURIERS=ann:{ann},bo:{bo}",
      "--listen",
      "127.0.0.1:8090",
      "--maps",
      "maps",
      "--data",
      "data",
    ],
    files: [("maps/city.map", map_of(map_size)), ("maps/drafts/new.map", map_of(1))],
    scenario,
  )
}

// Sends a line on the named connection, and returns the first line of the answer.
fn ask(connection: Str, line: Str) -> Text {
  write_bytes(connection, "{line}\n", 1s).bytes().cut('\n').0.utf8_lossy()
}

fn seconds_from_now(time: Duration) -> Int { (Clock.now() + time).seconds() }

// ## Opening

test "a delivery needs a courier's token, a map and a deadline that's still to come" {
  with_server(100, () => {
    deadline = seconds_from_now(1h)
    expect ask("a", "HELLO") == "ERR bad"
    expect ask("b", "x".repeat(2_000)) == "ERR bad"
    expect ask("c", "OPEN guess free monday city.map {deadline} 0") == "ERR token"
    expect ask("d", "OPEN {ann} free monday town.map {deadline} 0") == "ERR missing"
    expect ask("e", "OPEN {ann} free monday drafts {deadline} 0") == "ERR missing"
    expect ask("f", "OPEN {ann} free monday city.map {seconds_from_now(0s)} 0") == "ERR past"
    expect ask("g", "OPEN {ann} free monday city.map {deadline} 0") == "OK 100"
  })
}

test "a delivery keeps its terms through a power failure, and they bind only its own courier" {
  with_server(100, () => {
    deadline = seconds_from_now(1h)
    expect ask("a", "OPEN {ann} free monday city.map {deadline} 50") == "OK 100"

    power_loss()
    start([])
    expect ask("b", "OPEN {ann} paid monday city.map {deadline} 51") == "ERR terms"
    expect ask("c", "OPEN {ann} paid monday city.map {deadline + 1} 50") == "ERR terms"
    expect ask("d", "OPEN {ann} paid monday city.map {deadline} 50") == "OK 100"
    expect ask("e", "OPEN {bo} paid monday city.map {deadline} 51") == "OK 100"
  })
}
