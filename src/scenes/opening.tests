// What an OPEN needs, and the terms that it sets.
import server/scenarios { power_loss, start }
import ../main { ann, ask, bo, seconds_from_now, with_server }

with scenarios

test "a delivery needs a courier's token, a map and a deadline that's still to come" {
  with_server(100, () => {
    deadline = seconds_from_now(1h)
    expect ask("a", "HELLO") == "ERR bad"
    expect ask("b", "x".repeat(2_000)) == "ERR bad"
    expect ask("c", "OPEN guess free monday city.map {deadline} 0") == "ERR token"
    expect ask("d", "OPEN {ann} free monday town.map {deadline} 0") == "ERR missing"
    expect ask("e", "OPEN {ann} free monday drafts {deadline} 0") == "ERR missing"
    expect ask("f", "OPEN {ann} free monday city.map {seconds_from_now(0s)} 0") == "ERR past"
    expect ask("g", "OPEN {ann} free monday city.map {deadline} 0") == "OK 100"
  })
}

test "a delivery keeps its terms through a power failure, and they bind only its own courier" {
  with_server(100, () => {
    deadline = seconds_from_now(1h)
    expect ask("a", "OPEN {ann} free monday city.map {deadline} 50") == "OK 100"

    power_loss()
    start([])
    expect ask("b", "OPEN {ann} paid monday city.map {deadline} 51") == "ERR terms"
    expect ask("c", "OPEN {ann} paid monday city.map {deadline + 1} 50") == "ERR terms"
    expect ask("d", "OPEN {ann} paid monday city.map {deadline} 50") == "OK 100"
    expect ask("e", "OPEN {bo} paid monday city.map {deadline} 51") == "OK 100"
  })
}
