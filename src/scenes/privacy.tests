// One courier can't see or touch another's deliveries.
import tasks
import server/scenarios { checkpoint, count_writes_containing, set_disk_fault, wait }
import ../main { ann, ask, bo, map_of, seconds_from_now, with_server }
import ../phone { Line, Phone }

with scenarios

// What Ann has done with a delivery that has the same name as Bo's.
type Secret = nothing | other_terms | paying | finished

test "Bo hears the same whatever Ann has done, and can't spend her cap or take her connection" {
  secret = each(Secret.all)
  with_server(20_000, () => {
    began = Clock.now()
    var his = Phone(bo, 30s, 20_000)
    var hers = Phone { ..his, token: ann, cap: if secret is :other_terms { 5 } else { 20_000 } }
    var her_line = Line { name: "unused", is_closed: true }
    if secret is not :nothing {
      her_line = hers.open(if secret is :finished { "free" } else { "paid" }, "ann")
    }

    if secret is :finished { hers.download(edit her_line, 1_000_000, 1s) }
    wait(began + 20s - Clock.now())

    // These refusals would be others, or none, if Bo's name led to Ann's delivery.
    expect ask("a", "OPEN {bo} free monday town.map {his.deadline} 20000") == "ERR missing"
    expect ask("b", "OPEN {bo} free monday city.map {his.deadline - 60} 20000") == "ERR past"
    expect ask("c", "OPEN ann free monday city.map {his.deadline} 20000") == "ERR token"

    var paid = his.open("paid", "bo")
    his.download(edit paid, 64_000, 5s)
    expect his.map() == map_of(20_000) and paid.range_bytes == 20_000
    expect paid.heard == [
      "OK 20000",
      "PLAN paid {his.deadline - 11}",
      "END on_time paid=20000 kept=20000 cap=20000",
    ]

    hers.download(edit her_line, 64_000, 5s)
    expect her_line.heard.last() == match secret {
      :nothing => none
      :other_terms => some("WARN 19995")
      :paying => some("END on_time paid=20000 kept=20000 cap=20000")
      :finished => some("END on_time paid=0 kept=0 cap=20000")
    }
  })
}

test "couriers who pay at once for deliveries of the same name each spend their own cap" {
  with_server(100_000, () => {
    phones = [Phone(ann, 10s, 10_000), Phone(bo, 10s, 20_000)]
    received = simulate(only: [], () => tasks.map_index(2, i => {
      var radio = copy phones[i], paid = radio.open("paid", "paid-{i}")
      radio.download(edit paid, 64_000, 4s)
      paid.range_bytes
    }))

    expect received == [10_000, 20_000]
  })
}

test "a token, right or wrong, is never logged or saved" {
  with_server(100, () => {
    since = checkpoint()
    deadline = seconds_from_now(1h)
    expect ask("a", "OPEN {ann} free monday city.map {deadline} 0") == "OK 100"
    expect ask("b", "OPEN {ann}0 free monday city.map {deadline} 0") == "ERR token"
    expect ask("c", "OPEN {ann} free") == "ERR bad"
    set_disk_fault(:full)
    expect ask("d", "OPEN {ann} free tuesday city.map {deadline} 0") == "ERR down"

    expect since.was_logged("can't save") and not since.was_logged(ann)
    expect count_writes_containing("monday") > 0 and count_writes_containing(ann) == 0
  })
}
