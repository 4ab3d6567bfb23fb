// When paid ranges are sent, and what they cost.
import tasks
import server/scenarios { wait }
import ../main { ann, Few, map_of, with_server }
import ../phone { Account, Phone }

with scenarios

test "nothing is paid while free delivery is on course, however much faster paid would be" {
  with_server(400_000, () => {
    // Paid delivery alone would have to begin at once.
    var phone = Phone(ann, 22s, 400_000)
    var paid = phone.open("paid", "paid"), free = phone.open("free", "free")
    phone.download(edit free, 60_000, 1m)
    expect phone.map() == map_of(400_000)
    expect paid.listen(1s).last() == "END on_time paid=0 kept=0 cap=400000"
  })
}

test "with no free connection, paying begins at the latest safe moment and ends in time" {
  with_server(320_000, () => {
    // The map takes 10 seconds at half the assumed speed, and the margin is 10 more.
    var phone = Phone(ann, 2m, 500_000), paid = phone.open("paid", "paid")
    first = paid.expect_range(2m)
    expect Clock.now().seconds() == phone.deadline - 20

    phone.confirm(edit paid, first)
    phone.download(edit paid, 64_000, 1m)
    expect phone.map() == map_of(320_000)
    expect paid.heard.last() == "END on_time paid=320000 kept=320000 cap=500000"
  })
}

test "paid takes over when the free signal is lost, including the range that was stuck there" {
  with_server(600_000, () => {
    var phone = Phone(ann, 50s, 600_000)
    var free = phone.open("free", "free"), paid = phone.open("paid", "paid")
    phone.download(edit free, 50_000, 4s)
    rest = 600_000 - phone.map().size
    expect free.next_range(1s) is not none

    phone.download(edit paid, 50_000, 1m)
    expect phone.map() == map_of(600_000)
    expect paid.heard.last() == "END on_time paid={rest} kept={rest} cap=600000"
  })
}

test "paying stops when the free signal comes back, and free takes over the range that was stuck" {
  with_server(900_000, () => {
    var phone = Phone(ann, 40s, 900_000), paid = phone.open("paid", "paid")
    phone.confirm(edit paid, paid.expect_range(10s))
    expect paid.next_range(10s) is not none

    var free = phone.open("free", "free")
    phone.download(edit free, 500_000, 1m)
    expect phone.map() == map_of(900_000)
    expect paid.listen(1s).last() == "END on_time paid={paid.range_bytes} kept=8192 cap=900000"
  })
}

test "retries count against the cap, whether a range was damaged or its connection dropped" {
  with_server(100_000, () => {
    var phone = Phone(ann, 10s, 20_000), first = phone.open("paid", "first")
    damaged = first.expect_range(5s)
    first.say("GOT {damaged.offset} 0badc0de\n")
    expect first.next_range(1s) == damaged
    first.hang_up()

    var second = phone.open("paid", "second")
    phone.download(edit second, 64_000, 3s)
    expect first.range_bytes + second.range_bytes == 20_000

    var free = phone.open("free", "free")
    phone.download(edit free, 1_000_000, 1m)
    expect phone.map() == map_of(100_000)
    expect free.heard.last() == "END on_time paid=20000 kept=3616 cap=20000"
  })
}

test "a courier who closes the paid connection right after a receipt isn't charged for more" {
  with_server(100_000, () => {
    var phone = Phone(ann, 10s, 100_000), paid = phone.open("paid", "paid")
    phone.confirm(edit paid, paid.expect_range(5s))
    paid.hang_up()
    wait(1s)

    var free = phone.open("free", "free")
    phone.download(edit free, 1_000_000, 1m)
    expect free.heard.last() == "END on_time paid=8192 kept=8192 cap=100000"
  })
}

// What a phone does with a paid range. It may hang up straight after any of them.
type Answer = confirm | report_damage | ignore

test "wherever a phone hangs up, it's charged for just the ranges that were sent to it" (
  visits: [(Few, Answer); 3],
) {
  with_server(600_000, () => {
    // It's time to pay throughout, so each connection is due a range as soon as it's ready for one.
    var phone = Phone(ann, 10s, 600_000), sent = 0
    _ = phone.open("free", "first")
    wait(1500ms)
    for i, (ranges, answer) in visits {
      var paid = phone.open("paid", "paid-{i}")
      for number in 1..=ranges {
        piece = paid.expect_range(1s)
        match if number < ranges { Answer.confirm } else { answer } {
          :confirm => phone.confirm(edit paid, piece)
          :report_damage => paid.say("GOT {piece.offset} 0badc0de\n")
          :ignore => {}
        }
      }

      paid.hang_up()
      sent += paid.range_bytes
      wait(100ms)
    }

    var free = phone.open("free", "free")
    phone.download(edit free, 1_000_000, 1m)
    expect free.account().paid == sent
  })
}

test "paid connections that open at once share one cap" {
  with_server(100_000, () => {
    phone = Phone(ann, 10s, 10_000)
    _ = phone.open("free", "free")
    wait(2s)
    received = simulate(only: [], () => tasks.map_index(3, i => {
      var radio = copy phone, paid = radio.open("paid", "paid-{i}")
      radio.download(edit paid, 64_000, 2s)
      paid.range_bytes
    }))

    expect received.sum() == 10_000
  })
}

// ## A signal that's lost in the last seconds

// Ann has both connections open, and her free one stops at `lost_at`. This returns her account. A
// scene adds a tenth of a second to each range.
fn ride_until_signal_is_lost(phone: Phone, lost_at: Moment, closes: Bool) -> Account {
  (account, _) = tasks.all(
    () => {
      var radio = copy phone, paid = radio.open("paid", "paid")
      radio.download(edit paid, 300_000, Moment.from_seconds(phone.deadline) - Clock.now())
      paid.account()
    },
    () => {
      var radio = copy phone, free = radio.open("free", "free")
      while free.next_range(1m) is some(piece) {
        arrives = Clock.now() + 1s * piece.bytes.size / 10_000
        _ = tasks.sleep(min(arrives, lost_at) - Clock.now())
        if arrives > lost_at { break }
        radio.confirm(edit free, piece)
      }

      if closes { free.hang_up() }
    },
  )

  account
}

test "a signal that's lost 8 seconds before the deadline doesn't make the map late" {
  closes = each(false, true)
  with_server(600_000, () => {
    phone = Phone(ann, 40s, 1_200_000)
    due = Moment.from_seconds(phone.deadline)
    account = ride_until_signal_is_lost(phone, due - 8s, closes)
    expect account.ending == "on_time" and Clock.now() <= due - 2s
  })
}

test "a map is on time whenever its signal is lost, if that leaves five seconds and the money" {
  (half_seconds, closes) = (each(10..=30), each(false, true))
  with_server(600_000, () => {
    phone = Phone(ann, 40s, 1_200_000)
    lost_at = Moment.from_seconds(phone.deadline) - 500ms * half_seconds
    expect ride_until_signal_is_lost(phone, lost_at, closes).ending == "on_time"
  })
}

test "a signal that lasts is counted on to the end" {
  with_server(600_000, () => {
    account = ride_until_signal_is_lost(Phone(ann, 40s, 1_200_000), Clock.now() + 1h, false)
    expect account.ending == "on_time" and account.paid < 300_000
  })
}
