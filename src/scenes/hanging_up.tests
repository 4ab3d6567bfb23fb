// Lines that count though their connection ends before the answer.
import tasks
import server/scenarios { remove_file, send_sigterm, start, wait }
import ../main { ann, bo, Digit, fast_paid, Few, with_server, with_two_maps }
import ../phone { Line, Phone, without_plans_or_warnings }

with scenarios

test "a cancel or an amendment counts though the phone hangs up without reading" {
  cancels = each(true, false)
  with_two_maps(() => {
    phone = Phone(ann, 14s, 100_000)
    var paid = phone.open("paid", "paid")
    expect paid.first_answer() == "OK 100000"
    line = if cancels { "CANCEL" } else { "AMEND 1 {phone.deadline} 0" }
    var free = phone.open("free", "free", lines: "{line}\n")
    free.hang_up()

    heard = without_plans_or_warnings(paid.listen(15s))
    if cancels {
      expect heard == ["OK 100000", "END cancelled paid=0 kept=0 cap=100000"]
    } else {
      expect heard == ["OK 100000", "TERMS 1 {phone.deadline} 0", "MISSED paid=0 kept=0 cap=0"]
    }
  })
}

// What the server is doing on a connection when the phone's last lines come.
type Activity = opening_free | opening_paid | waiting | owed_a_receipt | stuck_in_a_range

type Word =
  | amend(number: Few, cap: Digit)
  | cancel
  | receipt  // It's wrong unless one is owed.
  | many_quotes
  | nonsense
  | half_a_cancel

// Says these words, and returns the terms and the ending that the next connection is told of.
fn after_last_words(take phone: Phone, doing: Activity, words: [Word], stays: Bool) -> List<Text> {
  var line = Line { name: "last-{stays}" }, receipt = "GOT 1 0\n"
  if doing is :waiting | :owed_a_receipt | :stuck_in_a_range {
    line = phone.open(if doing is :waiting { "paid" } else { "free" }, line.name)
    if doing is :stuck_in_a_range {
      phone.stall_in_large_range(edit line)
      wait(100ms)
    } else if line.next_range(200ms) is some(piece) {
      receipt = piece.receipt()
    }
  }

  lines = words
    .map(word => match word {
      :amend(number, cap) => "AMEND {number + 1} {phone.deadline} {cap}\n"
      :cancel => "CANCEL\n"
      :receipt => receipt
      :many_quotes => "QUOTE 5\n".repeat(300)
      :nonsense => "THANKS\n"
      :half_a_cancel => "CANCEL"
    })
    .join("")
  match doing {
    :opening_free => line = phone.open("free", line.name, lines: lines)
    :opening_paid => line = phone.open("paid", line.name, lines: lines)
    else => line.say(lines)
  }

  while stays and line.next_range(1s) is not none {}
  line.hang_up()
  wait(1s)

  var next = phone.open("paid", "next-{stays}")
  without_plans_or_warnings(next.listen(200ms))
}

test "whatever a phone says last, and whenever, it counts the same if she stays or hangs up" (
  words: [Word; 4],
) {
  doing = each(Activity.all)
  with_server(if doing is :stuck_in_a_range { 600_000 } else { 5_000 }, () => {
    hers = Phone(ann, 1h, 100)
    his = Phone { ..hers, token: bo }
    for i, phone in [hers, his] {
      var first = phone.open("paid", "first-{i}")
      expect first.first_answer().starts_with("OK ")
    }

    expect after_last_words(hers, doing, words, false) == after_last_words(his, doing, words, true)
  })
}

test "a line counts if it has up to 1,024 bytes before its ending, whether or not she stays" {
  (size, ending, stays) = (each(1_024, 1_025), each("\n", "\r\n"), each(false, true))
  with_server(100_000, flags: fast_paid, () => {
    phone = Phone(ann, 1h, 0)
    expect phone.open("paid", "paid").first_answer() == "OK 100000"

    head = "AMEND 1 {phone.deadline} "
    var free = phone.open("free", "free", lines: "{head}{7.zero_pad(size - head.size)}{ending}")
    while stays and free.next_range(1s) is not none {}
    expect free.heard.has("ERR bad") == (stays and size > 1_024)
    free.hang_up()
    wait(1s)

    var next = phone.open("paid", "next")
    heard = without_plans_or_warnings(next.listen(200ms))
    if size > 1_024 {
      expect heard == ["OK 100000"]
    } else {
      expect heard == ["OK 100000", "TERMS 1 {phone.deadline} 7"]
    }
  })
}

type Trouble = unread_range | missing_map | shutdown

test "an amendment that has arrived counts when it's the server that closes the connection" {
  trouble = each(Trouble.all)
  with_server(600_000, () => {
    var phone = Phone(ann, 1h, 100), free = phone.open("free", "free")
    amendment = "AMEND 1 {phone.deadline} 0\n"
    match trouble {
      :unread_range => {
        phone.stall_in_large_range(edit free)
        wait(100ms)
        free.say(amendment)
        wait(62s)
      }
      :missing_map => {
        expect free.first_answer() == "OK 600000"
        remove_file("maps/city.map")
        var second = phone.open("free", "second", lines: amendment)
        expect second.listen(1s) == ["OK 600000", "ERR missing"]
      }
      :shutdown => {
        piece = free.expect_range(1s)
        _ = tasks.all(
          () => {
            wait(1s)
            free.say(piece.receipt() + amendment)
          },
          () => send_sigterm(),
        )
        start([])
      }
    }

    var next = phone.open("paid", "next")
    expect next.listen(200ms).has("TERMS 1 {phone.deadline} 0")
  })
}
