test "an OPEN line is read into its parts" {
  terms = Terms { map: "city.map", deadline: Moment.from_seconds(1_800_000_000), cap: 500 }
  expect parse_open("OPEN secret paid monday city.map 1800000000 500")
    == Open { token: "secret", kind: :paid, delivery: "monday", terms }
}

test "a malformed OPEN line isn't read" {
  line = each(
    "",
    "OPEN secret paid monday city.map 1800000000",
    "OPEN secret paid monday city.map 1800000000 500 more",
    "OPEN secret cheap monday city.map 1800000000 500",
    "OPEN secret paid monday city.map 1800000000 -1",
    "OPEN secret paid monday city.map 1800000000 99999999999999999999",
    "OPEN secret paid monday city.map 9000000000000000000 500",
    "OPEN secret paid monday ../data/state 1800000000 500",
    "OPEN secret paid monday .hidden 1800000000 500",
    "OPEN secret paid  city.map 1800000000 500",
  )
  expect parse_open(line) is none
}

expect parse_message("GOT 8192 00c0ffee") == :got(Receipt { offset: 8192, checksum: 0xc0ffee })
expect parse_message(each("GOT 1", "GOT -1 00", "GOT 1 100000000", "GOT 1 xyz", "got 1 00")) is none

test "an AMEND line is read into its parts, up to their limits" {
  (number, cap) = each((1, 0), (1 << 56, 1 << 56))
  expect parse_message("AMEND {number} 1800000000 {cap}")
    == :amend(Amendment { number, deadline: Moment.from_seconds(1_800_000_000), cap })
}

test "a malformed AMEND line isn't read" {
  line = each(
    "AMEND 1 1800000000",
    "AMEND 1 1800000000 500 more",
    "AMEND 0 1800000000 500",
    "AMEND -1 1800000000 500",
    "AMEND 72057594037927937 1800000000 500",
    "AMEND 1 9000000000000000000 500",
    "AMEND 1 1800000000 -1",
    "AMEND 1 1800000000 72057594037927937",
    "AMEND 1  1800000000 500",
  )
  expect parse_message(line) is none
}

expect has_amendment(each("AMEND 1 5 0\n", "GOT 0 00\nAMEND 1 5 0\r\nGOT", "AMEND\n"))
expect not has_amendment(each("", "\n", "AMEND 1 5 0", "GOT 0 00\nAMEND 1 5 0", "GOT AMEND\n"))

expect parse_message("QUOTE 5") == :quote(Moment.from_seconds(5))
expect parse_message(each("QUOTE", "QUOTE -1", "QUOTE 5 5", "QUOTE 9000000000000000000")) is none

expect parse_message("CANCEL") == :cancel
expect parse_message(each("CANCEL now", "CANCEL ", " CANCEL", "CANCELLED", "cancel")) is none

expect has_cancel(each("CANCEL\n", "GOT 0 00\nCANCEL\r\nGOT", "CANCEL now\n"))
expect not has_cancel(each("", "\n", "CANCEL", "GOT 0 00\nCANCEL", "GOT CANCEL\n", "CANCELLED\n"))
