test "an OPEN line is read into its parts" {
  terms = Terms { map: "city.map", deadline: Moment.from_seconds(1_800_000_000), cap: 500 }
  expect parse_open("OPEN secret paid monday city.map 1800000000 500")
    == Open { token: "secret", kind: :paid, delivery: "monday", terms }
}

test "a malformed OPEN line isn't read" {
  line = each(
    "",
    "OPEN secret paid monday city.map 1800000000",
    "OPEN secret paid monday city.map 1800000000 500 more",
    "OPEN secret cheap monday city.map 1800000000 500",
    "OPEN secret paid monday city.map 1800000000 -1",
    "OPEN secret paid monday city.map 1800000000 99999999999999999999",
    "OPEN secret paid monday city.map 9000000000000000000 500",
    "OPEN secret paid monday ../data/state 1800000000 500",
    "OPEN secret paid monday .hidden 1800000000 500",
    "OPEN secret paid  city.map 1800000000 500",
  )
  expect parse_open(line) is none
}

expect parse_receipt("GOT 8192 00c0ffee") == Receipt { offset: 8192, checksum: 0xc0ffee }
expect parse_receipt(each("GOT 1", "GOT -1 00", "GOT 1 100000000", "GOT 1 xyz", "got 1 00")) is none
