test "a retry is charged again, and the last paid range is cut to fit the cap" {
  var ledger = Ledger(100, 50)
  expect ledger.assign(:paid, 30) == Range { offset: 70, size: 30 }
  ledger.abandon(:paid)
  expect ledger.assign(:paid, 30) == Range { offset: 80, size: 20 }
  ledger.confirm(:paid)
  expect ledger.assign(:paid, 30) is none
  expect (ledger.paid, ledger.kept(), ledger.missing()) == (50, 20, 80)
}

test "a range that's stuck on one connection moves to the other" {
  (stuck, other) = each((Kind.free, Kind.paid), (Kind.paid, Kind.free))
  var ledger = Ledger(10, 10)
  expect ledger.assign(stuck, 10) == ledger.assign(other, 10)
  ledger.confirm(other)
  expect ledger.missing() == 0
}

type Few = Int where 0 <= it <= 20
type Step = assign(Kind, Few) | confirm(Kind) | abandon(Kind)

test "a Ledger agrees with a phone that ticks off each byte" (size: Few, cap: Few, steps: [Step]) {
  var ledger = Ledger(size, cap), has_byte = List.filled(size, false), billed = 0, kept = 0
  var on_the_way = Map<Kind, Range>()
  for step in steps {
    match step {
      :assign(kind, wanted) => {
        on_the_way.swap_remove(kind)
        range = ledger.assign(kind, wanted) else continue
        expect not has_byte[range.offset..range.offset + range.size].has(true)
        on_the_way[kind] = range
        if kind is :paid { billed += range.size }
      }
      :confirm(kind) => {
        ledger.confirm(kind)
        range = on_the_way.swap_remove(kind) else continue
        for offset in range.offset..range.offset + range.size {
          if kind is :paid and not has_byte[offset] { kept += 1 }
          has_byte[offset] = true
        }
      }
      :abandon(kind) => {
        ledger.abandon(kind)
        on_the_way.swap_remove(kind)
      }
    }

    expect ledger.missing() == has_byte.count(has => not has)
    expect ledger.paid == billed and billed <= cap and ledger.kept() == kept
  }
}
