const terms = Terms { zone: "UTC", rounding: Rounding { direction: :up, minutes: 15 } }

// The first is through day 11. The second is through day 13, and has adjustments for days 9 and 10.
pub fn two_statements() -> Ledger {
  var ledger = Ledger()
  ledger.add(
    Statement {
      client: "Acme",
      terms,
      last: 11,
      items: [Item { day: 10, jobs: "API (20m)", worked: 1200, billed: 1800 }],
      adjustments: [],
    },
    DayRun(10, [864_000, 950_400, 1_036_800]),
  )

  ledger.add(
    Statement {
      client: "Acme",
      terms,
      last: 13,
      items: [Item { day: 12, jobs: "API (1m)", worked: 60, billed: 900 }],
      adjustments: [
        Adjustment { day: 9, zone: "UTC", billed: 2700 },
        Adjustment { day: 10, zone: "UTC", billed: -900 },
      ],
    },
    DayRun(9, [777_600, 864_000, 950_400, 1_036_800, 1_123_200, 1_209_600]),
  )

  ledger
}

test "the first statement covers all earlier days, and the next each day after it" {
  ledger = two_statements()
  expect [-1, 11, 12, 13, 14].map(day => ledger.covering(day)) == [0, 0, 1, 1, none]
}

test "adjustments count toward what's billed, and not toward what's worked" {
  ledger = two_statements()
  expect (ledger.statements[1].worked(), ledger.statements[1].billed()) == (60, 2700)
  expect ledger.billed_by_day().map((day, billed) => (day, billed)).sorted()
    == [(9, 2700), (10, 900), (12, 900)]
}

test "withdrawing takes back the latest statement's days and adjustments" {
  var ledger = two_statements()
  ledger.withdraw()
  expect ledger.statements == two_statements().statements[..1] and ledger.end() == 1_036_800
  expect ledger.billed_by_day().map((day, billed) => (day, billed)) == [(10, 1800)]
  ledger.withdraw()
  expect ledger == Ledger()
}

test "a saved ledger that breaks a rule isn't read" {
  text = json.encode(two_statements())
  expect json.try_decode<Ledger>(text) == two_statements()
  (good, bad) = each(
    ("950400,1036800", "1036800,950400"),
    (",1209600", ""),
    (`"last":11`, `"last":13`),
    (`"day":12`, `"day":14`),
    (`"day":9`, `"day":8`),
    (`"worked":60`, `"worked":-60`),
  )
  expect text.contains(good) and json.try_decode<Ledger>(text.replace(good, bad)) is none
}
