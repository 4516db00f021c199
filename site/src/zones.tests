import time { Date }

test "each well-known zone can be found, and their clocks are in order all year" {
  expect west_to_east.all(name => names.has(name))
  moment = Date { year: 2026, month: each(1..13), day: 15 }.start_of_day()
  offsets = west_to_east.map(
    name => (tzdata.load(name) else panic("that's a zone")).offset_at(moment).seconds
  )
  expect offsets == offsets.sorted()
}
