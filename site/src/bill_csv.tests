import ./rules/book { Client }
import ./rules/rounding { Rounding }
import ./timesheet { Line, Sheet }

type BilledMinutes = Int where 0 <= it <= 2 * 1440
type DaysWorked = Int where 0 <= it <= 31

// What the CSV has under "Billed hours" for each day, and then for the total.
fn hours_column(minutes: [Int]) -> List<Text> {
  rounding = Rounding { direction: :up, minutes: 1 }
  client = Client { name: "Alder", zone: "Europe/London", rounding, color: :teal }
  lines = List.filled_by(minutes.size, i => Line {
    date: Date.from_day_number(i),
    jobs: [],
    fragments: 1,
    worked: minutes[i] * 60,
    billed: minutes[i] * 60,
  })

  sheet = Sheet { id: 0, client, lines, by_job: [], billed_by_fragment: 0 }
  sheet.to_csv().lines()[1..].map(row => "{row.cut_last(',').1 else row}")
}

test "a CSV's hours always have four places, and its total is from the exact time" {
  expect hours_column([90, 0, 2, 600]) == ["1.5000", "0.0000", "0.0333", "10.0000", "11.5333"]
  expect hours_column(List.filled(31, 10))[30..] == ["0.1667", "5.1667"]
}

// The days repeat a pattern, since equal days are all rounded the same way. A unit is 0.0001.
test "a CSV's hours add up to within 0.001 of its total" (
  pattern: List<BilledMinutes>,
  days: DaysWorked,
) {
  if pattern.is_empty() { return }
  units = hours_column(List.filled_by(days, i => Int(pattern[i % pattern.size])))
    .map(text => Hours.read(text)?.units else panic("that's a number"))
  expect (units[..days].sum() - units[days]).abs() <= 10
}

test "a credit's hours cancel those of the same charge" (minutes: BilledMinutes) {
  expect in_hours(minutes * 60).units + in_hours(minutes * -60).units == 0
}
