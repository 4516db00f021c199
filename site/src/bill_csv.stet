// The CSV of a time sheet or a statement, and how closely its hours add up.
import csv
import fields
import time { Date }
import ./rules/span { Second }
import ./words

// One row of a CSV. An adjustment has no time worked.
pub data Row { date: Date, zone: Text, jobs: Text, worked: Int?, billed: Int }
pub Row is fields.Fields

pub fn write(client: Str, rows: [Row]) -> Text {
  var writer = csv.Writer.for_people(',')
  writer.write_row(["Client", "Date", "Time zone", "Jobs", "Worked", "Billed", "Billed hours"])
  for row in rows {
    writer.write_row([client, "{row.date}", row.zone, row.jobs] + figures(row.worked, row.billed))
  }

  (worked, billed) = (rows.sum(row => row.worked else 0), rows.sum(row => row.billed))
  writer.write_row([client, "Total", "", ""] + figures(worked, billed))

  // Without this mark, Excel misreads names that aren't ASCII.
  "\u{feff}{writer.take_text()}"
}

// A credit's h:mm:ss has a true minus sign, since a spreadsheet may take a hyphen before anything
// but a number for a formula.
fn figures(worked: Int?, billed: Int) -> List<Text> {
  [worked.map(words.stopwatch) else "", words.stopwatch(billed), "{in_hours(billed)}"]
}

// A client may add up a CSV's rows, and with two places a month of them could be 0.1 hours out.
type Hours = Decimal(4)

// A half goes up. No whole number of minutes has one, so a credit cancels the same charge exactly.
fn in_hours(seconds: Int) -> Hours { Hours.units((seconds * 10_000 + 1800).floor_div(3600)) }

// A month's rows add up to within 0.001 of its total. Billed time is always in whole minutes.
pub proof fn a_month_of_hours_adds_up(billed: [Second], total: Second) {
  require billed.size <= 31 and total == billed.sum()
  require every seconds in billed { seconds % 60 == 0 }
  claim -10 <= billed.sum(seconds => in_hours(seconds).units) - in_hours(total).units <= 10

  each_row_is_within_a_third_of_a_unit(billed)
}

// Time that's billed, or if it's negative, credited.
type Signed = Int where -253_402_300_799 <= it <= 253_402_300_799

// Each row of a statement, and its total, is within a third of 0.0001 of the exact hours.
pub proof fn a_statement_of_hours_adds_up(billed: [Signed], total: Signed) {
  require total == billed.sum()
  require every seconds in billed { seconds % 60 == 0 }

  spec excess = billed.sum(seconds => in_hours(seconds).units) - in_hours(total).units
  claim -(billed.size + 1) <= 3 * excess <= billed.size + 1

  each_row_is_within_a_third_of_a_unit(billed)
}

proof fn each_row_is_within_a_third_of_a_unit(billed: [Signed]) {
  require every seconds in billed { seconds % 60 == 0 }

  spec excess = billed.sum(seconds => in_hours(seconds).units) * 3600 - billed.sum() * 10_000
  claim -1200 * billed.size <= excess <= 1200 * billed.size

  if billed.size > 0 {
    each_row_is_within_a_third_of_a_unit(billed[..billed.size - 1])
  }
}
