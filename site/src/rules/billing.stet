// Cuts entries at midnights, and rounds a day's total once. `Book.bill` bills a run of days with
// these, for every sheet and statement.
import ./day_run { DayRun }
import ./rounding { Rounding }
import ./span { Second }
import ./timeline { Entry, JobId }

// `parts` are the entries, cut at the day's two midnights. The totals are in seconds.
pub data BilledDay { parts: List<Entry>, worked: Int, billed: Int }

pub fn total(entries: [Entry]) -> Int {
  claim result == length_of(entries)

  entries.sum(entry => entry.span.length())
}

pub spec fn length_of(entries: [Entry]) -> Int {
  entries.sum(entry => entry.span.end - entry.span.start)
}

// How many of the entry's seconds lie between two times.
spec fn overlap(entry: Entry, start: Int, end: Int) -> Int {
  max(0, min(entry.span.end, end) - max(entry.span.start, start))
}

pub spec fn worked_between(entries: [Entry], start: Int, end: Int) -> Int {
  entries.sum(entry => overlap(entry, start, end))
}

// How much of the entries' time is the job's.
pub spec fn time_on(entries: [Entry], job: Int) -> Int {
  entries.sum(it => if it.work is :job(id) and id == job { it.span.end - it.span.start } else { 0 })
}

pub spec fn time_on_between(entries: [Entry], job: Int, start: Int, end: Int) -> Int {
  entries.sum(it => if it.work is :job(id) and id == job { overlap(it, start, end) } else { 0 })
}

// The parts of the entries that lie between two times.
pub fn parts_between(entries: [Entry], start: Second, end: Second) -> List<Entry> {
  claim length_of(result) == worked_between(entries, start, end)
  claim every job: JobId {
    time_on(result, job) == time_on_between(entries, job, start, end)
  }

  var parts = List<Entry>()
  for entry in entries {
    if entry.part(start, end) is some(part) { parts.push(part) }
  }

  parts
}

// The entries that have seconds between two times. They're found by halving, since a bill may have
// hundreds of days and thousands of entries.
pub fn near(entries: [Entry], start: Second, end: Second) -> [Entry] {
  proved require timeline.are_in_order(entries)
  claim worked_between(result, start, end) == worked_between(entries, start, end)
  claim every job: JobId {
    time_on_between(result, job, start, end) == time_on_between(entries, job, start, end)
  }

  claim every entry in result { entries.has(entry) }

  later = entries[entries.partition_point(entry => entry.span.end <= start)..]
  later[..later.partition_point(entry => entry.span.start < end)]
}

pub fn bill_day(entries: [Entry], start: Second, end: Second, rounding: Rounding) -> BilledDay {
  claim result.worked == worked_between(entries, start, end)
  claim result.worked == length_of(result.parts) and result.billed == rounding.apply(result.worked)
  claim every job: JobId {
    time_on(result.parts, job) == time_on_between(entries, job, start, end)
  }

  claim every part in result.parts {
    any entry in entries { entry.work == part.work }
  }

  parts = parts_between(entries, start, end)
  worked = total(parts)
  BilledDay { parts, worked, billed: rounding.apply(worked) }
}

// How many of the entry's seconds fall on each of the days.
pub fn split(entry: Entry, run: DayRun) -> List<Int> {
  claim result.size == run.count()
  claim every i, seconds in result {
    seconds == worked_between([entry], run.midnights[i], run.midnights[i + 1])
  }

  claim result.sum() == worked_between([entry], run.start(), run.end())

  var seconds = List<Int>()
  for i in 0..run.count() {
    seconds.push(total(parts_between([entry], run.midnights[i], run.midnights[i + 1])))
  }

  seconds
}

// Where no entries overlap, adding up their lengths counts each of their seconds once.
pub proof fn lengths_count_seconds(
  entries: [Entry],
  start: Int,
  end: Int,
  is_worked: fn(Int) -> Bool,
) {
  require timeline.are_in_order(entries)
  require every second in start..end {
    is_worked(second) == any entry in entries { entry.span.has(second) }
  }

  claim worked_between(entries, start, end) == range_list(start, end).count(is_worked)
}
