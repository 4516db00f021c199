// The times that the entry form shows are the times that it records, to the second.
import random
import test_tabs { BrowserTab }
import tzdata
import zone { LocalTime, Zone }
import ../calendar
import ../helpers {
  after_taps, clock_at, instant, log_of, lviv_time, lviv_zone, open_entry, open_with, portal,
  saved_in, texts,
}
import ../redwood { booking, redwood_and_alder }
import ../rules/book
import ../rules/saved { Saved }
import ../rules/span { Second }
import ../rules/tracker { Tap }

with test_tabs, Clock = clock_at(lviv_time("2027-01-08T12:00"))

const three_taps: List<(Second, Tap)> = [
  (instant("2027-01-08T11:00:10+02:00"), portal),
  (instant("2027-01-08T11:20:27+02:00"), booking),
  (instant("2027-01-08T11:40:45+02:00"), :finish),
]

fn open_after(taps: [(Second, Tap)], zone: Str = lviv_zone) -> BrowserTab {
  open_with(after_taps(taps, book: redwood_and_alder()), zone: zone)
}

fn shown_times(tab: BrowserTab) -> List<Text> { [tab.value("Began"), tab.value("Ended")] }

// A field's parts, in the order that American English has them.
type Part = month | day | year | hour | minute | second

fn press_in_part(tab: BrowserTab, field: Str, part: Part, keys: [Str]) {
  tab.focus("Spent on")
  tab.focus(field)
  for _ in 0..Int(part) { tab.press("right") }
  for key in keys { tab.press(key) }
}

test "a finished entry's form shows its seconds" {
  tab = open_after(three_taps)
  open_entry(tab, "Booking")
  expect shown_times(tab) == ["2027-01-08T11:20:27", "2027-01-08T11:40:45"]
  tab.click("Cancel")
  open_entry(tab, "Portal")
  expect shown_times(tab) == ["2027-01-08T11:00:10", "2027-01-08T11:20:27"]
}

test "the running entry's form shows its seconds" {
  tab = open_after(three_taps[..2])
  open_entry(tab, "Booking")
  expect tab.value("Began") == "2027-01-08T11:20:27"
}

test "a wrong tap that's covered up to its shown end is billed nothing" {
  tab = open_after(three_taps)
  open_entry(tab, "Booking")
  end = tab.value("Ended")
  tab.click("Cancel")
  open_entry(tab, "Portal")
  tab.type("Ended", end)
  expect texts(tab, ".effect") == ["Booking · Alder −20m 18s", "Portal · Redwood +20m 18s"]
  tab.click("Save")
  tab.click("Time sheets")
  expect texts(tab, ".sheet h3") == ["Redwood"]
  expect texts(tab, ".days td")
    == ["Fri, Jan 8", "Portal (40m 35s)", "1", "40m 35s", "45m", "+4m 25s"]
}

test "stepping the minute leaves the seconds alone" {
  tab = open_after(three_taps)
  open_entry(tab, "Booking")
  press_in_part(tab, "Ended", :minute, ["up"])
  expect tab.value("Ended") == "2027-01-08T11:41:45"
  expect texts(tab, ".effect") == ["Booking · Alder +1m"]
  tab.press("down")
  expect tab.value("Ended") == "2027-01-08T11:40:45"
  expect texts(tab, ".preview") == ["No job's total changes."]
}

test "seconds that are typed stay, and are saved" {
  tab = open_after(three_taps)
  open_entry(tab, "Booking")
  press_in_part(tab, "Ended", :second, ["3", "0"])
  tab.focus("Began")
  expect tab.value("Ended") == "2027-01-08T11:40:30"
  expect texts(tab, ".effect") == ["Booking · Alder −15s"]
  tab.click("Save")
  expect log_of(tab) == ["Booking 20m 03s", "Portal 20m 17s"]
  open_entry(tab, "Booking")
  expect tab.value("Ended") == "2027-01-08T11:40:30"
}

test "seconds that are typed in a new entry stay, and are saved" {
  tab = open_after([])
  tab.click("Add entry")
  tab.type("Began", "2027-01-08T09:00:05")
  tab.type("Ended", "2027-01-08T09:10:50")
  tab.type("Spent on", "Booking · Alder")
  expect shown_times(tab) == ["2027-01-08T09:00:05", "2027-01-08T09:10:50"]
  tab.click("Save")
  expect log_of(tab) == ["Booking 10m 45s"]
}

test "an entry in the second of two hours from 03:00 shows its times, and keeps them"
    with Clock = clock_at(instant("2026-10-25T10:00:00Z")) {
  (start, end) = (instant("2026-10-25T01:10:20Z"), instant("2026-10-25T01:30:40Z"))
  tab = open_after([(start, booking), (end, :finish)])
  open_entry(tab, "Booking")
  expect shown_times(tab) == ["2026-10-25T03:10:20", "2026-10-25T03:30:40"]
  tab.type("Spent on", "Portal · Redwood")
  tab.click("Save")
  expect saved_in(tab).entries == [(:job(0), start, end, 0)]
}

test "a new entry is in the first of two repeated hours, unless its form opened on the second" {
  (now, began) = each(
    ("2026-10-25T10:00:00Z", "2026-10-25T00:20:05Z"),
    ("2026-10-25T01:45:00Z", "2026-10-25T01:20:05Z"),
  )
  with Clock = clock_at(instant(now)) {
    tab = open_after([])
    tab.click("Add entry")
    tab.type("Began", "2026-10-25T03:20:05")
    tab.type("Ended", "2026-10-25T03:21:05")
    tab.type("Spent on", "Booking · Alder")
    tab.click("Save")
    expect times_of_booking(saved_in(tab)) == [instant(began), instant(began) + 60]
  }
}

test "clearing one part of a time leaves the others alone" {
  tab = open_after(three_taps)
  open_entry(tab, "Booking")
  press_in_part(tab, "Ended", :minute, ["delete"])
  tab.click("Began")
  expect texts(tab, ".preview") == ["Say when it ended."]
  press_in_part(tab, "Ended", :minute, ["3", "5"])
  expect tab.value("Ended") == "2027-01-08T11:35:45"
}

test "a time at either end of the calendar stays as typed, and is refused" {
  tab = open_after(three_taps)
  open_entry(tab, "Booking")
  for (typed, reason) in [
    ("0002-01-08T11:40:45", "Say when it ended."),  // A field takes this year to be half typed.
    ("1969-12-31T23:59:59", "The clocks skipped that time, or it's before 1970."),
    ("9999-12-31T23:59:59", "That's more than a week long. Check the dates."),
  ] {
    tab.type("Ended", typed)
    tab.focus("Began")
    expect tab.value("Ended") == typed
    expect texts(tab, ".preview") == [reason] and tab.is_disabled("Save")
  }
}

// A device's zone, and when its clocks change. Lord Howe's move by half an hour, and Kathmandu's
// stay as they are.
table Place        | zone_name: Str        | change: Str {
  kyiv_autumn      | "Europe/Kyiv"         | "2026-10-25T01:00:00Z"
  kyiv_spring      | "Europe/Kyiv"         | "2026-03-29T01:00:00Z"
  new_york_autumn  | "America/New_York"    | "2026-11-01T06:00:00Z"
  lord_howe_autumn | "Australia/Lord_Howe" | "2026-04-04T15:00:00Z"
  kathmandu        | "Asia/Kathmandu"      | "2026-06-01T00:00:00Z"
}

// The entry begins `after_change` seconds after the clocks change. With no length, it's running.
data Drawn { after_change: Int, length: Int?, moves_end: Bool, shift: Int }

// The page asks the browser about zones, and this asks Stet's own tzdata.
fn check_form(place: Place, drawn: Drawn) {
  rules = tzdata.load(place.zone_name) else panic("that's a zone")
  change = instant(place.change)
  start = change + drawn.after_change
  var taps: List<(Second, Tap)> = [(start - 60, portal), (start, booking)]
  if drawn.length is some(length) { taps.push((start + length, :finish)) }
  times = taps[1..].map(tap => tap.0)
  fields = ["Began", "Ended"][..times.size]

  with Clock = clock_at(change + 8 * 3600) {
    tab = open_after(taps, zone: place.zone_name)
    before = saved_in(tab)
    open_entry(tab, "Booking")
    tab.click("Save")
    expect saved_in(tab) == before and tab.is_disabled("Undo")

    open_entry(tab, "Booking")
    var shown = times.map(second => rules.to_local(calendar.moment_of(second)))
    expect fields.map(field => tab.value(field)) == shown.map(as_value)

    moved = if drawn.moves_end { times.size - 1 } else { 0 }
    shown[moved] = shown[moved].plus(1s * drawn.shift) else panic("that's in 2026")
    tab.type(fields[moved], as_value(shown[moved]))
    tab.focus("Spent on")
    expect fields.map(field => tab.value(field)) == shown.map(as_value)

    var wanted = copy times
    wanted[moved] = calendar.second_of(match rules.to_moment(shown[moved]) {
      :unique(only) => only
      :ambiguous(first, again) => if times[moved] < change { first } else { again }
      :skipped(_, _) => {
        expect tab.is_disabled("Save")
        return
      }
    })

    if wanted is [began, ended] and ended <= began {
      expect tab.is_disabled("Save")
      return
    }

    tab.click("Save")
    expect times_of_booking(saved_in(tab)) == wanted
  }
}

// A field's value leaves out seconds that are zero.
fn as_value(local: LocalTime) -> Text {
  if local.time.second == 0 { "{local}".first_bytes(16) } else { "{local}" }
}

fn times_of_booking(book: Saved) -> List<Second> {
  if book.running is some(running) { return [running.since] }
  book.entries.filter(entry => entry.0 == :job(1)).flat_map(entry => [entry.1, entry.2])
}

// A run takes seconds in Chromium, so this draws a few cases for each place from seeds.
test "any entry is shown as it's recorded, and recorded as it's shown" {
  set_time_limit(120s)
  (place, round) = (each(Place.all), each(0..4))
  var dice = random.new(u64(Int(place) * 4 + round))
  check_form(place, Drawn {
    after_change: dice.below(10_800) - 5400,
    length: if round == 0 { none } else { 1 + dice.below(5400) },
    moves_end: round % 2 == 1,
    shift: dice.below(10_800) - 5400,
  })
}

test "an entry can be the first second after the clocks go back" {
  check_form(:kyiv_autumn, Drawn { after_change: 0, length: 1, moves_end: false, shift: 0 })
}

test "a time that's changed within a repeated hour stays in that one of the two" {
  set_time_limit(120s)
  check_form(each(:kyiv_autumn, :lord_howe_autumn), Drawn {
    after_change: each(-1200, 600),
    length: 300,
    moves_end: true,
    shift: 60,
  })
}

test "a time that the clocks skip isn't saved as another" {
  check_form(:kyiv_spring, Drawn { after_change: -1200, length: 600, moves_end: true, shift: 3600 })
}
