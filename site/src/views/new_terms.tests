// What each screen shows once a client's zone or rule has changed, after a statement.
import test_tabs { BrowserTab, css }
import ../helpers { clock_at, lviv_time, show_last_week, table_rows, texts }
import ../redwood {
  add_entry, change_redwood, go_back_days, open_issued, over_new_year, record, redwood_and_kiwi,
  rows_of, waiting,
}
import ../rules/book { Book }

with test_tabs, Clock = clock_at(lviv_time("2027-01-04T12:00"))

// Each day of the week of December 28, with its worked and billed time.
fn week_of(tab: BrowserTab) -> List<Text> {
  show_last_week(tab)
  table_rows(tab, ".days", 6, only: [0, 3, 4])
}

test "the form says when a new rule applies from, and a sheet heads each day with its own" {
  set_time_limit(120s)
  tab = open_issued(over_new_year())
  tab.click("Clients")
  for (client, hint) in [
    ("Redwood", "A new zone or rule applies from Jan 1, 2027. Earlier days are issued."),
    ("Kiwi", "A new zone or rule applies to past time sheets too."),
  ] {
    tab.click("Edit {client}")
    expect texts(tab, ".pair small") == [hint]
    tab.click("Cancel")
  }

  expect week_of(tab)[2..] == ["Thu, Dec 31 Statement 1 | 20m | 30m", "Fri, Jan 1 | 25m | 30m"]
  expect texts(tab, ".sheet hgroup p")
    == ["Days in Los Angeles, each rounded up in steps of 15 min"]
  change_redwood(tab, [("Increment in minutes", "60")])
  expect week_of(tab)[2..] == ["Thu, Dec 31 Statement 1 | 20m | 30m", "Fri, Jan 1 | 25m | 1h 00m"]
  expect texts(tab, ".sheet hgroup p, .comparison") == [
    "Dec 29 – Dec 31: Days in Los Angeles, each rounded up in steps of 15 min",
    "Jan 1: Days in Los Angeles, each rounded up in steps of 60 min",
    "",
  ]
  tab.click("Month")
  expect texts(tab, ".period, .sheet hgroup p")
    == ["January 2027", "Days in Los Angeles, each rounded up in steps of 60 min"]
  tab.click("Previous month")
  expect texts(tab, ".sheet hgroup p")
    == ["Days in Los Angeles, each rounded up in steps of 15 min"]
}

test "after a move to Sydney, the next day is short, and Your day has both of its midnights" {
  set_time_limit(120s)
  tab = open_issued(over_new_year())
  change_redwood(tab, [("Time zone", "Australia/Sydney")])
  add_entry(tab, "Portal · Redwood", "2027-01-01", "14:50", "15:10")
  expect waiting(tab).is_empty()
  expect week_of(tab)[2..]
    == ["Thu, Dec 31 Statement 1 | 20m | 30m", "Fri, Jan 1 | 35m | 45m", "Sat, Jan 2 | 10m | 15m"]
  tab.click("Download CSV for Redwood")
  expect rows_of(tab.downloads()[0].text())
    == redwood.first_rows[..3] + [
      "Redwood,2027-01-01,Australia/Sydney,Portal (35m),0:35:00,0:45:00,0.7500",
      "Redwood,2027-01-02,Australia/Sydney,Portal (10m),0:10:00,0:15:00,0.2500",
      "Redwood,Total,,,2:30:00,3:15:00,3.2500",
    ]

  go_back_days(tab, 3)
  expect texts(tab, ".midnight") == ["Midnight in Los Angeles", "Midnight in Sydney"]
  expect texts(tab, ".their-day")
    == ["Thu 20m worked, 30m billed", "Fri 35m worked, 45m billed", "Sat 10m worked, 15m billed"]
  expect texts(tab, ".parts") == [
    "Split at their midnight: 10m on Fri + 10m on Sat",
    "Split at their midnight: 20m on Thu + 25m on Fri",
  ]

  // The picture is seven hours wide, from 9:00.
  tab.resize(320, 700)
  track = tab.bounding_box(css(".track"))
  expect tab.bounding_boxes(css(".midnight"))
      .map(box => ((box.x - track.x) / track.width * 7.0).round())
    == [1.0, 6.0]
  names = tab.bounding_boxes(css(".midnight span"))
  expect not names[0].overlaps(names[1])
}

fn open_moved(from: Str, to: Str, spans: [(Str, Str)]) -> BrowserTab {
  var book = redwood_and_kiwi(zone: from)
  for (start, end) in spans { record(edit book, :job(0), start, end) }
  tab = open_issued(book)
  change_redwood(tab, [("Time zone", to)])
  tab
}

test "after a move from Sydney to Los Angeles, the next day has all 43 hours" {
  tab = open_moved("Australia/Sydney", "America/Los_Angeles", [
    ("2026-12-31T14:50", "2026-12-31T15:10"), ("2027-01-02T09:55", "2027-01-02T10:05"),
  ])
  expect week_of(tab)
    == ["Thu, Dec 31 Statement 1 | 10m | 15m", "Fri, Jan 1 | 15m | 15m", "Sat, Jan 2 | 5m | 15m"]
}

test "after a move from Pago Pago to Kiritimati, the next day is empty" {
  tab = open_moved("Pacific/Pago_Pago", "Pacific/Kiritimati", [
    ("2027-01-01T12:30", "2027-01-01T13:30"),
  ])
  expect week_of(tab) == ["Thu, Dec 31 Statement 1 | 30m | 30m", "Sat, Jan 2 | 30m | 30m"]
  go_back_days(tab, 3)
  expect texts(tab, ".midnight, .parts")
    == ["Midnight in Pago Pago", "Split at their midnight: 30m on Thu + 30m on Sat"]
}
