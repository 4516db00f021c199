import test_tabs { open_tab }
import ../helpers { after_taps, at, open_with, portal, texts, two_clients }
import ../rules/book { Book }

with test_tabs

test "a first client is added, and each mistake on the way is explained" {
  tab = open_with(Book {})
  tab.click("Add a client")
  for (problem, field, typed) in [
    ("Give the client a name.", "Name", " Сова "),
    (
      "Choose a time zone. Type a city, and pick from the list that opens.",
      "Time zone",
      "kathmandu",
    ),
    ("Add a job, so that there's something to tap.", "Job 1", "Design"),
  ] {
    tab.click("Save")
    expect texts(tab, "form [role=alert]") == [problem]
    tab.type(field, typed)
  }

  tab.click("Another job")
  expect tab.is_focused("Job 2")
  tab.click("Save")
  expect texts(tab, ".board h3, .their-time, .tile")
    == ["Сова", "Mon 2:45 PM in Kathmandu", "Design"]
}

test "a new zone and rule bill the same work again" {
  tab = open_with(after_taps([(at(6, 40), portal), (at(7, 19), :finish)]))
  expect texts(tab, ".their-day") == ["Sun 20m worked, 30m billed", "Mon 19m worked, 30m billed"]
  tab.click("Clients")
  tab.click("Edit Hudson")
  tab.type("Time zone", "lisb")
  tab.click("Europe/Lisbon")
  tab.type("Round each day", "Down")
  tab.type("Increment in minutes", "5")
  tab.click("Save")
  expect texts(tab, ".client-card p")[..2]
    == ["Days in Lisbon, each rounded down in steps of 5 min", "Portal · Support"]
  tab.click("Your day")
  expect texts(tab, ".their-day") == ["Mon 39m worked, 35m billed"]
}

test "names can't be repeated" {
  tab = open_with(two_clients())
  tab.click("Clients")
  tab.click("Edit Hudson")
  tab.type("Job 2", "portal ")
  tab.click("Save")
  expect tab.is_visible("Two jobs are called Portal.")
  tab.type("Name", "KIWI")
  tab.click("Save")
  expect tab.is_visible("There's already a client called Kiwi.")
  tab.click("Cancel")
  expect texts(tab, ".board h3, .tile") == ["Hudson", "Portal", "Support", "Kiwi", "Shop"]
}

test "what's archived leaves the board, and stays on the time sheets" {
  tab = open_with(after_taps([(at(9, 0), portal), (at(9, 20), :finish)]))
  tab.click("Clients")
  tab.click("Edit Hudson")
  tab.click("Archived job 1")
  tab.click("Save")
  expect texts(tab, ".tile") == ["Support", "Shop"]
  tab.click("Archive Hudson")
  expect texts(tab, ".tile") == ["Shop"]
  tab.click("Time sheets")
  expect texts(tab, ".totals dd") == ["20m", "30m", "0.50"]
}

test "a client that another tab has changed isn't overwritten" {
  tab = open_with(two_clients())
  other = open_tab("/")
  for each in [tab, other] {
    each.click("Clients")
    each.click("Edit Kiwi")
  }

  other.type("Increment in minutes", "10")
  other.click("Save")
  tab.click("Save")
  expect tab.is_visible("This client has been changed in another tab. Open it again.")
}

test "a word that only looks like a zone isn't taken for one" {
  tab = open_with(Book {})
  tab.click("Add a client")
  tab.type("Name", "Acme")
  for typed in ["Pacific", "EST"] {
    tab.type("Time zone", typed)
    tab.press_in("Name", "enter")
    expect tab.is_visible("Choose a time zone. Type a city, and pick from the list that opens.")
  }
}
