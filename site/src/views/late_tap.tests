import test_tabs { BrowserTab, wait }
import ../helpers {
  after_taps, at, clock_of, draft_late_tap, interruption, log_of, open_with, portal, save_late_tap,
  shop, texts,
}

with test_tabs

// Portal has had 56 minutes, and Shop has been running for 4.
fn open_on_shop() -> BrowserTab {
  open_with(after_taps([(at(10, 0), portal), (at(10, 56), shop)]))
}

test "a power cut that began ten minutes ago trims both neighbors, as its preview says" {
  tab = open_on_shop()
  draft_late_tap(tab)
  expect texts(tab, ".began, .effect")
    == ["That was at 10:50 AM.", "Portal · Hudson −6m", "Shop · Kiwi −4m"]
  tab.click("Save")
  expect log_of(tab) == ["Portal 50m"] and clock_of(tab) == ["Paused", "0:00:00", "Shop"]
  tab.click("Undo")
  expect log_of(tab) == ["Shop 4m", "Portal 56m"]
}

test "after something that's over, the same job carries on" {
  tab = open_on_shop()
  draft_late_tap(tab, what: "I switched to Support · Hudson", is_over: true)
  tab.click("5 minutes ago")
  wait(3s)
  tab.click("Save")
  wait(2s)
  expect log_of(tab) == ["Shop 2s", "Support 5m 03s", "Portal 55m"]
}

test "finishing late ignores a box that was ticked for another choice" {
  tab = open_on_shop()
  draft_late_tap(tab, is_over: true)
  tab.type("What happened?", "I finished work")
  tab.type("Minutes ago", "3")
  tab.click("Save")
  expect log_of(tab) == ["Shop 1m", "Portal 56m"] and clock_of(tab)[0] == "Nothing is running"
}

test "bad minutes can't be saved, and Cancel changes nothing" {
  tab = open_on_shop()
  draft_late_tap(tab)
  for typed in ["", "0", "ten", "1441"] {
    tab.type("Minutes ago", typed)
    expect tab.is_disabled("Save")
  }

  tab.click("Cancel")
  expect log_of(tab) == ["Shop 4m", "Portal 56m"]
}

test "a missed Interrupt and a missed Back can both be made late" {
  tab = open_on_shop()
  save_late_tap(tab, interruption, minutes_ago: 3)
  save_late_tap(tab, "I went back to Shop", minutes_ago: 2)
  expect log_of(tab) == ["Shop 2m", "Interruption 1m", "Shop 1m", "Portal 56m"]
  expect clock_of(tab) == ["Shop", "0:02:00"]
}
