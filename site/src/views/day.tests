import tasks
import test_tabs { BrowserTab, css, wait }
import ../helpers { after_taps, at, open_with, portal, shop, texts, two_clients }

with test_tabs

// Where each box begins and ends, in minutes from the left of a picture that's four hours wide.
fn minutes_across(tab: BrowserTab, selector: Str) -> List<(Int, Int)> {
  frame = tab.bounding_box(css(".levels"))
  tab.bounding_boxes(css(selector)).map(
    box => (
      ((box.x - frame.x) / frame.width * 240.0).round().to_int_clamped(-999, 999),
      ((box.x + box.width - frame.x) / frame.width * 240.0).round().to_int_clamped(-999, 999),
    )
  )
}

test "the picture puts each entry at its time and depth, and each midnight in its lane" {
  tab = open_with(after_taps([
    (at(6, 40), portal), (at(7, 30), :interrupt), (at(7, 45), :back), (at(8, 5), :pause),
    (at(9, 0), shop), (at(9, 20), :finish),
  ]))
  expect texts(tab, ".date, .summary") == ["Monday, March 1, 2027", "1h 45m worked, in 4 fragments"]
  expect texts(tab, ".axis span") == ["6:00 AM", "7:00 AM", "8:00 AM", "9:00 AM"]
  expect minutes_across(tab, ".column") == [(40, 90), (90, 105), (105, 125), (180, 200)]
  expect minutes_across(tab, ".tone-teal .part") == [(40, 90), (105, 125)]
  expect minutes_across(tab, ".tone-violet .part") == [(180, 200)]
  expect minutes_across(tab, ".midnight") == [(60, 60)]
  expect texts(tab, ".tone-teal .midnight") == ["Midnight in New York"]
  expect texts(tab, ".their-day")
    == ["Sun 20m worked, 30m billed", "Mon 50m worked, 1h 00m billed", "Mon 20m worked, 18m billed"]

  blocks = tab.bounding_boxes(css(".block"))
  expect blocks[1].y < blocks[0].y and blocks[2].y == blocks[0].y
}

test "work across the person's own midnight is shared between their two days" {
  tab = open_with(after_taps([(at(-1, 50), shop), (at(0, 25), :finish)]))
  expect texts(tab, ".summary") == ["25m worked, in 1 fragment"]
  tab.click("Previous day")
  expect texts(tab, ".date, .summary") == ["Sunday, February 28, 2027", "10m worked, in 1 fragment"]
  tab.click("Previous day")
  expect tab.is_visible("Nothing is recorded on this day.")
  tab.click("Today")
  expect texts(tab, ".date") == ["Monday, March 1, 2027"]
}

test "a page that's left open moves on to the new day" {
  _ = tasks.sleep(13h - 10s)
  tab = open_with(two_clients())
  expect texts(tab, ".date") == ["Monday, March 1, 2027"]
  wait(11s)
  expect texts(tab, ".date") == ["Tuesday, March 2, 2027"]
}
