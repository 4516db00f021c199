// What the window has room for.
import viewport

// The narrowest window, in pixels, in which each table has rows. A sheet and the log are beside the
// clock, and a statement is in a dialog.
pub table Listing | least_width: Int {
  statement       | 800
  sheet           | 1024
  log             | 1152
}

// A window's width counts any pixels that a scroll bar may have taken.
const scroll_bar_room = 24

// Beside the clock, data_table would choose cards even where rows fit, so this decides for it.
pub fn needs_cards(listing: Listing) -> Bool {
  viewport.width + scroll_bar_room < listing.least_width
}
