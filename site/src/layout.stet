// What the window has room for.
import viewport

const scroll_bar_room = 24

// Whether the window is this many pixels wide, counting any that a scroll bar may have taken.
pub fn is_at_least(width: Int) -> Bool { viewport.width + scroll_bar_room >= width }
