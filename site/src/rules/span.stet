// Time is counted in whole seconds, so that parts add up with nothing left over.
import json { Json }

// Seconds since 1970 began in UTC, up to the end of the year 9999.
pub type Second = Int where 0 <= it <= 253_402_300_799

// A stretch of time that has its first second and not its last, so two spans can meet without
// sharing one.
pub data Span { start: Second, end: Second } where start < end
pub Span is Json

// Returns none if there's no time between the two.
pub fn Span.between(start: Second, end: Second) -> Span? {
  if start < end { Span { start, end } } else { none }
}

pub fn Span.length(self) -> Int { @end - @start }

pub fn Span.has(self, second: Int) -> Bool { @start <= second < @end }
