// A client's rule for turning time worked into time billed.
import json { Json }

pub type Increment = Int where 1 <= it <= 1440, "An increment is from 1 to 1440 minutes."

pub type Direction = up | nearest | down
pub Direction is Json

pub data Rounding { direction: Direction, minutes: Increment }
pub Rounding is Json

// Rounds a number of seconds to a whole number of increments. For `nearest`, a half goes up.
pub fn Rounding.apply(self, worked: Int) -> Int {
  require worked >= 0
  spec increment = @minutes * 60
  claim result % increment == 0
  claim match @direction {
    :up => worked <= result < worked + increment
    :nearest => 2 * worked - increment < 2 * result <= 2 * worked + increment
    :down => worked - increment < result <= worked
  }

  // Nobody is billed for a day without work.
  claim if worked == 0 { result == 0 }

  step = @minutes * 60
  head_start = match @direction {
    :up => step - 1
    :nearest => step / 2
    :down => 0
  }

  (worked + head_start) / step * step
}

expect Rounding { direction: :up, minutes: 15 }.apply(900) == 900
expect Rounding { direction: :up, minutes: 15 }.apply(901) == 1800
expect Rounding { direction: :nearest, minutes: 6 }.apply(179) == 0
expect Rounding { direction: :nearest, minutes: 6 }.apply(180) == 360
expect Rounding { direction: :down, minutes: 10 }.apply(1199) == 600
