// When the rules of the office's calendar let a change run.
import ./hours { Hours }
import ./window { Window }

pub type Rule = freeze(Window) | hours(Hours)

pub const most_margin_minutes = 1440

// How many seconds a slot has to be safe for, before it starts and after it ends.
pub type Margin = Int where 0 <= it <= 60 * most_margin_minutes

// If any hours bind a change, its slot has to start within this many days of its planned start.
pub const most_days_later = 366

// If the window breaks the rule, returns a stretch of time that overlaps it and isn't allowed.
pub fn Rule.barrier_to(self, window: Window) -> Window? {
  match self {
    :freeze(frozen) => if frozen.overlaps(window) { frozen } else { none }
    :hours(hours) => hours.first_gap(window)
  }
}
