// When the rules of the office's calendar let a change run.
import ./hours { Hours }
import ./window { Window }

pub type Rule = freeze(Window) | hours(Hours)

pub const most_margin_minutes = 1440

// How many seconds a slot has to be safe for, before it starts and after it ends.
pub type Margin = Int where 0 <= it <= 60 * most_margin_minutes

// If any hours bind a change, its slot has to start within this many days of its planned start.
pub const most_days_later = 366

pub fn Rule.is_broken_by(self, window: Window) -> Bool {
  match self {
    :freeze(frozen) => frozen.overlaps(window)
    :hours(hours) => hours.first_gap(window) is not none
  }
}
