// When the rules of the office's calendar let a change run.
import ./hours { Hours }
import ./window { Time, Window }

pub type Rule = freeze(Window) | hours(Hours)

pub const most_margin_minutes = 1440

// How many seconds a slot has to be safe for, before it starts and after it ends.
pub type Margin = Int where 0 <= it <= 60 * most_margin_minutes

// If any hours bind a change, its slot has to start within this many days of its planned start.
pub const most_days_later = 366

pub spec fn Rule.forbids(self, time: Time) -> Bool {
  match self {
    :freeze(frozen) => frozen.start <= time < frozen.end
    :hours(hours) => not hours.allow(time)
  }
}

pub spec fn Rule.forbids_part_of(self, window: Window) -> Bool {
  any time in window.start..window.end { @forbids(time) }
}

pub fn Rule.is_broken_by(self, window: Window) -> Bool {
  claim result == @forbids_part_of(window)

  match self {
    :freeze(frozen) => frozen.overlaps(window)
    :hours(hours) => hours.first_gap(window) is not none
  }
}
