// Weekly periods, as the clocks of some zone show them.
import zone { Zone }
import ./periods { add_window }
import ./window { Time, Window, last_time }

pub const day = 24 * 60 * 60
pub const week = 7 * day

pub type Weekday = Int where 0 <= it < 7       // Monday is 0.
pub type Minute = Int where 0 <= it < 24 * 60  // From midnight.

pub data Period { first_day: Weekday, last_day: Weekday, start: Minute, end: Minute }

// The range of days may wrap, as in Fri-Mon.
fn Period.starts_on(self, weekday: Int) -> Bool {
  if @first_day <= @last_day {
    @first_day <= weekday <= @last_day
  } else {
    weekday >= @first_day or weekday <= @last_day
  }
}

// An end that's no later than the start is on the next day.
fn Period.covers(self, minute_of_week: Size) -> Bool {
  (today, minute) = (minute_of_week / (24 * 60), minute_of_week % (24 * 60))
  if @start < @end { return @starts_on(today) and @start <= minute < @end }
  (@starts_on(today) and minute >= @start) or (@starts_on((today + 6) % 7) and minute < @end)
}

pub type Hours {
  zone: Zone,
  gaps: List<Window>,  // What the periods leave out, in order, in seconds from the start of Monday.
}

// Zones can only be compared by their names.
Hours is Equal {
  fn equals(self, other: Hours) -> Bool {
    @zone.name() == other.zone.name() and @gaps == other.gaps
  }
}

pub fn Hours.new(periods: [Period], take zone: Zone) -> Hours {
  var gaps = List<Window>()
  for minute in 0..week / 60 {
    if not periods.any(period => period.covers(minute)) {
      add_window(edit gaps, Window { start: 60 * minute, end: 60 * minute + 60 })
    }
  }

  Hours { zone, gaps }
}

// 1970 began on a Thursday.
fn second_of_week(clocks: Zone, time: Time) -> Size {
  (time + clocks.offset_at(Moment.from_seconds(time)).seconds + 3 * day).floor_mod(week)
}

// Returns a stretch of time outside the hours, which begins at the window's first such second.
pub fn Hours.first_gap(self, window: Window) -> Window? {
  // Any other hours have a gap within a few weeks, so a window of centuries takes no longer.
  if @gaps.is_empty() { return none }

  var now = window.start
  while now < window.end {
    (second, clock_change) = (second_of_week(@zone, now), @next_clock_change(now))
    next = @gaps.get(@gaps.partition_point(gap => gap.end <= second))
    if next is some(gap) and gap.start <= second {
      return Window { start: now, end: min(now + gap.end - second, clock_change) }
    }

    now = min(now + (next?.start else week) - second, clock_change)
  }

  none
}

// Returns until when the zone has the offset from UTC that it has now.
pub fn Hours.next_clock_change(self, now: Time) -> Time {
  min(@zone.next_change(Moment.from_seconds(now))?.seconds() else last_time, last_time)
}
