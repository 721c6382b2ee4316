// Weekly periods, as the clocks of some zone show them.
import zone { Zone }
import ./window { Time, Window, last_time }
import ./window_lists { add_window, any_covers }

pub const day = 24 * 60 * 60
pub const week = 7 * day

pub type Weekday = Int where 0 <= it < 7       // Monday is 0.
pub type Minute = Int where 0 <= it < 24 * 60  // From midnight.

pub data Period { first_day: Weekday, last_day: Weekday, start: Minute, end: Minute }

// The range of days may wrap, as in Fri-Mon.
fn Period.starts_on(self, weekday: Int) -> Bool {
  if @first_day <= @last_day {
    @first_day <= weekday <= @last_day
  } else {
    weekday >= @first_day or weekday <= @last_day
  }
}

// An end that's no later than the start is on the next day.
fn Period.covers(self, minute_of_week: Size) -> Bool {
  (today, minute) = (minute_of_week / (24 * 60), minute_of_week % (24 * 60))
  if @start < @end { return @starts_on(today) and @start <= minute < @end }
  (@starts_on(today) and minute >= @start) or (@starts_on((today + 6) % 7) and minute < @end)
}

spec fn is_open(periods: [Period], second: Size) -> Bool {
  any period in periods { period.covers(second / 60) }
}

// The gaps are in order, and are just what the periods leave out of the week up to `end`.
spec fn are_gaps(gaps: [Window], periods: [Period], end: Int) -> Bool {
  (every at, gap in gaps {
    0 <= gap.start and gap.end <= end and every earlier in 0..at { gaps[earlier].end <= gap.start }
  })
    and every second: Time {
      if 0 <= second < end { any_covers(gaps, second) != is_open(periods, second) }
    }
}

pub type Hours {
  periods: ProofOnly<List<Period>>,
  zone: Zone,
  gaps: List<Window>,  // What the periods leave out, in order, in seconds from the start of Monday.
}
  claim are_gaps(@gaps, @periods, week)

// The clocks show this second as within one of the periods.
pub spec fn Hours.allow(self, time: Time) -> Bool {
  opaque
  is_open(@periods, second_of_week(@zone, time))
}

// Zones can only be compared by their names.
Hours is Equal {
  fn equals(self, other: Hours) -> Bool {
    @zone.name() == other.zone.name() and @gaps == other.gaps
  }
}

pub fn Hours.new(periods: [Period], take zone: Zone) -> Hours {
  claim every time: Time {
    result.allow(time) == is_open(periods, second_of_week(zone, time))
  }

  var gaps = List<Window>()
  for minute in 0..week / 60 {
    invariant are_gaps(gaps, periods, 60 * minute)

    if not periods.any(period => period.covers(minute)) {
      add_window(edit gaps, Window { start: 60 * minute, end: 60 * minute + 60 })
    }
  }

  Hours { periods: proof_only(periods), zone, gaps }
}

fn offset_at(clocks: Zone, time: Time) -> zone.OffsetSeconds {
  clocks.offset_at(Moment.from_seconds(time)).seconds
}

// 1970 began on a Thursday.
fn second_of_week(clocks: Zone, time: Time) -> Size {
  (time + offset_at(clocks, time) + 3 * day).floor_mod(week)
}

// Returns a stretch of time outside the hours, which begins at the window's first such second.
pub fn Hours.first_gap(self, window: Window) -> Window? {
  claim if result is some(gap) {
    window.covers(gap.start) and not @allow(gap.start)
  } else {
    every time in window.start..window.end { @allow(time) }
  }

  // Any other hours have a gap within a few weeks, so a window of centuries takes no longer.
  if @gaps.is_empty() { return none }

  var now = window.start
  while now < window.end {
    // Each step stays within one opening, and stops where the clocks change.
    invariant window.start <= now and every time in window.start..now { @allow(time) }

    (second, clock_change) = (second_of_week(@zone, now), @next_clock_change(now))
    next = @gaps.get(@gaps.partition_point(gap => gap.end <= second))
    if next is some(gap) and gap.start <= second {
      return Window { start: now, end: min(now + gap.end - second, clock_change) }
    }

    now = min(now + (next?.start else week) - second, clock_change)
  }

  none
}

// Returns until when the zone has the offset from UTC that it has now.
pub fn Hours.next_clock_change(self, now: Time) -> Time {
  claim every time in now..result { offset_at(@zone, time) == offset_at(@zone, now) }

  min(@zone.next_change(Moment.from_seconds(now))?.seconds() else last_time, last_time)
}
