import random
import ./model
import ./plain/plans { format_time, zone_named }
import ./random_plans { random_period }
import ./samples { time_of }
import ./window { first_time }

// Returns when a period that's open at `from` closes in London.
fn closing(period: Period, from: Str) -> Text {
  hours = Hours([period], zone_named("Europe/London"))
  gap = hours.first_gap(Window { start: time_of(from), end: last_time }) else return "never"
  format_time(gap.start)
}

const saturday_night = Period { first_day: 5, last_day: 5, start: 22 * 60, end: 6 * 60 }

test "a night is shorter when the clocks go forward, and longer when they go back" {
  expect closing(saturday_night, "2027-03-20T22:00Z") == "2027-03-21T06:00Z"
  expect closing(saturday_night, "2027-03-27T22:00Z") == "2027-03-28T05:00Z"
  expect closing(saturday_night, "2027-10-30T21:00Z") == "2027-10-31T06:00Z"
  expect closing(saturday_night, "2027-10-30T20:59:59Z") == "2027-10-30T20:59:59Z"
}

test "a period may end in the hour that's skipped, or in the one that's repeated" {
  period = Period { ..saturday_night, end: 90 }
  expect closing(period, "2027-03-27T22:00Z") == "2027-03-28T01:00Z"
  expect closing(period, "2027-10-30T22:00Z") == "2027-10-31T00:30Z"
  expect closing(period, "2027-10-31T01:00Z") == "2027-10-31T01:30Z"
}

test "whole days join up, round the end of the week too" {
  expect closing(Period { first_day: 4, last_day: 0, start: 0, end: 0 }, "2027-01-15T00:00Z")
    == "2027-01-19T00:00Z"
  expect closing(Period { first_day: 1, last_day: 0, start: 9, end: 9 }, "0000-01-01T00:00Z")
    == "never"
}

// These have changes of half an hour, at midnight and of a whole day, and offsets in seconds.
const zones: List<Text> = [
  "Europe/London",
  "America/New_York",
  "America/Sao_Paulo",
  "Australia/Lord_Howe",
  "Pacific/Apia",
  "Africa/Monrovia",
  "Africa/Casablanca",
  "UTC",
]

test "a gap begins at the first second that the clocks show outside every period" (seed: u64) {
  var rng = random.new(seed)
  clocks = zone_named(each(zones))
  periods = List.filled_by(rng.between(1, 4), _ => random_period(edit rng))
  era = [first_time, 0, time_of("2011-10-01T00:00Z"), last_time - 200 * day][rng.below(4)]
  change = clocks.next_change(Moment.from_seconds(era))?.seconds() else era
  start = max(change - rng.below(4 * 3600), first_time)
  window = Window { start, end: min(start + rng.between(1, 8 * 3600), last_time) }
  gap = Hours(periods, clocks).first_gap(window)
  for time in start..(gap?.start else window.end) { expect model.is_within(periods, clocks, time) }
  found = gap else return
  expect window.covers(found.start)
  for time in found.start..found.end by 60 { expect not model.is_within(periods, clocks, time) }
  expect not model.is_within(periods, clocks, found.end - 1)
}

test "the first and last seconds that there are have a time of day in every zone" {
  closed = Hours([], zone_named(each(zones)))
  start = each(first_time, last_time - 1)
  expect closed.first_gap(Window { start, end: start + 1 })?.start == start
}
