import ./collisions
import ./hours { Period, day }
import ./model
import ./plain/plans { Plan }
import ./random_plans { small_plan, with_each_calendar }
import ./rows { lanes }
import ./samples { freeze, hours_in, sample, time_of }
import ./window { Time, first_time, last_time }

fn suggestions_for(plan: Plan) -> List<Suggestion> {
  risks = Risks(plan.packed())
  findings = collisions.find(risks, model.ids_below(risks.plan.changes.count()))
  moved = findings.postponed.map(postponement => postponement.change)
  suggest(risks, moved, findings.collisions, findings.book)
}

fn summary(plan: Plan) -> Text {
  lines = suggestions_for(plan).map(suggestion => {
    slot = suggestion.slot else return "C{suggestion.change} never"
    "C{suggestion.change} {slot.start}..{slot.end}"
  })

  lines.join("; ")
}

fn Suggestion.window(self) -> Window { @slot else panic("a random plan always has room") }

fn after_taking(take plan: Plan, suggestions: [Suggestion]) -> Plan {
  for suggestion in suggestions { plan.changes[suggestion.change].window = suggestion.window() }
  plan
}

fn down_at(plan: Plan, time: Time) -> Set<u32> { model.down(plan, model.under_way(plan, time)) }

const pair = "service db needs a | b"
const always = Period { first_day: 0, last_day: 6, start: 0, end: 0 }

test "a slot fills a gap that's just long enough, and skips one that isn't" {
  expect summary(sample(pair, [("a", 0, 5), ("b", 1, 4), ("a", 8, 20)])) == "C1 5..8"
  expect summary(sample(pair, [("a", 0, 5), ("b", 1, 4), ("a", 7, 20)])) == "C1 20..23"
}

test "a slot avoids two changes that are only dangerous together" {
  services = "{pair}\nservice cards needs b | c | d"
  expect summary(sample(services, [("a", 0, 5), ("b", 1, 4), ("c", 6, 9), ("d", 7, 20)]))
    == "C1 9..12"
}

test "a slot avoids a time when its other alternative is down through a collision" {
  services = "{pair}\nservice queue needs c | d\nservice cards needs b | queue"
  expect summary(sample(services, [("a", 0, 5), ("b", 1, 4), ("c", 6, 9), ("d", 7, 20)]))
    == "C1 9..12; C3 9..22"
}

test "more changes than fit in a strip all get slots" {
  var changes: List<(Str, Time, Time)> = [("a", 0, 5)]
  changes.grow_by(lanes + 2, ("b", 0, 2))
  suggestions = suggestions_for(sample(pair, changes))
  expect suggestions.map(suggestion => suggestion.window().start) == List.filled(lanes + 2, Time(5))
}

test "two slots don't collide with each other" {
  services = "service db needs a | b, a | c, b | c"
  expect summary(sample(services, [("a", 0, 5), ("b", 0, 5), ("c", 0, 5)])) == "C1 5..10; C2 10..15"
}

test "there's no slot after the year 9999" {
  expect summary(sample(pair, [("a", 0, last_time - 2), ("b", 1, 4)])) == "C1 never"
  expect summary(sample(pair, [("a", 0, last_time - 3), ("b", 1, 4)]))
    == "C1 {last_time - 3}..{last_time}"
}

test "a slot keeps out of the freezes that bind its change, but may touch them" {
  var plan = sample(pair, [("a", 0, 5), ("b", 1, 4)])
  plan.rules = [freeze(11, 20), freeze(7, 8), freeze(5, 99, [2])]
  expect summary(plan) == "C1 8..11"
  plan.rules.push(freeze(10, last_time))
  expect summary(plan) == "C1 never"
}

test "a change with hours may start 366 days later, and not a second more" {
  hours = hours_in("UTC", always, [0])
  var plan = sample(pair, [("a", 5, 7), ("c", 5, 7)])
  limit = 5 + 366 * day
  plan.rules = [hours, freeze(0, limit)]
  expect summary(plan) == "C0 {limit}..{limit + 2}; C1 {limit}..{limit + 2}"
  plan.rules = [hours, freeze(0, limit + 1)]
  expect summary(plan) == "C0 never; C1 {limit + 1}..{limit + 3}"
}

test "two zones' hours may only meet in the weeks between their changes of clocks" {
  start = time_of("2027-01-04T00:00Z")
  var plan = sample(pair, [("a", start, start + 3600)])
  evening = Period { first_day: 2, last_day: 2, start: 20 * 60, end: 21 * 60 }
  afternoon = Period { ..evening, start: 16 * 60, end: 17 * 60 }
  plan.rules = [hours_in("Europe/London", evening), hours_in("America/New_York", afternoon)]
  expect suggestions_for(plan)[0].window().start == time_of("2027-03-17T20:00Z")
  plan.rules.push(freeze(start, time_of("2027-03-25T00:00Z")))
  expect suggestions_for(plan)[0].window().start == time_of("2027-11-03T20:00Z")
}

test "a slot that only fits the longest night may end a second after the clocks go back" {
  start = time_of("2027-06-01T00:00Z")
  var plan = sample(pair, [("a", start, start + 3 * 3600 + 1)])
  night = Period { first_day: 5, last_day: 5, start: 23 * 60, end: 2 * 60 }
  plan.rules = [hours_in("Europe/London", night)]
  expect suggestions_for(plan)[0].window().end == time_of("2027-10-31T01:00:01Z")
}

test "a margin reaches back before the planned start, and may fall in a freeze" {
  var plan = sample(pair, [("a", 0, 8), ("b", 10, 13)])
  (plan.rules, plan.margin) = ([freeze(10, 11), freeze(16, 99)], 5)
  expect summary(plan) == "C1 13..16"
}

test "a margin may run past the first and last years" {
  var plan = sample(pair, [("a", first_time, last_time - 8), ("b", first_time, first_time + 3)])
  plan.margin = 5
  expect summary(plan) == "C1 {last_time - 3}..{last_time}"
  plan.margin = each(6, 86_400)
  expect summary(plan) == "C1 never"
}

// If C0 overran to the end of its margin, all three would be down at 24.
test "a slot takes no account of an earlier slot's margin" {
  changes: List<(Str, Time, Time)> = [("a", 0, 3), ("b", 1, 4), ("c", 24, 40)]
  var plan = sample("service db needs a | b | c", changes)
  (plan.rules, plan.margin) = ([freeze(0, 20, [0]), freeze(0, 24, [1])], 2)
  expect summary(plan) == "C0 20..23; C1 24..27"
}

test "a slot that's put off to its mark doesn't run into another change" {
  var plan = sample(pair, [("a", 0, 7), ("b", 1, 5), ("a", 14, 21)])
  plan.rounding = 5
  expect summary(plan) == "C1 10..14"
  plan.rounding = 6
  expect summary(plan) == "C1 24..28"
}

test "a slot that's put off to its mark keeps its margin, and keeps out of a freeze" {
  var plan = sample(pair, [("a", 0, 7), ("b", 1, 4), ("a", 14, 21)])
  (plan.margin, plan.rounding) = (2, 5)
  expect summary(plan) == "C1 25..28"
  plan.rules = [freeze(27, 31)]
  expect summary(plan) == "C1 35..38"
}

test "a slot takes account of the earlier slots where they've been put off to" {
  services = "service db needs a | b, a | c, b | c"
  var plan = sample(services, [("a", 0, 7), ("b", 0, 3), ("c", 0, 3)])
  plan.rounding = 10
  expect summary(plan) == "C1 10..13; C2 20..23"
}

test "a slot is put off to a later mark before 1970 too" {
  var plan = sample(pair, [("a", -20, -7), ("b", -19, -16)])
  plan.rounding = 5
  expect summary(plan) == "C1 -5..-2"
}

test "a slot isn't put off past the year 9999" {
  var plan = sample(pair, [("a", 0, last_time - 4), ("b", 1, 5)])
  plan.rounding = 5
  expect summary(plan) == "C1 {last_time - 4}..{last_time}"
  plan.rounding = each(4, 3600)
  expect summary(plan) == "C1 never"
}

test "a slot isn't put off past its 366 days" {
  hours = hours_in("UTC", always)
  var plan = sample(pair, [("a", 5, 7)])
  limit = 5 + 366 * day
  (plan.rules, plan.rounding) = ([hours, freeze(0, limit - 1)], 5)
  expect summary(plan) == "C0 {limit}..{limit + 2}"
  plan.rounding = 6
  expect summary(plan) == "C0 never"
}

test "a slot that only fits its hours between marks waits for the longest night, or has none" {
  start = time_of("2027-06-01T12:00Z")
  var plan = sample(pair, [("a", start, start + 8 * 3600)])
  night = Period { first_day: 0, last_day: 6, start: 22 * 60 + 30, end: 6 * 60 + 30 }
  plan.rules = [hours_in("Europe/London", night)]
  plan.rounding = 3600
  expect suggestions_for(plan)[0].window().start == time_of("2027-10-30T22:00Z")
  plan.rules = [hours_in("UTC", night)]
  expect summary(plan) == "C0 never"
}

test "no choice of suggestions creates a new outage" (seed: u64) {
  plan = with_each_calendar(small_plan(seed), seed)
  suggestions = suggestions_for(plan)
  for choice in 1..(1 << suggestions.size) {
    taken = model.ids_below(suggestions.size)
      .filter(at => ((choice >> at) & 1) == 1)
      .map(at => suggestions[at])
    revised = after_taking(plan, taken)
    for time in 0..(taken.map(suggestion => suggestion.window().end).max() else 0) {
      // A service may be down only if it would have been anyway, or a change stops it unaided.
      var excused = down_at(plan, time)
      for change in model.under_way(revised, time) { excused.add_all(model.down(plan, [change])) }
      expect excused.has_all(down_at(revised, time))
    }
  }
}

test "taking every suggestion leaves no collision or breach" (seed: u64) {
  plan = with_each_calendar(small_plan(seed), seed)
  revised = after_taking(plan, suggestions_for(plan))
  expect model.breaches(revised).is_empty()
  for time in 0..(revised.changes.map(change => change.window.end).max() else 0) {
    expect model.endangered(revised, model.under_way(revised, time)).is_empty()
  }
}

test "each slot is the first that trying every second would find" (seed: u64) {
  plan = with_each_calendar(small_plan(seed), seed)
  suggestions = suggestions_for(plan)
  for at, suggestion in suggestions {
    revised = after_taking(plan, suggestions[..at])
    threatened = model.threatened(plan, suggestion.change)
    planned = plan.changes[suggestion.change].window
    rules = model.bindings(plan, suggestion.change).map(((rule, _)) => plan.rules[rule])
    length = planned.end - planned.start
    var start = planned.start + 1, time = start - plan.margin
    while time < start + length + plan.margin {
      changes =
        Set.of(model.under_way(plan, time) + model.under_way(revised, time) + [suggestion.change])
      if start % plan.rounding != 0
          or threatened.has_any(Set.of(model.endangered(plan, changes.keys())))
          or (start <= time < start + length and rules.any(rule => model.forbids(rule, time))) {
        start += 1
        time = start - plan.margin
      } else {
        time += 1
      }
    }

    expect suggestion.window() == Window { start, end: start + length }
  }
}
