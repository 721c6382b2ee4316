import ./model
import ./random_plans { layered_plan, with_each_calendar }
import ./samples { freeze, sample }

fn expect_batches_match_whole(risks: Risks) {
  timetable = Timetable(risks.plan.windows, 1, risks.plan.margin)
  batches = timetable.batches
  separate = List.filled_by(batches.count(), at => check(risks, batches.at(at)))
  (found, suggestions) = check(risks, model.ids_below(batches.items.size))
  expect separate.flat_map(outcome => outcome.0) == found
  expect settle(risks, timetable, separate.map(outcome => outcome.1)) == suggestions
}

test "checking in batches gives what checking all at once does" (seed: u64) {
  expect_batches_match_whole(Risks(with_each_calendar(layered_plan(seed), seed).packed()))
}

test "a slot's margin takes account of the slots of an earlier batch" {
  changes: List<(Str, Time, Time)> = [("a", 0, 4), ("b", 30, 34)]
  var plan = sample("service db needs a | b", changes)
  plan.rules = [freeze(0, 25, [0]), freeze(30, 31, [1])]
  plan.margin = each(0..8)
  expect_batches_match_whole(Risks(plan.packed()))
}

test "a slot that runs into later batches takes account of them" {
  plan = sample("service db needs a | b, a | c, b | c", [
    ("a", 0, 5),
    ("b", 0, 5),
    ("c", 0, 5),
    ("a", 10, 12),
    ("a", 16, 18),
    ("b", 22, 24),
    ("a", 99, 100),
  ])
  risks = Risks(plan.packed())
  timetable = Timetable(risks.plan.windows, 1)
  batches = timetable.batches
  expect batches.count() == 5
  separate = List.filled_by(batches.count(), at => check(risks, batches.at(at)).1)
  settled = settle(risks, timetable, separate)
  expect settled.map(suggestion => suggestion.slot?.start else -1) == [5, 24]
  expect_batches_match_whole(risks)
}
