import ./collisions
import ./model
import ./plain/plans { Plan }
import ./random_plans { horizon, small_plan }
import ./samples { freeze, sample }

fn choose(risks: Risks) -> List<Postponement> {
  collisions.find(risks, model.ids_below(risks.plan.changes.count())).postponed
}

fn postponed_in(plan: Plan) -> List<ChangeId> {
  choose(Risks(plan.packed())).map(each => each.change)
}

test "the change that starts later moves, or in a tie the one that's listed later" {
  pair = "service db needs a | b"
  expect postponed_in(sample(pair, [("a", 1, 5), ("b", 0, 5)])) == [0]
  expect postponed_in(sample(pair, [("a", 0, 5), ("b", 0, 5)])) == [1]
  expect postponed_in(sample(pair, [("a", 0, 2), ("b", 1, 4), ("a", 3, 5)])) == [1]
}

test "the changes that stay never collide, and no other could have stayed" (seed: u64) {
  plan = small_plan(seed)
  postponed = postponed_in(plan)
  for time in 0..horizon {
    staying = model.under_way(plan, time).filter(change => not postponed.has(change))
    expect model.endangered(plan, staying).is_empty()
  }

  for postponement in choose(Risks(plan.packed())) {
    expect postponement.culprits.filter(change => postponed.has(change)) == [postponement.change]
    expect not model.lost_only_together(plan, postponement.culprits).is_empty()
  }
}

test "a change with a breach moves, once, and makes no other move" {
  var plan = sample("service db needs a | b", [("a", 0, 5), ("b", 1, 5), ("a", 2, 9), ("c", 8, 9)])
  expect postponed_in(plan) == [1]
  plan.rules = [freeze(0, 1)]
  expect postponed_in(plan) == [0, 2]
  plan.rules = [freeze(8, 9)]
  expect postponed_in(plan) == [1, 2, 3]
}
