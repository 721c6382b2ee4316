import ./model
import ./plain/plans
import ./random_plans { layered_plan, wide_plan, with_extras }
import ./risks { Risks }
import ./samples { freeze, sample }

fn breaches_in(plan: plans.Plan) -> List<(ChangeId, RuleId, ServiceId?)> {
  Risks(plan.packed()).breaches.map(it => (it.change, it.binding.rule, it.binding.through))
}

test "a window breaks a freeze that it overlaps, but not one that it touches" {
  var plan = sample("", [("a", 0, 5), ("a", 0, 6), ("a", 7, 9), ("a", 8, 9), ("a", 0, 9)])
  plan.rules = [freeze(5, 8)]
  expect breaches_in(plan) == [(1, 0, none), (2, 0, none), (4, 0, none)]
}

test "a rule binds a change through the first of its services that depends on what's stopped" {
  services = "service db needs a | b\nservice app needs db\nservice web needs app"
  (c, db, app) = (ServiceId(2), ServiceId(5), ServiceId(6))
  var plan = sample(services, [("a", 0, 9), ("c", 0, 9), ("d", 0, 9), ("web", 0, 9)])
  plan.rules = [freeze(5, 8, [c, app, db])]
  expect breaches_in(plan) == [(0, 0, app), (1, 0, c)]
}

test "the breaches are those that a plain search finds" (seed: u64) {
  plan = with_extras(each(layered_plan(seed), wide_plan(seed)), seed, freezes: true)
  expect breaches_in(plan) == model.breaches(plan)
}
