import ./model
import ./plain/plans { Plan }
import ./random_plans { horizon, layered_plan, small_plan }

fn expect_verdicts_match_model(plan: Plan) {
  risks = Risks(plan.packed())
  for time in 0..horizon {
    changes = model.under_way(plan, time)
    endangered = model.endangered(plan, changes)
    is_strict = time % 2 == 0  // Doubting too much has to do no harm.
    for service in model.ids_below(plan.services.size) {
      verdict = judge(
        risks,
        service,
        link => changes.filter(change => risks.reach.cut(change).has(link)),
        id => endangered.has(id) or not is_strict,
      )

      match verdict {
        :safe(survivors) => {
          services = survivors.safe(risks)
          expect services.has(service) and not services.any(id => endangered.has(id))
        }
        :endangered_by(group) => {
          expect endangered.has(service)
          expect group.size >= 2 and group.all(change => changes.has(change))
          expect model.lost_only_together(plan, group).has(service)
        }
      }
    }
  }
}

test "the endangered services match the model, and each has culprits" (seed: u64) {
  expect_verdicts_match_model(small_plan(seed))
}

test "they do in a larger plan too" (seed: u64) { expect_verdicts_match_model(layered_plan(seed)) }
