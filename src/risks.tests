import ./model
import ./random_plans { layered_plan }

test "a change threatens just the services that it affects and that survive it" (seed: u64) {
  plan = layered_plan(seed)
  changes = model.ids_below(plan.changes.size)
  threats = Risks(plan.packed()).threats(changes)
  for change in changes {
    expect Set.of(model.ids_below(threats.size).filter(service => threats[service].has(change)))
      == model.threatened(plan, change)
  }
}
