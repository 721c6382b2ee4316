import ./model
import ./parser

test "the endangered services match the model, and each has culprits" (seed: u64) {
  plan = model.random_plan(seed)
  risks = Risks(plan.packed())
  for time in 0..model.horizon {
    changes = model.under_way(plan, time)
    services = risks.endangered(changes, _ => true)
    expect services == model.endangered(plan, changes)

    for service in services {
      group = risks.culprits(changes, service)
      expect group.size >= 2 and group.all(change => changes.has(change))
      expect model.lost_only_together(plan, group).has(service)
    }
  }
}

test "changes are rivals just if both reach a service that survives each" (seed: u64) {
  plan = model.random_plan(seed)
  risks = Risks(plan.packed())
  changes = model.ids_below(plan.changes.size)
  threatened = changes.map(change => model.threatened(plan, change))
  for a in changes {
    expect risks.rivals_of(a)
      == changes.filter(b => a != b and threatened[a].has_any(threatened[b]))
  }
}

test "more sets of threats than fit in a word are all tried" {
  var text = ""
  for n in 0..70 {
    spare = if n % 3 == 0 { "| spare" } else { "" }
    text.add("service db{n} needs a{n} | b{n} {spare}\nservice a{n}\nservice b{n}\n")
    for name in ["db", "a", "b"] {
      text.add("change {name}{n} from 2027-01-16T22:00Z to 2027-01-16T23:00Z stops {name}{n}\n")
    }
  }

  risks = Risks(parser.parse("{text}service spare"))
  expect risks.endangered(model.ids_below(210), _ => true)
    == model.ids_below(70).filter(n => n % 3 != 0).map(n => ServiceId(3 * n))
}
