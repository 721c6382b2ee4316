import ./model
import ./plain/plans
import ./plain/reading
import ./random_plans { horizon, small_plan }
import ./samples { sample }

fn collisions_in(plan: plans.Plan) -> List<Collision> {
  risks = Risks(plan.packed())
  find(risks, model.ids_below(risks.plan.changes.count())).collisions
}

fn summary(plan: plans.Plan) -> Text {
  lines = collisions_in(plan).map(found => {
    names = found.services.map(id => plan.services[id].name).join(" ")
    "{found.changes} {found.window.start}..{found.window.end} {names}"
  })

  lines.join("; ")
}

const pair = "service db needs a | b\nservice app needs db"
const trio = "service db needs a | b | c"

test "both halves of a pair collide while their windows overlap" {
  expect summary(sample(pair, [("a", 0, 5), ("b", 4, 9)])) == "[0, 1] 4..5 db app"
  expect summary(sample(pair, [("a", 0, 5), ("b", 5, 9)])) == ""
  expect summary(sample(pair, [("a", 0, 5), ("a", 0, 5), ("c", 0, 5)])) == ""
}

test "three changes collide though no two of them do" {
  expect summary(sample(trio, [("c", 4, 9), ("a", 0, 5), ("b", 2, 7)])) == "[0, 1, 2] 4..5 db"
  expect summary(sample(trio, [("c", 5, 9), ("a", 0, 5), ("b", 2, 7)])) == ""
}

test "an outage is followed past the end of the first group that explains it" {
  expect summary(sample(trio, [("a", 0, 3), ("a", 0, 9), ("b", 0, 9), ("c", 0, 9)]))
    == "[0, 2, 3] 0..3 db; [1, 2, 3] 0..9 db"
}

test "every change that has to move is in a collision" {
  expect summary(sample(trio, [("b", 0, 9), ("c", 0, 9), ("a", 0, 9), ("a", 2, 4)]))
    == "[0, 1, 2] 0..9 db; [0, 1, 3] 2..4 db"
}

test "a change that stops a service outright doesn't hide a collision over it" {
  expect summary(sample(pair, [("db", 0, 9), ("a", 0, 5), ("b", 4, 9)])) == "[1, 2] 4..5 db app"
}

test "no outage is missed" (seed: u64) {
  plan = small_plan(seed)
  found = collisions_in(plan)
  for time in 0..horizon {
    changes = model.under_way(plan, time)
    current = found.filter(collision => collision.window.start <= time < collision.window.end)
    expect Set.of(current.flat_map(collision => collision.services))
      == Set.of(model.endangered(plan, changes))

    for at, first in changes {
      for second in changes[at + 1..] {
        collides = not model.endangered(plan, [first, second]).is_empty()
        expect current.any(collision => collision.changes == [first, second]) == collides
      }
    }
  }
}

test "there are no false alarms or repeats" (seed: u64) {
  plan = small_plan(seed)
  found = collisions_in(plan)
  expect Set.of(found.map(collision => collision.changes)).size == found.size
  for collision in found {
    expect collision.changes.size >= 2 and not collision.services.is_empty()
    expect collision.services == model.lost_only_together(plan, collision.changes)
    for time in 0..horizon {
      is_under_way = collision.changes.all(change => model.under_way(plan, time).has(change))
      expect is_under_way == (collision.window.start <= time < collision.window.end)
    }
  }
}

test "each of many pairs is found though its service is stopped outright" {
  var text = ""
  for n in 0..70 {
    spare = if n % 3 == 0 { "| spare" } else { "" }
    text.add("service db{n} needs a{n} | b{n} {spare}\nservice a{n}\nservice b{n}\n")
    for name in ["db", "a", "b"] {
      text.add("change {name}{n} from 2027-01-16T22:00Z to 2027-01-16T23:00Z stops {name}{n}\n")
    }
  }

  found = collisions_in(reading.parse("{text}service spare\n"))
  expect found.flat_map(collision => collision.services)
    == model.ids_below(70).filter(n => n % 3 != 0).map(n => ServiceId(3 * n))
}
