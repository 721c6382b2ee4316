// Checks a plan, and words what it finds.
import ./chains { Collision }
import ./collisions
import ./plan { ChangeId, Plan }
import ./risks { Risks }
import ./sets { sorted_has }
import ./slots { Suggestion }

pub data Report { text: List<u8>, has_collisions: Bool }

pub fn check_plan(take plan: Plan) -> Report {
  risks = Risks(plan)
  findings = collisions.find(risks, risks.plan.changes_by_start())
  found = findings.collisions
  moved = findings.postponed.map(postponement => postponement.change)
  suggestions = slots.suggest(risks, moved, found, findings.bookings)

  var text = List<u8>(), advice = List<u8>(), effects = List<u8>()
  for collision in found { add_collision(edit text, risks, collision) }
  for suggestion in suggestions { add_suggestion(edit advice, risks.plan, suggestion) }
  for change in 0..ChangeId(risks.plan.changes.count()) {
    add_knock_on(edit effects, risks, change)
  }

  add_section(edit text, "Later slots to try:", advice)
  add_section(edit text, "Down under one change alone, and taken as planned:", effects)
  text.extend(summary(risks.plan, found.size))
  Report { text, has_collisions: not found.is_empty() }
}

fn add_section(edit text: List<u8>, heading: Str, lines: [u8]) {
  if not lines.is_empty() { text.extend(concat([heading, "\n", lines, "\n"])) }
}

fn add_collision(edit text: List<u8>, risks: Risks, collision: Collision) {
  plan = risks.plan
  text.extend("Collision of ")
  plan.changes.write_all(edit text, collision.changes, " + ")
  text.push(' ')
  collision.window.write(edit text)
  text.extend("\n  Endangered: ")
  plan.services.write_all(edit text, collision.services, ", ")
  text.extend("\n  Chains:\n    ")
  for step in collision.chains {
    plan.services.write(edit text, step.service)
    match step.cause {
      some(:requires(_)) => text.extend(" -> ")
      none => text.extend(" (see above)\n    ")
      some(:stopped_by(change)) => {
        text.extend(" (stopped by ")
        plan.changes.write(edit text, change)
        text.extend(")\n    ")
      }
      some(:no_alternative(need)) => {
        for at, link in risks.graph.alternatives(need) {
          if at == 0 { text.extend(" -> ") } else { text.extend(" | ") }
          plan.services.write(edit text, link.provider)
        }

        text.extend("\n    ")
      }
    }
  }

  // A blank line takes the place of the indent for another chain.
  text.truncate(text.size - 4)
  text.push('\n')
}

fn add_suggestion(edit text: List<u8>, plan: Plan, suggestion: Suggestion) {
  text.extend("  ")
  plan.changes.write(edit text, suggestion.change)
  text.push(' ')
  match suggestion.slot {
    some(slot) => slot.write(edit text)
    none => text.extend("has no safe slot before the end of the year 9999")
  }

  text.push('\n')
}

// These aren't collisions, but a reader mustn't take "no collisions" to mean that they stay up.
inline fn add_knock_on(edit text: List<u8>, risks: Risks, change: ChangeId) {
  plan = risks.plan
  down = risks.reach.down(change)
  stops = plan.stops.at(change)
  if down.size == stops.size { return }

  text.extend("  ")
  plan.changes.write(edit text, change)
  text.extend(" also takes down ")
  if stops is [stopped] {
    for service in down {
      if service == stopped { continue }
      plan.services.write(edit text, service)
      text.extend(", ")
    }

    text.truncate(text.size - 2)
  } else {
    sorted_stops = stops.sorted()
    plan.services.write_all(edit text, down.filter(id => not sorted_has(sorted_stops, id)), ", ")
  }

  text.push('\n')
}

fn summary(plan: Plan, collision_count: Int) -> Text {
  changes = plan.changes.count().with_noun("change", "changes")
  services = plan.services.count().with_noun("service", "services")
  "{collision_count.with_noun("collision", "collisions")} among {changes} and {services}.\n"
}
