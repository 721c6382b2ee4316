// Puts what's been found into the report's words.
import ./breaches { Breach }
import ./calendar { most_days_later }
import ./chains { Collision }
import ./plan { ChangeId, Plan }
import ./risks { Risks }
import ./rounding { no_rounding }
import ./sets { sorted_has }
import ./slots { Suggestion }
import ./timestamps { write_window }

pub const breach_heading = "Outside the calendar:\n"
pub const slot_heading = "Later slots to try:\n"
pub const effect_heading = "Down under one change alone, and taken as planned:\n"

// Each collision is a section of its own, with a blank line after it.
pub fn collision_sections(risks: Risks, collisions: [Collision]) -> List<u8> {
  var text = List<u8>()
  text.reserve_exact(collisions.sum(collision => 64 * collision.chains.size))
  for collision in collisions { add_collision(edit text, risks, collision) }
  text
}

simd fn add_collision(edit text: List<u8>, risks: Risks, collision: Collision) {
  plan = risks.plan
  text.extend("Collision of ")
  plan.changes.write_all(edit text, collision.changes, " + ")
  text.push(' ')
  write_window(edit text, collision.window)
  text.extend("\n  Endangered: ")
  plan.services.write_all(edit text, collision.services, ", ")
  text.extend("\n  Chains:\n    ")
  for step in collision.chains {
    plan.services.write(edit text, step.service)
    match step.cause {
      some(:requires(_)) => text.extend(" -> ")
      none => text.extend(" (see above)\n    ")
      some(:stopped_by(change)) => {
        text.extend(" (stopped by ")
        plan.changes.write(edit text, change)
        text.extend(")\n    ")
      }
      some(:no_alternative(need)) => {
        for at, link in risks.graph.alternatives(need) {
          if at == 0 { text.extend(" -> ") } else { text.extend(" | ") }
          plan.services.write(edit text, link.provider)
        }

        text.extend("\n    ")
      }
    }
  }

  // A blank line takes the place of the indent for another chain.
  text.truncate(text.size - 4)
  text.push('\n')
}

pub fn breach_lines(plan: Plan, breaches: [Breach]) -> List<u8> {
  var text = List<u8>()
  for breach in breaches {
    text.extend("  ")
    plan.changes.write(edit text, breach.change)
    text.extend(" breaks ")
    plan.rule_names.write(edit text, breach.binding.rule)
    if breach.binding.through is some(service) {
      text.extend(" for ")
      plan.services.write(edit text, service)
    }

    text.push('\n')
  }

  text
}

pub fn slot_lines(plan: Plan, suggestions: [Suggestion]) -> List<u8> {
  var text = List<u8>()
  for suggestion in suggestions { add_suggestion(edit text, plan, suggestion) }
  text
}

fn add_suggestion(edit text: List<u8>, plan: Plan, suggestion: Suggestion) {
  text.extend("  ")
  plan.changes.write(edit text, suggestion.change)
  text.push(' ')
  match suggestion.slot {
    some(slot) => write_window(edit text, slot)
    none => {
      text.extend("has no safe slot ")

      // Only marks were tried, so there may be a safe slot between two of them.
      if plan.rounding != no_rounding { text.extend("on a {plan.rounding / 60}-minute mark ") }
      if suggestion.has_hours {
        text.extend("within its hours in the next {most_days_later} days")
      } else {
        text.extend("before the end of the year 9999")
      }
    }
  }

  text.push('\n')
}

// These aren't collisions, but a reader mustn't take "no collisions" to mean that they stay up.
pub simd fn effect_lines(risks: Risks, first: Size, end: Size) -> List<u8> {
  // Picking the changes first takes no branch, so the reads of their reaches overlap.
  var picked = List.filled(end - first, ChangeId(0)), count: Size = 0
  for change in ChangeId(first)..ChangeId(end) {
    down = risks.reach.down(change)
    down.prefetch(0)
    picked[count] = change
    count += Int(down.size > risks.plan.stops.at(change).size)
  }

  var text = List<u8>()
  text.reserve_exact(256 * count)
  for change in picked[..count] { add_knock_on(edit text, risks, change) }
  text
}

inline fn add_knock_on(edit text: List<u8>, risks: Risks, change: ChangeId) {
  plan = risks.plan
  down = risks.reach.down(change)
  stops = plan.stops.at(change)
  text.extend("  ")
  plan.changes.write(edit text, change)
  text.extend(" also takes down ")
  if stops is [stopped] {
    for service in down {
      if service == stopped { continue }
      plan.services.write(edit text, service)
      text.extend(", ")
    }

    text.truncate(text.size - 2)
  } else {
    sorted_stops = stops.sorted()
    plan.services.write_all(edit text, down.filter(id => not sorted_has(sorted_stops, id)), ", ")
  }

  text.push('\n')
}

pub fn last_line(plan: Plan, collision_count: Int, breach_count: Int) -> Text {
  var found = collision_count.with_noun("collision", "collisions")
  if not plan.rules.is_empty() {
    found.add(" and {breach_count.with_noun("breach", "breaches")}")
  }

  changes = plan.changes.count().with_noun("change", "changes")
  services = plan.services.count().with_noun("service", "services")
  "{found} among {changes} and {services}.\n"
}
