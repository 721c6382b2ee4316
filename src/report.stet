// Checks a plan, and words what it finds.
import cores
import io
import ./batches
import ./chains { Collision }
import ./plan { ChangeId, Plan }
import ./risks { Risks }
import ./sets { sorted_has }
import ./slots { Suggestion }

// Where the report goes, a piece at a time.
pub trait Output { write(edit self, text: [u8]) fails io.Error }

// Writes the report while it's being worked out. Returns the output, and the number of collisions.
pub fn write_report<T: Output + Owned>(risks: Risks, take output: T) -> (T, Size) {
  // Each batch has to set up some space for every service and link, so it mustn't be too small.
  divided = batches.divide(risks, (risks.graph.size() + risks.graph.links.size) / 32)
  var progress = cores.fold(
    divided,
    :in_order,
    Progress { output },
    batch => {
      (found, suggestions) = batches.check(risks, batch)
      var text = List<u8>()
      for collision in found { add_collision(edit text, risks, collision) }
      (text, found.size, suggestions)
    },
    (edit progress, take outcome) => {
      if outcome.1 > 0 { progress.output.write(outcome.0) }
      progress.collision_count += outcome.1
      progress.suggestions.push(take outcome.2)
    },
  )

  var advice = List<u8>()
  for suggestion in batches.settle(risks, divided, progress.suggestions) {
    add_suggestion(edit advice, risks.plan, suggestion)
  }

  progress.write_lines("Later slots to try:\n", advice)
  progress.end_section()

  change_count = risks.plan.changes.count()
  progress = cores.fold(
    List.filled_by(change_count.ceil_div(changes_per_piece), piece => piece * changes_per_piece),
    :in_order,
    progress,
    first => knock_on_effects(risks, first, min(first + changes_per_piece, change_count)),
    (edit written, take lines) => {
      written.write_lines("Down under one change alone, and taken as planned:\n", lines)
    },
  )

  progress.end_section()
  progress.output.write(summary(risks.plan, progress.collision_count))
  (take progress.output, progress.collision_count)
}

const changes_per_piece = 2048

type Progress<T> {
  output: T,
  collision_count: Size = 0,
  suggestions: List<List<Suggestion>> = [],  // For each batch.
  is_in_section: Bool = false,
}

// A section that has no lines is left out, heading and all.
fn Progress.write_lines<T: Output>(edit self, heading: Str, lines: [u8]) {
  if lines.is_empty() { return }
  if not replace(edit @is_in_section, true) { @output.write(heading) }
  @output.write(lines)
}

fn Progress.end_section<T: Output>(edit self) {
  if replace(edit @is_in_section, false) { @output.write("\n") }
}

simd fn add_collision(edit text: List<u8>, risks: Risks, collision: Collision) {
  plan = risks.plan
  text.extend("Collision of ")
  plan.changes.write_all(edit text, collision.changes, " + ")
  text.push(' ')
  collision.window.write(edit text)
  text.extend("\n  Endangered: ")
  plan.services.write_all(edit text, collision.services, ", ")
  text.extend("\n  Chains:\n    ")
  for step in collision.chains {
    plan.services.write(edit text, step.service)
    match step.cause {
      some(:requires(_)) => text.extend(" -> ")
      none => text.extend(" (see above)\n    ")
      some(:stopped_by(change)) => {
        text.extend(" (stopped by ")
        plan.changes.write(edit text, change)
        text.extend(")\n    ")
      }
      some(:no_alternative(need)) => {
        for at, link in risks.graph.alternatives(need) {
          if at == 0 { text.extend(" -> ") } else { text.extend(" | ") }
          plan.services.write(edit text, link.provider)
        }

        text.extend("\n    ")
      }
    }
  }

  // A blank line takes the place of the indent for another chain.
  text.truncate(text.size - 4)
  text.push('\n')
}

fn add_suggestion(edit text: List<u8>, plan: Plan, suggestion: Suggestion) {
  text.extend("  ")
  plan.changes.write(edit text, suggestion.change)
  text.push(' ')
  match suggestion.slot {
    some(slot) => slot.write(edit text)
    none => text.extend("has no safe slot before the end of the year 9999")
  }

  text.push('\n')
}

// These aren't collisions, but a reader mustn't take "no collisions" to mean that they stay up.
simd fn knock_on_effects(risks: Risks, first: Size, end: Size) -> List<u8> {
  var text = List<u8>()
  for change in first..end { add_knock_on(edit text, risks, ChangeId(change)) }
  text
}

inline fn add_knock_on(edit text: List<u8>, risks: Risks, change: ChangeId) {
  plan = risks.plan
  down = risks.reach.down(change)
  stops = plan.stops.at(change)
  if down.size == stops.size { return }

  text.extend("  ")
  plan.changes.write(edit text, change)
  text.extend(" also takes down ")
  if stops is [stopped] {
    for service in down {
      if service == stopped { continue }
      plan.services.write(edit text, service)
      text.extend(", ")
    }

    text.truncate(text.size - 2)
  } else {
    sorted_stops = stops.sorted()
    plan.services.write_all(edit text, down.filter(id => not sorted_has(sorted_stops, id)), ", ")
  }

  text.push('\n')
}

fn summary(plan: Plan, collision_count: Int) -> Text {
  changes = plan.changes.count().with_noun("change", "changes")
  services = plan.services.count().with_noun("service", "services")
  "{collision_count.with_noun("collision", "collisions")} among {changes} and {services}.\n"
}
