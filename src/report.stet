// Checks a plan, and words what it finds.
import cores
import io
import ./batches
import ./breaches { Breach }
import ./calendar { most_days_later }
import ./chains { Collision }
import ./meaning { has_no_breach, is_clear }
import ./plan { ChangeId, Plan }
import ./risks { Risks }
import ./rounding { no_rounding }
import ./safety { are_safe }
import ./sets { sorted_has }
import ./slots { Suggestion }
import ./timestamps { write_window }

// Where the report goes, a piece at a time.
pub trait Output { write(edit self, text: [u8]) fails io.Error }

pub data Outcome<T> {
  output: T,
  collision_count: Size,
  breach_count: Size,
  suggestions: List<Suggestion>,
}

// Writes the report while it's being worked out.
pub fn write_report<T: Output + Owned>(risks: Risks, take output: T) -> Outcome<T> {
  // Each slot is later and just as long, starts on a mark, breaks no rule that binds its change,
  // and is safe in every second with all that's booked then. Putting it into words is only tested.
  claim if succeeds { are_safe(risks.plan, result.suggestions) }

  // A plan is never called safe if any changes endanger a service, however many it takes.
  claim if succeeds and result.collision_count == 0 { is_clear(risks.plan) }

  // Nor is it if any change breaks a rule that binds it.
  claim if succeeds { (result.breach_count == 0) == has_no_breach(risks.plan) }

  var jobs = List.filled_by(risks.timetable.batches.count(), at => Job.check_batch(at))
  for first in 0..risks.plan.changes.count() by changes_per_job { jobs.push(:list_effects(first)) }

  var writer = cores.fold(
    jobs,
    :in_order,
    Writer { output },
    job => job.run(risks),
    (edit written, take piece) => written.add(risks, piece),
  )

  if writer.suggestions.size < risks.timetable.batches.count() { panic("every batch is checked") }
  proof if writer.collision_count == 0 {
    batches.clear_batches_make_a_clear_plan(risks.plan, risks.timetable)
  }

  if writer.has_effects { writer.output.write("\n") }
  writer.output.write(summary(risks.plan, writer.collision_count, risks.breach_count()))
  Outcome {
    output: take writer.output,
    collision_count: writer.collision_count,
    breach_count: risks.breach_count(),
    suggestions: take writer.settled,
  }
}

const changes_per_job = 2048

type Job = check_batch(Size) | list_effects(first: Size)

type Piece =
  | collisions(
    batch: Size,
    text: List<u8>,
    count: Size,
    suggestions: List<Suggestion>,
    advice: List<u8>,
  )
  | effects(List<u8>)

spec fn Piece.is_from(self, risks: Risks) -> Bool {
  :collisions(batch, _, count, suggestions, _) = self else return true
  changes = risks.timetable.batches.list(batch)
  batches.are_safe_among(risks.plan, changes, suggestions)
    and (count > 0 or batches.never_collide(risks.plan, changes))
}

fn Job.run(self, risks: Risks) -> Piece {
  claim result.is_from(risks)

  match self {
    :check_batch(at) => {
      (found, suggestions) = batches.check(risks, risks.timetable.batches.at(at))
      var text = List<u8>()
      text.reserve_exact(found.sum(collision => 64 * collision.chains.size))
      for collision in found { add_collision(edit text, risks, collision) }
      lines = advice(risks.plan, suggestions)
      :collisions(at, text, found.size, suggestions, lines)
    }
    :list_effects(first) => {
      :effects(
        knock_on_effects(risks, first, min(first + changes_per_job, risks.plan.changes.count()))
      )
    }
  }
}

const advice_heading = "Later slots to try:\n"

type Writer<T> {
  output: T,
  collision_count: Size = 0,
  suggestions: List<List<Suggestion>> = [],  // For each batch so far.
  advice: List<u8> = copy advice_heading.bytes,
  has_effects: Bool = false,
  settled: List<Suggestion> = [],  // Those that have been written.
}

spec fn Writer.is_sound<T>(self, risks: Risks) -> Bool {
  opaque
  batches.are_checked(risks.plan, risks.timetable, @suggestions)
    and are_safe(risks.plan, @settled)
    and every batch in 0..@suggestions.size {
      @collision_count > 0 or batches.never_collide(risks.plan, risks.timetable.batches.list(batch))
    }
}

// A section that has no lines is left out, heading and all.
fn Writer.add<T: Output>(edit self, risks: Risks, take piece: Piece) {
  claim if (old self).is_sound(risks) and piece.is_from(risks) { @is_sound(risks) }

  match take piece {
    :collisions(batch, text, count, suggestions, lines) => {
      if batch != @suggestions.size { panic("the batches come in order") }
      if count > 0 { @output.write(text) }
      @collision_count += count
      @suggestions.push(suggestions)
      @advice.append(lines)
      if @suggestions.size == risks.timetable.batches.count()
          and @collision_count + risks.breach_count() > 0 {
        if not risks.breaches.is_empty() {
          @output.write(breach_section(risks.plan, risks.breaches))
        }

        @settled = batches.settle(risks, risks.timetable, @suggestions)
        @write_advice(risks.plan)
      }
    }
    :effects(text) => if not text.is_empty() {
      if not replace(edit @has_effects, true) {
        @output.write("Down under one change alone, and taken as planned:\n")
      }

      @output.write(text)
    }
  }
}

fn breach_section(plan: Plan, breaches: [Breach]) -> List<u8> {
  var text = copy "Outside the calendar:\n".bytes
  for breach in breaches {
    text.extend("  ")
    plan.changes.write(edit text, breach.change)
    text.extend(" breaks ")
    plan.rule_names.write(edit text, breach.binding.rule)
    if breach.binding.through is some(service) {
      text.extend(" for ")
      plan.services.write(edit text, service)
    }

    text.push('\n')
  }

  text.push('\n')
  text
}

// The batches have worded their own suggestions already, and those usually stand.
fn Writer.write_advice<T: Output>(edit self, plan: Plan) {
  if @settled != @suggestions.flatten() {
    @advice.truncate(advice_heading.size)
    @advice.append(advice(plan, @settled))
  }

  @advice.push('\n')
  @output.write(@advice)
}

fn advice(plan: Plan, suggestions: [Suggestion]) -> List<u8> {
  var text = List<u8>()
  for suggestion in suggestions { add_suggestion(edit text, plan, suggestion) }
  text
}

simd fn add_collision(edit text: List<u8>, risks: Risks, collision: Collision) {
  plan = risks.plan
  text.extend("Collision of ")
  plan.changes.write_all(edit text, collision.changes, " + ")
  text.push(' ')
  write_window(edit text, collision.window)
  text.extend("\n  Endangered: ")
  plan.services.write_all(edit text, collision.services, ", ")
  text.extend("\n  Chains:\n    ")
  for step in collision.chains {
    plan.services.write(edit text, step.service)
    match step.cause {
      some(:requires(_)) => text.extend(" -> ")
      none => text.extend(" (see above)\n    ")
      some(:stopped_by(change)) => {
        text.extend(" (stopped by ")
        plan.changes.write(edit text, change)
        text.extend(")\n    ")
      }
      some(:no_alternative(need)) => {
        for at, link in risks.graph.alternatives(need) {
          if at == 0 { text.extend(" -> ") } else { text.extend(" | ") }
          plan.services.write(edit text, link.provider)
        }

        text.extend("\n    ")
      }
    }
  }

  // A blank line takes the place of the indent for another chain.
  text.truncate(text.size - 4)
  text.push('\n')
}

fn add_suggestion(edit text: List<u8>, plan: Plan, suggestion: Suggestion) {
  text.extend("  ")
  plan.changes.write(edit text, suggestion.change)
  text.push(' ')
  match suggestion.slot {
    some(slot) => write_window(edit text, slot)
    none => {
      text.extend("has no safe slot ")

      // Only marks were tried, so there may be a safe slot between two of them.
      if plan.rounding != no_rounding { text.extend("on a {plan.rounding / 60}-minute mark ") }
      if suggestion.has_hours {
        text.extend("within its hours in the next {most_days_later} days")
      } else {
        text.extend("before the end of the year 9999")
      }
    }
  }

  text.push('\n')
}

// These aren't collisions, but a reader mustn't take "no collisions" to mean that they stay up.
simd fn knock_on_effects(risks: Risks, first: Size, end: Size) -> List<u8> {
  // Picking the changes first takes no branch, so the reads of their reaches overlap.
  var picked = List.filled(end - first, ChangeId(0)), count: Size = 0
  for change in ChangeId(first)..ChangeId(end) {
    down = risks.reach.down(change)
    down.prefetch(0)
    picked[count] = change
    count += Int(down.size > risks.plan.stops.at(change).size)
  }

  var text = List<u8>()
  text.reserve_exact(256 * count)
  for change in picked[..count] { add_knock_on(edit text, risks, change) }
  text
}

inline fn add_knock_on(edit text: List<u8>, risks: Risks, change: ChangeId) {
  plan = risks.plan
  down = risks.reach.down(change)
  stops = plan.stops.at(change)
  text.extend("  ")
  plan.changes.write(edit text, change)
  text.extend(" also takes down ")
  if stops is [stopped] {
    for service in down {
      if service == stopped { continue }
      plan.services.write(edit text, service)
      text.extend(", ")
    }

    text.truncate(text.size - 2)
  } else {
    sorted_stops = stops.sorted()
    plan.services.write_all(edit text, down.filter(id => not sorted_has(sorted_stops, id)), ", ")
  }

  text.push('\n')
}

fn summary(plan: Plan, collision_count: Int, breach_count: Int) -> Text {
  var found = collision_count.with_noun("collision", "collisions")
  if not plan.rules.is_empty() {
    found.add(" and {breach_count.with_noun("breach", "breaches")}")
  }

  changes = plan.changes.count().with_noun("change", "changes")
  services = plan.services.count().with_noun("service", "services")
  "{found} among {changes} and {services}.\n"
}
