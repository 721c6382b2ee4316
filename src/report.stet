// Checks a plan, and writes its report.
import cores
import io
import ./batches
import ./meaning { has_no_breach, is_clear }
import ./plan { Plan }
import ./risks { Risks }
import ./safety { are_safe }
import ./slots { Suggestion }
import ./wording

// Where the report goes, a piece at a time.
pub trait Output { write(edit self, text: [u8]) fails io.Error }

pub data Outcome<T> {
  output: T,
  collision_count: Size,
  breach_count: Size,
  suggestions: List<Suggestion>,
}

// Writes the report while it's being worked out.
pub fn write_report<T: Output + Owned>(risks: Risks, take output: T) -> Outcome<T> {
  // Each slot is later and just as long, starts on a mark, breaks no rule that binds its change,
  // and is safe in every second with all that's booked then. Putting it into words is only tested.
  claim if succeeds { are_safe(risks.plan, result.suggestions) }

  // A plan is never called safe if any changes endanger a service, however many it takes.
  claim if succeeds and result.collision_count == 0 { is_clear(risks.plan) }

  // Nor is it if any change breaks a rule that binds it.
  claim if succeeds { (result.breach_count == 0) == has_no_breach(risks.plan) }

  var jobs = List.filled_by(risks.timetable.batches.count(), at => Job.check_batch(at))
  for first in 0..risks.plan.changes.count() by changes_per_job { jobs.push(:list_effects(first)) }

  var writer = cores.fold(
    jobs,
    :in_order,
    Writer { output },
    job => job.run(risks),
    (edit written, take piece) => written.add(risks, piece),
  )

  if writer.suggestions.size < risks.timetable.batches.count() { panic("every batch is checked") }
  proof if writer.collision_count == 0 {
    batches.clear_batches_make_a_clear_plan(risks.plan, risks.timetable)
  }

  if writer.has_effects { writer.output.write("\n") }
  writer.output.write(wording.last_line(risks.plan, writer.collision_count, risks.breach_count()))
  Outcome {
    output: take writer.output,
    collision_count: writer.collision_count,
    breach_count: risks.breach_count(),
    suggestions: take writer.settled,
  }
}

const changes_per_job = 2048

type Job = check_batch(Size) | list_effects(first: Size)

type Piece =
  | collisions(
    batch: Size,
    text: List<u8>,
    count: Size,
    suggestions: List<Suggestion>,
    advice: List<u8>,
  )
  | effects(List<u8>)

spec fn Piece.is_from(self, risks: Risks) -> Bool {
  :collisions(batch, _, count, suggestions, _) = self else return true
  changes = risks.timetable.batches.list(batch)
  batches.are_safe_among(risks.plan, changes, suggestions)
    and (count > 0 or batches.never_collide(risks.plan, changes))
}

fn Job.run(self, risks: Risks) -> Piece {
  claim result.is_from(risks)

  match self {
    :check_batch(at) => {
      (found, suggestions) = batches.check(risks, risks.timetable.batches.at(at))
      text = wording.collision_sections(risks, found)
      lines = wording.slot_lines(risks.plan, suggestions)
      :collisions(at, text, found.size, suggestions, lines)
    }
    :list_effects(first) => {
      :effects(
        wording.effect_lines(risks, first, min(first + changes_per_job, risks.plan.changes.count()))
      )
    }
  }
}

type Writer<T> {
  output: T,
  collision_count: Size = 0,
  suggestions: List<List<Suggestion>> = [],  // For each batch so far.
  advice: List<u8> = copy wording.slot_heading.bytes,
  has_effects: Bool = false,
  settled: List<Suggestion> = [],  // Those that have been written.
}

spec fn Writer.is_sound<T>(self, risks: Risks) -> Bool {
  opaque
  batches.are_checked(risks.plan, risks.timetable, @suggestions)
    and are_safe(risks.plan, @settled)
    and every batch in 0..@suggestions.size {
      @collision_count > 0 or batches.never_collide(risks.plan, risks.timetable.batches.list(batch))
    }
}

// A section that has no lines is left out, heading and all.
fn Writer.add<T: Output>(edit self, risks: Risks, take piece: Piece) {
  claim if (old self).is_sound(risks) and piece.is_from(risks) { @is_sound(risks) }

  match take piece {
    :collisions(batch, text, count, suggestions, lines) => {
      if batch != @suggestions.size { panic("the batches come in order") }
      if count > 0 { @output.write(text) }
      @collision_count += count
      @suggestions.push(suggestions)
      @advice.append(lines)
      if @suggestions.size == risks.timetable.batches.count()
          and @collision_count + risks.breach_count() > 0 {
        if not risks.breaches.is_empty() {
          @output.write(wording.breach_heading)
          @output.write(wording.breach_lines(risks.plan, risks.breaches))
          @output.write("\n")
        }

        @settled = batches.settle(risks, risks.timetable, @suggestions)
        @write_advice(risks.plan)
      }
    }
    :effects(text) => if not text.is_empty() {
      if not replace(edit @has_effects, true) { @output.write(wording.effect_heading) }

      @output.write(text)
    }
  }
}

// The batches have worded their own suggestions already, and those usually stand.
fn Writer.write_advice<T: Output>(edit self, plan: Plan) {
  if @settled != @suggestions.flatten() {
    @advice.truncate(wording.slot_heading.size)
    @advice.append(wording.slot_lines(plan, @settled))
  }

  @advice.push('\n')
  @output.write(@advice)
}
