// Checks a plan, and writes its report.
import cores
import io
import ./batches
import ./meaning { has_no_breach, is_clear }
import ./risks { Risks }
import ./safety { are_safe }
import ./slots { Suggestion }
import ./wording

// Where the report goes, a piece at a time.
pub trait Output { write(edit self, text: [u8]) fails io.Error }

pub data Outcome<T> {
  output: T,
  collision_count: Size,
  breach_count: Size,
  suggestions: List<Suggestion>,
}

// Writes the report while it's being worked out.
pub fn write_report<T: Output + Owned>(risks: Risks, take output: T) -> Outcome<T> {
  // Each slot is later and just as long, starts on a mark, breaks no rule that binds its change,
  // and is safe in every second with all that's booked then. Putting it into words is only tested.
  claim if succeeds { are_safe(risks.plan, result.suggestions) }

  // A plan is never called safe if any changes endanger a service, however many it takes.
  claim if succeeds and result.collision_count == 0 { is_clear(risks.plan) }

  // Nor is it if any change breaks a rule that binds it.
  claim if succeeds { (result.breach_count == 0) == has_no_breach(risks.plan) }

  // These are the report's sections, in order. One that has no lines is left out, heading and all.
  var jobs = List.filled_by(risks.timetable.batches.count(), batch => Job.collisions(batch))
  jobs.push(:breaches)
  jobs.push(:slots)
  for first in 0..risks.plan.changes.count() by changes_per_job { jobs.push(:effects(first)) }

  var writer = cores.fold(
    jobs,
    :in_order,
    Writer { output },
    job => job.run(risks),
    (edit written, take passage) => written.add(risks, passage),
  )

  if writer.proposals.by_batch.size < risks.timetable.batches.count() {
    panic("every batch is checked")
  }

  proof if writer.collision_count == 0 {
    batches.clear_batches_make_a_clear_plan(risks.plan, risks.timetable)
  }

  if writer.has_effects { writer.output.write("\n") }
  writer.output.write(wording.last_line(risks.plan, writer.collision_count, risks.breach_count()))
  Outcome {
    output: take writer.output,
    collision_count: writer.collision_count,
    breach_count: risks.breach_count(),
    suggestions: take writer.suggestions,
  }
}

const changes_per_job = 2048

// A part of the report, which any core can work out ahead of its turn.
type Job = collisions(batch: Size) | breaches | slots | effects(first_change: Size)

// What a job leaves for the writer. The slots depend on every batch, so they wait for their turn.
type Passage = collisions(CheckedBatch) | breaches(List<u8>) | slots | effects(List<u8>)

type CheckedBatch {
  number: Size,
  collision_count: Size,
  collision_text: List<u8>,
  suggestions: List<Suggestion>,
  slot_lines: List<u8>,
}

spec fn CheckedBatch.is_sound(self, risks: Risks) -> Bool {
  changes = risks.timetable.batches.list(@number)
  batches.are_safe_among(risks.plan, changes, @suggestions)
    and (@collision_count > 0 or batches.never_collide(risks.plan, changes))
}

spec fn Passage.is_sound(self, risks: Risks) -> Bool {
  :collisions(batch) = self else return true
  batch.is_sound(risks)
}

fn Job.run(self, risks: Risks) -> Passage {
  claim result.is_sound(risks)

  match self {
    :collisions(batch) => :collisions(check_batch(risks, batch))
    :breaches => :breaches(wording.breach_lines(risks.plan, risks.breaches))
    :slots => :slots
    :effects(first) => {
      end = min(first + changes_per_job, risks.plan.changes.count())
      :effects(wording.effect_lines(risks, first, end))
    }
  }
}

fn check_batch(risks: Risks, number: Size) -> CheckedBatch {
  claim result.is_sound(risks)

  (collisions, suggestions) = batches.check(risks, risks.timetable.batches.at(number))
  CheckedBatch {
    number,
    collision_count: collisions.size,
    collision_text: wording.collision_sections(risks, collisions),
    slot_lines: wording.slot_lines(risks.plan, suggestions),
    suggestions,
  }
}

// The slots that the batches have found by themselves, and their lines. These usually stand, but
// not if one runs into a later batch.
type Proposals { by_batch: List<List<Suggestion>> = [], lines: List<u8> = [] }

type Writer<T> {
  output: T,
  collision_count: Size = 0,
  proposals: Proposals = Proposals {},
  suggestions: List<Suggestion> = [],  // Those that have been written.
  has_effects: Bool = false,
}

spec fn Writer.is_sound<T>(self, risks: Risks) -> Bool {
  opaque
  batches.are_checked(risks.plan, risks.timetable, @proposals.by_batch)
    and are_safe(risks.plan, @suggestions)
    and every batch in 0..@proposals.by_batch.size {
      @collision_count > 0 or batches.never_collide(risks.plan, risks.timetable.batches.list(batch))
    }
}

fn Writer.add<T: Output>(edit self, risks: Risks, take passage: Passage) {
  claim if (old self).is_sound(risks) and passage.is_sound(risks) { @is_sound(risks) }

  match take passage {
    :collisions(batch) => @write_collisions(batch)
    :breaches(lines) => write_section(edit @output, wording.breach_heading, lines)
    :slots => @write_slots(risks)
    :effects(lines) => @write_effects(lines)
  }
}

// The batch's slots are kept until their section comes.
fn Writer.write_collisions<T: Output>(edit self, take batch: CheckedBatch) {
  if batch.number != @proposals.by_batch.size { panic("the batches come in order") }
  if batch.collision_count > 0 { @output.write(batch.collision_text) }
  @collision_count += batch.collision_count
  @proposals.by_batch.push(take batch.suggestions)
  @proposals.lines.append(take batch.slot_lines)
}

fn Writer.write_slots<T: Output>(edit self, risks: Risks) {
  @suggestions = batches.settle(risks, risks.timetable, @proposals.by_batch)
  var lines = @proposals.lines.take()
  if @suggestions != @proposals.by_batch.flatten() {
    lines = wording.slot_lines(risks.plan, @suggestions)
  }

  write_section(edit @output, wording.slot_heading, lines)
}

// This section comes in many parts, so it's closed after the last.
fn Writer.write_effects<T: Output>(edit self, lines: [u8]) {
  if lines.is_empty() { return }
  if not replace(edit @has_effects, true) { @output.write(wording.effect_heading) }
  @output.write(lines)
}

fn write_section<T: Output>(edit output: T, heading: Str, lines: [u8]) {
  if lines.is_empty() { return }
  output.write(heading)
  output.write(lines)
  output.write("\n")
}
