import random
import ./parser
import ./plain/checking
import ./plain/plans { format_window }
import ./plain/reading
import ./plan { Plan }
import ./random_plans {
  layered_plan, small_plan, wide_plan, with_crowd, with_extras, without_stand_ins,
}
import ./rows { lanes }
import ./samples { freeze }
import ./window { Time, last_time }

const bank_plan: [u8] = embed "../examples/bank.plan"

type Page { text: List<u8> = [] }

Page is Output {
  fn write(edit self, text: [u8]) { @text.extend(text) }
}

// Returns the report's text, and the suggestions that come with it.
fn report_on(take plan: Plan) -> (Text, List<Suggestion>) {
  outcome = write_report(Risks(plan), Page {})
  (outcome.output.text.utf8_lossy(), outcome.suggestions)
}

// It's given one plan, in the program's form and in the plain version's.
fn expect_plain_report(take packed: Plan, plain: plans.Plan) {
  expect report_on(packed).0 == checking.report(plain)
}

// Each version reads the plan for itself.
fn expect_plain_report_on_text(input: [u8]) {
  expect_plain_report(parser.parse(input), reading.parse(input))
}

// Returns the lines of the section on slots, and all the other sections.
fn split_off_slots(report: Str) -> (Text, Text) {
  (before, rest) = report.cut_text("Later slots to try:\n")
  (slots, after) = (rest else "").cut_text("\n\n")
  (slots, "{before}{after else ""}")
}

// One change, which a freeze moves. That may last until about as late as a slot can start, and
// hours may be in the way too.
fn cornered_plan(seed: u64, rounding: Bool = false) -> plans.Plan {
  var rng = random.new(seed)
  var plan =
    with_extras(without_stand_ins(layered_plan(seed)), seed, hours: true, rounding: rounding)
  if rng.chance(0.5) { plan.rules.clear() }
  plan.changes.truncate(1)
  planned = plan.changes[0].window
  room = planned.end - planned.start + rng.between(-600, 3600)
  end: Time = if rng.chance(0.5) { last_time - room } else { planned.end }
  plan.rules.push(freeze(planned.start, end))
  plan
}

test "the example's report is the plain version's" { expect_plain_report_on_text(bank_plan) }

test "a small plan's report is the plain version's" (seed: u64) {
  expect_plain_report_on_text(without_stand_ins(small_plan(seed)).text())
}

test "a layered plan's report is the plain version's" (seed: u64) {
  expect_plain_report_on_text(without_stand_ins(layered_plan(seed)).text())
}

test "a wide plan's report is the plain version's" (seed: u64) {
  set_time_limit(120s)
  expect_plain_report_on_text(without_stand_ins(wide_plan(seed)).text())
}

test "a plan with freezes gets the plain version's report" (seed: u64) {
  plan = without_stand_ins(each(small_plan(seed), layered_plan(seed)))
  expect_plain_report_on_text(with_extras(plan, seed, freezes: true).text())
}

test "a plan with hours gets the plain version's report" (seed: u64) {
  set_time_limit(120s)
  drawn = without_stand_ins(each(small_plan(seed), layered_plan(seed)))
  plan = with_extras(drawn, seed, freezes: true, margin: each(false, true), hours: true)
  expect_plain_report_on_text(plan.text())
}

test "a plan with a margin gets the plain version's report" (seed: u64) {
  drawn = each(small_plan(seed), layered_plan(seed))
  plan = with_extras(drawn, seed, freezes: each(false, true), margin: true)
  expect_plain_report(plan.packed(), plan)
}

test "a plan with marks gets the plain version's report" (seed: u64) {
  drawn = each(small_plan(seed), layered_plan(seed))
  has_calendar = each(false, true)
  plan = with_extras(drawn, seed, freezes: has_calendar, margin: has_calendar, rounding: true)
  expect_plain_report(plan.packed(), plan)
}

test "a plan with marks and hours gets the plain version's report" (seed: u64) {
  set_time_limit(120s)
  drawn = without_stand_ins(each(small_plan(seed), layered_plan(seed)))
  plan = with_extras(drawn, seed, freezes: true, margin: true, hours: true, rounding: true)
  expect_plain_report_on_text(plan.text())
}

test "a plan with a crowd of services that share needs gets the plain version's report" (
  seed: u64,
) {
  set_time_limit(120s)
  drawn = with_crowd(each(small_plan(seed), layered_plan(seed)), seed)
  plan = each(drawn, with_extras(drawn, seed, freezes: true, margin: true))
  expect_plain_report(plan.packed(), plan)
}

test "a plan with little room for a slot gets the plain version's report" (seed: u64) {
  set_time_limit(120s)
  expect_plain_report_on_text(cornered_plan(seed, rounding: each(false, true)).text())
}

test "a wide plan with freezes gets the plain version's report" {
  set_time_limit(120s)
  seed: u64 = each(1, 2, 3, 4)
  plan = without_stand_ins(wide_plan(seed))
  expect_plain_report_on_text(with_extras(plan, seed, freezes: true).text())
}

test "a wide plan fills a strip with changes that move, and with those that stop several" {
  plan = without_stand_ins(wide_plan(each(1, 2, 3, 4)))
  risks = Risks(plan.packed())
  expect batches.check(risks, risks.timetable.batches.at(0)).1.size > lanes
  expect plan.changes.count(change => change.stops.size > 1) > lanes
}

test "a change is only told that it has no safe slot at all if it has none" (seed: u64) {
  text = cornered_plan(seed).text()
  unrounded = split_off_slots(report_on(parser.parse(text)).0).0
  expect not unrounded.is_empty() and not unrounded.contains("mark")
  for minutes in [1, 2, 3, 4, 5, 6, 10, 12, 15, 20, 30, 60] {
    rounded = parser.parse("{text}round slots to {minutes} minutes\n")
    line = split_off_slots(report_on(rounded).0).0
    expect not line.is_empty()
    if not line.contains("no safe slot") { continue }
    expect line.contains("no safe slot on a {minutes}-minute mark ")
    if unrounded.contains("no safe slot") {
      expect line.replace(" on a {minutes}-minute mark", "") == unrounded
    }
  }
}

test "rounding changes nothing but the slots" (seed: u64) {
  has_calendar = each(false, true)
  plan = with_extras(layered_plan(seed), seed, freezes: has_calendar, margin: has_calendar)
  (text, suggestions) = report_on(plan.packed())
  (rounded_text, rounded_suggestions) = report_on(with_extras(plan, seed, rounding: true).packed())
  expect split_off_slots(rounded_text).1 == split_off_slots(text).1
  expect rounded_suggestions.size == suggestions.size
}

// The claim about slots is about those that are returned.
test "the slots that are written are those that are returned" (seed: u64) {
  plan = layered_plan(seed)
  (text, suggestions) = report_on(plan.packed())
  lines = suggestions.map(suggestion => {
    slot = suggestion.slot else panic("a random plan always has room")
    "  {plan.changes[suggestion.change].name} {format_window(slot)}"
  })

  expect split_off_slots(text).0 == lines.join("\n")
}
