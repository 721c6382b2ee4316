import random
import ./parser
import ./plain/checking
import ./plain/plans { format_window }
import ./plain/reading
import ./random_plans {
  layered_plan, small_plan, wide_plan, with_crowd, with_extras, without_stand_ins,
}
import ./rows { lanes }
import ./window { Window, last_time }

const bank_plan: [u8] = embed "../examples/bank.plan"

type Page { text: List<u8> = [] }

Page is Output {
  fn write(edit self, text: [u8]) { @text.extend(text) }
}

fn expect_plain_report(input: [u8]) {
  page = write_report(Risks(parser.parse(input)), Page {}).output
  expect page.text.utf8_lossy() == checking.report(reading.parse(input))
}

test "the example's report is the plain version's" { expect_plain_report(bank_plan) }

test "a small plan's report is the plain version's" (seed: u64) {
  expect_plain_report(without_stand_ins(small_plan(seed)).text())
}

test "a layered plan's report is the plain version's" (seed: u64) {
  expect_plain_report(without_stand_ins(layered_plan(seed)).text())
}

test "a wide plan's report is the plain version's" (seed: u64) {
  set_time_limit(120s)
  expect_plain_report(without_stand_ins(wide_plan(seed)).text())
}

test "a plan with a calendar gets the plain version's report" (seed: u64) {
  plan = without_stand_ins(each(small_plan(seed), layered_plan(seed)))
  expect_plain_report(with_extras(plan, seed, freezes: true).text())
}

test "a plan with hours gets the plain version's report" (seed: u64) {
  set_time_limit(120s)
  drawn = without_stand_ins(each(small_plan(seed), layered_plan(seed)))
  plan = with_extras(drawn, seed, freezes: true, margin: each(false, true), hours: true)
  expect_plain_report(plan.text())
}

test "a plan with a margin gets the plain version's report" (seed: u64) {
  drawn = each(small_plan(seed), layered_plan(seed))
  plan = with_extras(drawn, seed, freezes: each(false, true), margin: true)
  page = write_report(Risks(plan.packed()), Page {}).output
  expect page.text.utf8_lossy() == checking.report(plan)
}

test "a plan with marks gets the plain version's report" (seed: u64) {
  drawn = each(small_plan(seed), layered_plan(seed))
  has_calendar = each(false, true)
  plan = with_extras(drawn, seed, freezes: has_calendar, margin: has_calendar, rounding: true)
  page = write_report(Risks(plan.packed()), Page {}).output
  expect page.text.utf8_lossy() == checking.report(plan)
}

test "a plan with marks and hours gets the plain version's report" (seed: u64) {
  set_time_limit(120s)
  drawn = without_stand_ins(each(small_plan(seed), layered_plan(seed)))
  plan = with_extras(drawn, seed, freezes: true, margin: true, hours: true, rounding: true)
  expect_plain_report(plan.text())
}

test "a plan with a crowd of services that share needs gets the plain version's report" (
  seed: u64,
) {
  set_time_limit(120s)
  drawn = with_crowd(each(small_plan(seed), layered_plan(seed)), seed)
  plan = each(drawn, with_extras(drawn, seed, freezes: true, margin: true))
  page = write_report(Risks(plan.packed()), Page {}).output
  expect page.text.utf8_lossy() == checking.report(plan)
}

// One change, which a freeze moves. That may last until about as late as a slot can start, and
// hours may be in the way too.
fn cornered_plan(seed: u64, rounding: Bool = false) -> plans.Plan {
  var rng = random.new(seed)
  var plan =
    with_extras(without_stand_ins(layered_plan(seed)), seed, hours: true, rounding: rounding)
  if rng.chance(0.5) { plan.rules.clear() }
  plan.changes.truncate(1)
  planned = plan.changes[0].window
  room = planned.end - planned.start + rng.between(-600, 3600)
  frozen = Window {
    start: planned.start,
    end: if rng.chance(0.5) { last_time - room } else { planned.end },
  }

  plan.rules.push(plans.Rule { name: "f", kind: :freeze(frozen), services: [] })
  plan
}

fn advice_for(input: Str) -> Text {
  text = write_report(Risks(parser.parse(input)), Page {}).output.text.utf8_lossy()
  (text.cut_text(advice_heading).1 else panic("the change has to move")).cut('\n').0
}

test "a change is only told that it has no safe slot at all if it has none" (seed: u64) {
  text = cornered_plan(seed).text()
  unrounded = advice_for(text)
  expect not unrounded.contains("mark")
  for minutes in [1, 2, 3, 4, 5, 6, 10, 12, 15, 20, 30, 60] {
    line = advice_for("{text}round slots to {minutes} minutes\n")
    if not line.contains("no safe slot") { continue }
    expect line.contains("no safe slot on a {minutes}-minute mark ")
    if unrounded.contains("no safe slot") {
      expect line.replace(" on a {minutes}-minute mark", "") == unrounded
    }
  }
}

test "a plan with little room for a slot gets the plain version's report" (seed: u64) {
  set_time_limit(120s)
  expect_plain_report(cornered_plan(seed, rounding: each(false, true)).text())
}

// Returns the number of slots, and all the other sections.
fn all_but_slots(plan: plans.Plan) -> (Size, Text) {
  outcome = write_report(Risks(plan.packed()), Page {})
  text = outcome.output.text.utf8_lossy()
  (before, rest) = text.cut_text(advice_heading)
  (outcome.suggestions.size, "{before}{(rest else "").cut_text("\n\n").1 else ""}")
}

test "rounding changes nothing but the slots" (seed: u64) {
  has_calendar = each(false, true)
  plan = with_extras(layered_plan(seed), seed, freezes: has_calendar, margin: has_calendar)
  expect all_but_slots(with_extras(plan, seed, rounding: true)) == all_but_slots(plan)
}

test "a wide plan with a calendar gets the plain version's report" {
  set_time_limit(120s)
  seed: u64 = each(1, 2, 3, 4)
  plan = without_stand_ins(wide_plan(seed))
  expect_plain_report(with_extras(plan, seed, freezes: true).text())
}

test "a wide plan fills a strip with changes that move, and with those that stop several" {
  plan = without_stand_ins(wide_plan(each(1, 2, 3, 4)))
  risks = Risks(plan.packed())
  expect batches.check(risks, risks.timetable.batches.at(0)).1.size > lanes
  expect plan.changes.count(change => change.stops.size > 1) > lanes
}

// The claim about slots is about those that are returned.
test "the slots that are written are those that are returned" (seed: u64) {
  plan = layered_plan(seed)
  outcome = write_report(Risks(plan.packed()), Page {})
  text = outcome.output.text.utf8_lossy()
  advice = (text.cut_text(advice_heading).1 else "").cut_text("\n\n").0
  lines = outcome.suggestions.map(suggestion => {
    slot = suggestion.slot else panic("a random plan always has room")
    "  {plan.changes[suggestion.change].name} {format_window(slot)}"
  })

  expect advice == lines.join("\n")
}
