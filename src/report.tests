import ./model
import ./parser
import ./plain/checking
import ./plain/plans { format_window }
import ./plain/reading
import ./rows { lanes }

const bank_plan: [u8] = embed "../examples/bank.plan"

type Page { text: List<u8> = [] }

Page is Output {
  fn write(edit self, text: [u8]) { @text.extend(text) }
}

fn expect_plain_report(input: [u8]) {
  page = write_report(Risks(parser.parse(input)), Page {}).output
  expect page.text.utf8_lossy() == checking.report(reading.parse(input))
}

test "the example's report is the plain version's" { expect_plain_report(bank_plan) }

test "a small plan's report is the plain version's" (seed: u64) {
  expect_plain_report(model.text_of(model.without_stand_ins(model.random_plan(seed))))
}

test "a layered plan's report is the plain version's" (seed: u64) {
  expect_plain_report(model.text_of(model.without_stand_ins(model.layered_plan(seed))))
}

test "a wide plan's report is the plain version's" (seed: u64) {
  set_time_limit(120s)
  expect_plain_report(model.text_of(model.without_stand_ins(model.wide_plan(seed))))
}

test "a plan with a calendar gets the plain version's report" (seed: u64) {
  plan = model.without_stand_ins(each(model.random_plan(seed), model.layered_plan(seed)))
  expect_plain_report(model.text_of(model.with_calendar(plan, seed)))
}

test "a plan with hours gets the plain version's report" (seed: u64) {
  set_time_limit(120s)
  drawn = model.without_stand_ins(each(model.random_plan(seed), model.layered_plan(seed)))
  plan = model.with_calendar(each(drawn, model.with_margin(drawn, seed)), seed)
  expect_plain_report(model.text_of(model.with_hours(plan, seed)))
}

test "a plan with a margin gets the plain version's report" (seed: u64) {
  drawn = model.with_margin(each(model.random_plan(seed), model.layered_plan(seed)), seed)
  plan = each(drawn, model.with_calendar(drawn, seed))
  page = write_report(Risks(plan.packed()), Page {}).output
  expect page.text.utf8_lossy() == checking.report(plan)
}

test "a plan with marks gets the plain version's report" (seed: u64) {
  drawn = model.with_rounding(each(model.random_plan(seed), model.layered_plan(seed)), seed)
  plan = each(drawn, model.with_margin(model.with_calendar(drawn, seed), seed))
  page = write_report(Risks(plan.packed()), Page {}).output
  expect page.text.utf8_lossy() == checking.report(plan)
}

test "a plan with marks and hours gets the plain version's report" (seed: u64) {
  set_time_limit(120s)
  drawn = model.without_stand_ins(each(model.random_plan(seed), model.layered_plan(seed)))
  plan = model.with_hours(model.with_calendar(model.with_margin(drawn, seed), seed), seed)
  expect_plain_report(model.text_of(model.with_rounding(plan, seed, 60)))
}

// Returns the number of slots, and all the other sections.
fn all_but_slots(plan: plans.Plan) -> (Size, Text) {
  outcome = write_report(Risks(plan.packed()), Page {})
  text = outcome.output.text.utf8_lossy()
  (before, rest) = text.cut_text(advice_heading)
  (outcome.suggestions.size, "{before}{(rest else "").cut_text("\n\n").1 else ""}")
}

test "rounding changes nothing but the slots" (seed: u64) {
  drawn = model.layered_plan(seed)
  plan = each(drawn, model.with_margin(model.with_calendar(drawn, seed), seed))
  expect all_but_slots(model.with_rounding(plan, seed)) == all_but_slots(plan)
}

test "a wide plan with a calendar gets the plain version's report" {
  set_time_limit(120s)
  seed: u64 = each(1, 2, 3, 4)
  plan = model.without_stand_ins(model.wide_plan(seed))
  expect_plain_report(model.text_of(model.with_calendar(plan, seed)))
}

test "a wide plan fills a strip with changes that move, and with those that stop several" {
  plan = model.without_stand_ins(model.wide_plan(each(1, 2, 3, 4)))
  risks = Risks(plan.packed())
  expect batches.check(risks, risks.timetable.batches.at(0)).1.size > lanes
  expect plan.changes.count(change => change.stops.size > 1) > lanes
}

// The claim about slots is about those that are returned.
test "the slots that are written are those that are returned" (seed: u64) {
  plan = model.layered_plan(seed)
  outcome = write_report(Risks(plan.packed()), Page {})
  text = outcome.output.text.utf8_lossy()
  advice = (text.cut_text(advice_heading).1 else "").cut_text("\n\n").0
  lines = outcome.suggestions.map(suggestion => {
    slot = suggestion.slot else panic("a random plan always has room")
    "  {plan.changes[suggestion.change].name} {format_window(slot)}"
  })

  expect advice == lines.join("\n")
}
