// Checks a plan, and words what it finds.
import ./chains { Chain, chains_behind }
import ./collisions { Collision }
import ./reach { Reach }
import ./plan { ChangeId, Plan, ServiceId }
import ./risks { Risks }
import ./slots { Suggestion }

pub data Report { text: Text, has_collisions: Bool }

pub fn check_plan(take plan: Plan) -> Report {
  risks = Risks(plan)
  findings = collisions.find(risks, risks.plan.changes_by_start())
  found = findings.collisions
  moved = findings.postponed.map(postponement => postponement.change)
  suggestions = slots.suggest(risks, moved, found, findings.bookings)
  advice = suggestions.map(suggestion => describe_suggestion(risks.plan, suggestion))

  var text = ""
  for collision in found { text.add(describe_collision(risks, collision)) }
  text.add(section("Later slots to try:", advice))
  text.add(
    section(
      "Down under one change alone, and taken as planned:",
      knock_on_effects(risks.plan, risks.reach),
    )
  )
  text.add(summary(risks.plan, found.size))
  Report { text, has_collisions: not found.is_empty() }
}

fn describe_collision(risks: Risks, collision: Collision) -> Text {
  plan = risks.plan
  chains = chains_behind(plan, risks.outage(collision.changes), collision.services)
  var lines: List<Text> = ["Endangered: {service_names(plan, collision.services, ", ")}", "Chains:"]
  for chain in chains { lines.push("  {describe_chain(plan, chain)}") }
  section("Collision of {change_names(plan, collision.changes)} {collision.window}", lines)
}

fn describe_chain(plan: Plan, chain: Chain) -> Text {
  path = service_names(plan, chain.services, " -> ")
  match chain.ending {
    :stopped_by(change) => "{path} (stopped by {plan.changes.text(change)})"
    :no_alternative(need) => "{path} -> {service_names(plan, need, " | ")}"
    :traced_earlier => "{path} (see above)"
  }
}

fn describe_suggestion(plan: Plan, suggestion: Suggestion) -> Text {
  name = plan.changes.text(suggestion.change)
  slot = suggestion.slot else return "{name} has no safe slot before the end of the year 9999"
  "{name} {slot}"
}

// These aren't collisions, but a reader mustn't take "no collisions" to mean that they stay up.
fn knock_on_effects(plan: Plan, reach: Reach) -> List<Text> {
  var lines = List<Text>()
  for id in 0..ChangeId(plan.changes.count()) {
    stops = Set.of(plan.stops.at(id))
    services = reach.down(id).filter(service => not stops.has(service))
    if services.is_empty() { continue }
    lines.push("{plan.changes.text(id)} also takes down {service_names(plan, services, ", ")}")
  }

  lines
}

fn summary(plan: Plan, collision_count: Int) -> Text {
  changes = plan.changes.count().with_noun("change", "changes")
  services = plan.services.count().with_noun("service", "services")
  "{collision_count.with_noun("collision", "collisions")} among {changes} and {services}.\n"
}

fn section(heading: Str, lines: [Text]) -> Text {
  if lines.is_empty() { "" } else { "{heading}\n  {lines.join("\n  ")}\n\n" }
}

fn service_names(plan: Plan, services: [ServiceId], separator: Str) -> Text {
  services.map(id => plan.services.text(id)).join(separator)
}

fn change_names(plan: Plan, changes: [ChangeId]) -> Text {
  changes.map(id => plan.changes.text(id)).join(" + ")
}
