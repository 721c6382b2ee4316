// A slow and obvious model of outages and of the calendar. It uses the program's types but none of
// its functions.
import zone { Zone }
import ./hours { Period }
import ./plain/plans { Plan, Rule }
import ./plan { ChangeId, RuleId, ServiceId }
import ./window { Time, Window }

pub fn ids_below(count: Size) -> List<u32> { List.filled_by(count, id => u32(id)) }

pub fn down(plan: Plan, changes: [ChangeId]) -> Set<ServiceId> {
  var lost = Set.of(changes.flat_map(change => plan.changes[change].stops))
  loop {
    before = lost.size
    for id, service in plan.services {
      if service.needs.any(need => need.all(provider => lost.has(provider))) {
        lost.add(ServiceId(id))
      }
    }

    if lost.size == before { return lost }
  }
}

// The services that are taken down by those of the changes that are safe for them alone.
pub fn endangered(plan: Plan, changes: [ChangeId]) -> List<ServiceId> {
  down(plan, changes).keys().sorted().filter(service => {
    down(plan, changes.filter(change => not down(plan, [change]).has(service))).has(service)
  })
}

// The services that a group of changes takes down, but wouldn't without any one of them.
pub fn lost_only_together(plan: Plan, group: [ChangeId]) -> List<ServiceId> {
  down(plan, group).keys().sorted().filter(service => {
    group.all(spared => not down(plan, group.filter(change => change != spared)).has(service))
  })
}

// The services that a change affects, but that survive it.
pub fn threatened(plan: Plan, change: ChangeId) -> Set<ServiceId> {
  down(without_alternatives(plan), [change]).difference(down(plan, [change]))
}

// A change affects what it would take down if no dependency had an alternative.
fn without_alternatives(take plan: Plan) -> Plan {
  for edit service in plan.services {
    providers = service.needs.flat_map(need => need.list())
    service.needs.clear()
    for provider in providers { service.needs.push([provider]) }
  }

  plan
}

pub fn under_way(plan: Plan, time: Time) -> List<ChangeId> {
  ids_below(plan.changes.size).filter(id => {
    plan.changes[id].window.start <= time < plan.changes[id].window.end
  })
}

// The rules that bind a change, each with the first of its services that does so.
pub fn bindings(plan: Plan, change: ChangeId) -> List<(RuleId, ServiceId?)> {
  var affected = Set.of(plan.changes[change].stops)
  var found = List<(RuleId, ServiceId?)>()
  var before = 0
  while plan.rules.size > 0 and replace(edit before, affected.size) < affected.size {
    for id, service in plan.services {
      if service.needs.any(need => need.any(provider => affected.has(provider))) {
        affected.add(ServiceId(id))
      }
    }
  }

  for id, rule in plan.rules {
    through = rule.services.filter(service => affected.has(service)).first()
    if rule.services.is_empty() or through is not none { found.push((RuleId(id), through)) }
  }

  found
}

// Tries each day on which a period starts. 1970-01-05 was a Monday.
pub fn is_within(periods: [Period], clocks: Zone, time: Time) -> Bool {
  shown = time + clocks.offset_at(Moment.from_seconds(time)).seconds
  minute = (shown - 4 * 86_400).floor_mod(7 * 86_400) / 60
  for period in periods {
    length = period.end - period.start + if period.end > period.start { 0 } else { 1440 }
    for later in 0..=(period.last_day - period.first_day).floor_mod(7) {
      start = 1440 * (period.first_day + later) + period.start
      if (minute - start).floor_mod(7 * 1440) < length { return true }
    }
  }

  false
}

pub fn forbids(rule: Rule, time: Time) -> Bool {
  match rule.kind {
    :freeze(window) => window.start <= time < window.end
    :hours(periods, clocks) => not is_within(periods, clocks, time)
  }
}

// The hours of a random plan only open and close at multiples of this many seconds.
pub const half_hour = 1800

// If a window has a second that the rule forbids, returns a time until which it goes on doing so.
pub fn forbidden_until(window: Window, rule: Rule) -> Time? {
  if rule.kind is :freeze(frozen) {
    return if max(frozen.start, window.start) < min(frozen.end, window.end) {
      frozen.end
    } else {
      none
    }
  }

  for time in window.start - window.start % half_hour..window.end by half_hour {
    if forbids(rule, time) { return time + half_hour }
  }

  none
}

pub fn breaches(plan: Plan) -> List<(ChangeId, RuleId, ServiceId?)> {
  ids_below(plan.changes.size).flat_map(change => {
    bindings(plan, change)
      .filter(
        ((rule, _)) => forbidden_until(plan.changes[change].window, plan.rules[rule]) is not none
      )
      .map(((rule, through)) => (change, rule, through))
  })
}
