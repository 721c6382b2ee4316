// The plain way to check a plan, which the program's report has to match byte for byte.
import ../model { ids_below }
import ../plan { ChangeId, ServiceId }
import ./plans { Plan, format_window }
import ../window { Time, Window }

type Cause = stopped_by(ChangeId) | unmet_need(Size)
type Collision { changes: List<ChangeId>, window: Window, services: List<ServiceId> }

type Checker {
  plan: Plan,
  dependents: List<List<(ServiceId, Size)>>,  // For each service, the needs that name it.
  threatened: List<Set<ServiceId>>,           // For each change.
}

fn Checker.new(plan: Plan) -> Checker {
  var dependents = List.filled(plan.services.size, List<(ServiceId, Size)>())
  for id, service in plan.services {
    for need, alternatives in service.needs {
      for provider in alternatives { dependents[provider].push((ServiceId(id), need)) }
    }
  }

  var checker = Checker { plan, dependents, threatened: [] }
  for id, change in plan.changes {
    var affected = Set.of(change.stops), waiting = change.stops.list()
    while waiting.pop() is some(provider) {
      for (service, _) in checker.dependents[provider] {
        if affected.add(service) { waiting.push(service) }
      }
    }

    checker.threatened.push(affected.difference(Set.of(checker.outage([ChangeId(id)]).keys())))
  }

  checker
}

// The services that are down, in the order that they're lost.
fn Checker.outage(self, changes: [ChangeId]) -> Map<ServiceId, Cause> {
  var down = Map<ServiceId, Cause>(), waiting = Deque<ServiceId>()
  for change in changes {
    for service in @plan.changes[change].stops {
      if down.has(service) { continue }
      down[service] = :stopped_by(change)
      waiting.push_back(service)
    }
  }

  while waiting.pop_front() is some(provider) {
    for (service, need) in @dependents[provider] {
      if not down.has(service) and @plan.services[service].needs[need].all(id => down.has(id)) {
        down[service] = :unmet_need(need)
        waiting.push_back(service)
      }
    }
  }

  down
}

fn Checker.threats(self, changes: [ChangeId], service: ServiceId) -> List<ChangeId> {
  changes.filter(change => @threatened[change].has(service))
}

fn Checker.endangered(self, changes: [ChangeId]) -> List<ServiceId> {
  @outage(changes).keys().sorted().filter(id => @outage(@threats(changes, id)).has(id))
}

fn Checker.endangered_by(self, change: ChangeId, others: [ChangeId]) -> List<ServiceId> {
  @endangered(others + [change]).filter(service => @threatened[change].has(service))
}

fn Checker.culprits(self, changes: [ChangeId], service: ServiceId) -> List<ChangeId> {
  var group = @threats(changes, service).sorted()
  for change in group.reversed() {
    others = group.filter(other => other != change)
    if @outage(others).has(service) { group = others }
  }

  group
}

fn Checker.examine(self, group: [ChangeId]) -> Collision {
  var services = @outage(group).keys().sorted(), window = @plan.changes[group[0]].window
  for spared in group {
    window = window.shared_with(@plan.changes[spared].window)
    without = @outage(group.filter(change => change != spared))
    services.retain(service => not without.has(service))
  }

  Collision { changes: group, window, services }
}

// Each change that has to move, with its culprits if it has any.
fn Checker.postponements(self) -> List<(ChangeId, List<ChangeId>)> {
  changes = @plan.changes
  var postponed = List<(ChangeId, List<ChangeId>)>(), staying = List<ChangeId>()
  breaching = model.breaches(@plan).map(breach => breach.0)
  for change in ids_below(changes.size).sorted_by(id => changes[id].window.start) {
    staying.retain(other => changes[other].window.overlaps(changes[change].window))
    if @endangered_by(change, staying).first() is some(service) {
      postponed.push((change, @culprits(copy staying + [change], service)))
    } else if breaching.has(change) {
      postponed.push((change, []))
    } else {
      staying.push(change)
    }
  }

  postponed
}

fn Checker.collisions(self) -> List<Collision> {
  changes = @plan.changes
  var found = List<Collision>()
  for second in ids_below(changes.size) {
    for first in ids_below(second) {
      if not changes[first].window.overlaps(changes[second].window) { continue }
      collision = @examine([first, second])
      if not collision.services.is_empty() { found.push(collision) }
    }
  }

  for (_, culprits) in @postponements() {
    if culprits.size > 2 { found.push(@examine(culprits)) }
  }

  for now in turning_points(changes.map(change => change.window)) {
    under_way = model.under_way(@plan, now)
    for service in @endangered(under_way) {
      if found.any(known => known.window.covers(now) and known.services.has(service)) { continue }
      found.push(@examine(@culprits(under_way, service)))
    }
  }

  found.sorted_by(collision => (collision.window.start, collision.changes[..]))
}

fn turning_points(windows: [Window]) -> List<Time> {
  Set.of(windows.flat_map(window => [window.start, window.end])).keys().sorted()
}

fn Checker.slot(self, change: ChangeId, bookings: [(ChangeId, Window)]) -> Window? {
  planned = @plan.changes[change].window
  times = turning_points(bookings.map(booking => booking.1))
  rules = model.bindings(@plan, change).map(((rule, _)) => @plan.rules[rule])
  var slot = try planned.moved_to(planned.start + 1)
  has_hours = @has_hours(change)
  loop {
    if has_hours and slot.start - planned.start > 366 * 86_400 { return none }
    past_mark = slot.start.floor_mod(3600) % @plan.rounding
    if past_mark > 0 {
      slot = try planned.moved_to(Time.of(slot.start - past_mark + @plan.rounding) else return none)
    } else if rules.filter_map(rule => model.forbidden_until(slot, rule)).first() is some(end) {
      slot = try planned.moved_to(end)
    } else if @end_of_danger(change, bookings, times, slot) is some(end) {
      slot = try planned.moved_to(Time.of(end + @plan.margin) else return none)
    } else {
      return slot
    }
  }
}

fn Checker.has_hours(self, change: ChangeId) -> Bool {
  model.bindings(@plan, change).any(((rule, _)) => @plan.rules[rule].kind is :hours(_, _))
}

// Returns the end of the first stretch between turning points that's dangerous during a window or
// its margins.
fn Checker.end_of_danger(
  self,
  change: ChangeId,
  bookings: [(ChangeId, Window)],
  times: [Time],
  window: Window,
) -> Time? {
  for at in 1..times.size {
    if times[at] <= window.start - @plan.margin or times[at - 1] >= window.end + @plan.margin {
      continue
    }

    others = bookings.filter(booking => booking.1.covers(times[at - 1])).map(booking => booking.0)
    if not @endangered_by(change, others).is_empty() { return times[at] }
  }

  none
}

fn Checker.names(self, services: [ServiceId], separator: Str) -> Text {
  services.map(id => @plan.services[id].name[..]).join(separator)
}

fn Checker.chains(self, collision: Collision) -> List<Text> {
  var untraced = @outage(collision.changes), chains = List<Text>()
  var waiting = untraced.keys().filter(service => collision.services.has(service))
  while waiting.pop() is some(first) {
    if not untraced.has(first) { continue }
    var chain = "  ", service = first
    loop {
      chain.add(@plan.services[service].name)
      match untraced.swap_remove(service) {
        none => chain.add(" (see above)")
        some(:stopped_by(change)) => chain.add(" (stopped by {@plan.changes[change].name})")
        some(:unmet_need(at)) => {
          need = @plan.services[service].needs[at]
          chain.add(" -> ")
          if need.size == 1 {
            service = need[0]
            continue
          }

          chain.add(@names(need, " | "))
          waiting.append(need.reversed())
        }
      }

      break
    }

    chains.push(chain)
  }

  chains
}

pub fn report(plan: Plan) -> Text {
  checker = Checker(plan)
  found = checker.collisions()
  var text = ""
  for collision in found {
    names = collision.changes.map(id => plan.changes[id].name[..]).join(" + ")
    lines: List<Text> = ["Endangered: {checker.names(collision.services, ", ")}", "Chains:"]
    text.add(
      section(
        "Collision of {names} {format_window(collision.window)}",
        lines + checker.chains(collision),
      )
    )
  }

  var bookings = ids_below(plan.changes.size).map(id => (id, plan.changes[id].window))
  var advice = List<Text>()
  marks = if plan.rounding == 1 { "" } else { " on a {plan.rounding / 60}-minute mark" }
  for (change, _) in checker.postponements() {
    name = plan.changes[change].name
    if checker.slot(change, bookings) is some(slot) {
      bookings.push((change, slot))
      advice.push("{name} {format_window(slot)}")
    } else if checker.has_hours(change) {
      advice.push("{name} has no safe slot{marks} within its hours in the next 366 days")
    } else {
      advice.push("{name} has no safe slot{marks} before the end of the year 9999")
    }
  }

  var effects = List<Text>()
  for id, change in plan.changes {
    lost = checker.outage([ChangeId(id)])
      .keys()
      .sorted()
      .filter(service => not change.stops.has(service))
    if lost.size > 0 {
      effects.push("{change.name} also takes down {checker.names(lost, ", ")}")
    }
  }

  breaches = model.breaches(plan).map(((change, rule, through)) => {
    ending = if through is some(id) { " for {plan.services[id].name}" } else { "" }
    "{plan.changes[change].name} breaks {plan.rules[rule].name}{ending}"
  })

  text.add(section("Outside the calendar:", breaches))
  text.add(section("Later slots to try:", advice))
  text.add(section("Down under one change alone, and taken as planned:", effects))
  changes = plan.changes.size.with_noun("change", "changes")
  services = plan.services.size.with_noun("service", "services")
  text.add(found.size.with_noun("collision", "collisions"))
  if plan.rules.size > 0 {
    text.add(" and {breaches.size.with_noun("breach", "breaches")}")
  }

  "{text} among {changes} and {services}.\n"
}

fn section(heading: Str, lines: [Text]) -> Text {
  if lines.is_empty() { "" } else { "{heading}\n  {lines.join("\n  ")}\n\n" }
}
