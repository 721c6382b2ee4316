// Draws plans for the tests that compare the program with the model or the plain version.
import random
import ./hours { Period }
import ./model { half_hour, ids_below }
import ./plain/plans { Change, Need, Plan, Rule, Service, zone_named }
import ./plan { ServiceId }
import ./window { Time, Window }

// Every window of a small plan is over by this time. It's short, so that windows often tie or
// touch.
pub const horizon = 10

// The first services need nothing and are the ones that changes mostly stop. The others mostly need
// those, but may need anything, which makes chains and cycles.
pub fn small_plan(seed: u64) -> Plan {
  var rng = random.new(seed)
  machines = ids_below(rng.between(2, 4))
  all = ids_below(machines.size + rng.between(1, 5))
  var plan = Plan { services: [], changes: [] }
  for id in all {
    var needs = List<Need>()
    need_count = if machines.has(id) { 0 } else { rng.between(1, 2) }
    for _ in 0..need_count {
      providers = if rng.chance(0.6) { machines } else { all }
      needs.push(some_of(edit rng, providers, 4))
    }

    plan.services.push(Service { name: "s{id}", needs })
  }

  for id in ids_below(rng.between(0, 8)) {
    start = rng.between(0, horizon / 2)
    window = Window { start, end: start + rng.between(1, horizon / 2) }
    stops = if rng.chance(0.8) { some_of(edit rng, machines, 1) } else { some_of(edit rng, all, 2) }
    plan.changes.push(Change { name: "c{id}", window, stops })
  }

  plan
}

// A larger plan in layers, with a few cycles. Its changes come on several nights, which are close
// enough for a slot to run into the next.
pub fn layered_plan(seed: u64) -> Plan {
  var rng = random.new(seed)
  all = ids_below(rng.between(6, 24))
  machines = all[..rng.between(3, all.size / 2)]
  var plan = Plan { services: [], changes: [] }
  for id in all {
    var needs = List<Need>()
    need_count = if id < machines.size { 0 } else { rng.between(1, 3) }
    for _ in 0..need_count {
      providers = if rng.chance(0.1) { all[..] } else { all[..id] }
      needs.push(some_of(edit rng, providers, 3))
    }

    plan.services.push(Service { name: "s{id}", needs })
  }

  nights = rng.between(1, 5)
  spacing = rng.between(8, 24)
  for id in ids_below(rng.between(1, 6 * nights)) {
    start = spacing * rng.below(nights) + rng.below(5)
    window = Window { start, end: start + rng.between(1, 6) }
    stops = if rng.chance(0.7) { some_of(edit rng, machines, 1) } else { some_of(edit rng, all, 2) }
    plan.changes.push(Change { name: "c{id}", window, stops })
  }

  plan
}

// A plan that's several strips wide, with hundreds of services in overlapping neighborhoods. Its
// changes come in bursts, each in one neighborhood, and leave no quiet time. So more than a strip
// of them have to move in a single batch.
pub fn wide_plan(seed: u64) -> Plan {
  var rng = random.new(seed)
  all = ids_below(rng.between(130, 640))
  var plan = Plan { services: [], changes: [] }
  for id in all {
    var needs = List<Need>()
    need_count = if id < 8 or rng.chance(0.3) { 0 } else { rng.between(1, 2) }
    for _ in 0..need_count {
      providers = if rng.chance(0.05) { all[..] } else { all[id - 8..].first_items(10) }
      needs.push(some_of(edit rng, providers, 3))
    }

    plan.services.push(Service { name: "s{id}", needs })
  }

  redundant = plan.services.flat_map(service => service.needs.filter(need => need.size > 1))
  for burst in 0..rng.between(240, 300) {
    for provider in redundant[rng.below(redundant.size)] {
      start = 3 * burst + rng.below(2)
      window = Window { start, end: start + rng.between(2, 6) }
      var stops: List<ServiceId> = [provider]
      if rng.chance(0.5) {
        stops.push_unique(all[(provider + rng.between(1, 9)) % all.size])
      }

      plan.changes.push(Change { name: "c{plan.changes.size}", window, stops })
    }
  }

  rng.shuffle(edit plan.changes)
  plan
}

// Any of those plans may have a need such as `db | a | b` for db, which the parser has to refuse.
// This makes it `a | b, db`, so every service still depends on all that it did.
pub fn without_stand_ins(take plan: Plan) -> Plan {
  for id, edit service in plan.services {
    for at in 0..service.needs.size {
      others = service.needs[at].filter(provider => provider != id)
      if 0 < others.size < service.needs[at].size {
        service.needs[at] = others
        service.needs.push([ServiceId(id)])
      }
    }
  }

  plan
}

// Adds dozens of services that share some of the plan's needs, in any order. A few of them are
// stopped by a change too, which sets them apart from the others.
pub fn with_crowd(take plan: Plan, seed: u64) -> Plan {
  var rng = random.new(seed ^ 4)
  redundant = plan.services.flat_map(service => service.needs.filter(need => need.size > 1))
  if redundant.is_empty() or plan.changes.is_empty() { return plan }
  shared = List.filled_by(rng.between(1, 3), _ => redundant[rng.below(redundant.size)])
  for _ in 0..rng.between(20, 50) {
    var alternatives = shared[rng.below(shared.size)].list()
    id = ServiceId(plan.services.size)
    if rng.chance(0.1) { alternatives.push_unique(ServiceId(rng.below(id))) }
    rng.shuffle(edit alternatives)
    plan.services.push(Service { name: "s{id}", needs: [alternatives] })
    if rng.chance(0.1) { plan.changes[rng.below(plan.changes.size)].stops.push(id) }
  }

  plan
}

// Adds the optional lines that are asked for to any of those plans. Each is drawn apart from the
// others, so with one seed it's the same whatever else is asked for.
//
// Hours stretch each second of the plan to half an hour. Without them, a margin or a rounding is a
// few seconds, which a plan's text can't have.
pub fn with_extras(
  take plan: Plan,
  seed: u64,
  freezes: Bool = false,
  margin: Bool = false,
  hours: Bool = false,
  rounding: Bool = false,
) -> Plan {
  if freezes { add_freezes(edit plan, random.new(~seed)) }
  if margin { plan.margin = random_margin(random.new(seed ^ 2)) }
  if hours { add_hours(edit plan, random.new(seed ^ 1)) }
  if rounding {
    plan.rounding = random_rounding(random.new(seed ^ 3)) * if hours { 60 } else { 1 }
  }

  plan
}

// Runs a test with no extras, with freezes, and with a margin too, each with marks and without.
pub fn with_each_calendar(take plan: Plan, seed: u64) -> Plan {
  (freezes, margin) = each((false, false), (true, false), (true, true))
  with_extras(plan, seed, freezes: freezes, margin: margin, rounding: each(false, true))
}

fn add_freezes(edit plan: Plan, take rng: random.Rng) {
  last_end = plan.changes.map(change => change.window.end).max() else 0
  for id in 0..rng.between(1, 4) {
    start = rng.between(0, last_end + 4)
    window = Window { start, end: start + rng.between(1, 12) }
    services = random_scope(edit rng, plan)
    plan.rules.push(Rule { name: "r{id}", kind: :freeze(window), services })
  }
}

fn random_margin(take rng: random.Rng) -> Size { rng.between(1, 8) }

fn random_rounding(take rng: random.Rng) -> Size { [2, 3, 4, 5, 6, 12, 20, 60][rng.below(8)] }

// The plan is moved to a Saturday before clocks change.
fn add_hours(edit plan: Plan, take rng: random.Rng) {
  saturday = 86_400 * [20_890, 20_904, 21_121][rng.below(3)]  // 13 and 27 March, 30 October 2027.
  stretch(edit plan, saturday + 20 * 3600)
  for id in 0..rng.between(1, 2) {
    periods = List.filled_by(rng.between(1, 3), _ => {
      period = random_period(edit rng)
      Period { ..period, start: period.start / 30 * 30, end: period.end / 30 * 30 }
    })

    clocks = zone_named(["Europe/London", "America/New_York", "Asia/Kolkata"][rng.below(3)])
    services = random_scope(edit rng, plan)
    plan.rules.push(Rule { name: "h{id}", kind: :hours(periods, clocks), services })
  }

  rng.shuffle(edit plan.rules)
}

// Makes each second of a plan half an hour, from some time on.
fn stretch(edit plan: Plan, origin: Time) {
  for edit change in plan.changes { change.window = stretched(change.window, origin) }
  plan.margin *= half_hour
  for edit rule in plan.rules {
    if rule.kind is :freeze(window) { rule.kind = :freeze(stretched(window, origin)) }
  }
}

fn stretched(window: Window, origin: Time) -> Window {
  Window { start: origin + half_hour * window.start, end: origin + half_hour * window.end }
}

fn random_scope(edit rng: random.Rng, plan: Plan) -> List<ServiceId> {
  if rng.chance(0.7) { some_of(edit rng, ids_below(plan.services.size), 3) } else { [] }
}

// Its ends are often in the small hours, when clocks change.
pub fn random_period(edit rng: random.Rng) -> Period {
  (first_day, last_day) = (rng.below(7), rng.below(7))
  (start, end) = (random_minute(edit rng), random_minute(edit rng))
  Period { first_day, last_day, start, end }
}

fn random_minute(edit rng: random.Rng) -> Int {
  if rng.chance(0.5) { 30 * rng.below(8) } else { rng.below(1440) }
}

fn some_of(edit rng: random.Rng, services: [ServiceId], most: Size) -> List<ServiceId> {
  count = rng.between(1, min(most, services.size))
  rng.sample(services, count)
}
