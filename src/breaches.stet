// Finds the rules that bind each change, and those that its planned window breaks.
import parallel
import ./closure { dependents_of, is_closure }
import ./factors { Product }
import ./meaning { affects, binds, breaks }
import ./plan { ChangeId, Plan, RuleId, ServiceId }
import ./rows { Lane, Row, empty_row, lanes }

// `through` is the first of the rule's services that depends on something the change stops. It's
// none if the rule lists no services, and so binds every change.
pub data Binding { rule: RuleId, through: ServiceId? }

pub data Breach { change: ChangeId, binding: Binding }

// These are just the rules that bind the change, among those before `end`.
pub spec fn are_bindings(bindings: [Binding], plan: Plan, change: ChangeId, end: Int) -> Bool {
  every rule: RuleId {
    has_rule(bindings, rule) == (rule < end and binds(plan, rule, change))
  }
}

spec fn has_rule(bindings: [Binding], rule: RuleId) -> Bool {
  any binding in bindings { binding.rule == rule }
}

// The rule has been added to the lists of just these lanes.
spec fn have_gained(
  lists: [List<Binding>],
  was: [List<Binding>],
  added: RuleId,
  is_bound: fn(Int) -> Bool,
) -> Bool {
  lists.size == was.size and every lane, list in lists {
    every rule: RuleId {
      has_rule(list, rule) == (has_rule(was[lane], rule) or (rule == added and is_bound(lane)))
    }
  }
}

// These are just the breaches of the changes from `first` up to `end`.
pub spec fn are_breaches(found: [Breach], plan: Plan, first: Int, end: Int) -> Bool {
  every change: ChangeId {
    every rule: RuleId {
      is_listed(found, change, rule) == (first <= change < end and is_breach(plan, change, rule))
    }
  }
}

pub spec fn is_listed(found: [Breach], change: ChangeId, rule: RuleId) -> Bool {
  any breach in found { breach.change == change and breach.binding.rule == rule }
}

spec fn is_breach(plan: Plan, change: ChangeId, rule: RuleId) -> Bool {
  plan.windows.get(change) is some(window) and breaks(plan, change, window, rule)
}

pub fn has_hours(plan: Plan, bindings: [Binding]) -> Bool {
  bindings.any(binding => plan.rules[binding.rule] is :hours(_))
}

// Returns the bindings of each change, in the order of the rules. The changes have to fit in a
// strip.
pub fn find_bindings(plan: Plan, closure: Product, changes: [ChangeId]) -> List<List<Binding>> {
  proved require is_closure(closure, plan)
  claim result.size == changes.size
  claim every lane, change in changes { are_bindings(result[lane], plan, change, plan.rules.size) }

  var bindings = List.filled(changes.size, List<Binding>())
  if plan.rules.is_empty() { return bindings }

  strip = dependents_of(closure, plan, changes)
  for rule in 0..RuleId(plan.rules.size) {
    invariant every lane, change in changes { are_bindings(bindings[lane], plan, change, rule) }

    scope = plan.scopes.at(rule)
    if scope.is_empty() {
      bind_all(edit bindings, rule)
    } else {
      bind_through(edit bindings, rule, scope, strip)
    }
  }

  bindings
}

inline fn bind_all(edit bindings: List<List<Binding>>, rule: RuleId) {
  claim have_gained(bindings, old bindings, rule, _ => true)

  for next in 0..bindings.size { bindings[next].push(Binding { rule, through: none }) }
}

inline fn bind_through(
  edit bindings: List<List<Binding>>,
  rule: RuleId,
  scope: [ServiceId],
  strip: [Row],
) {
  claim every service in scope { service < strip.size }
  claim have_gained(bindings, old bindings, rule, lane => any service in scope {
    strip[service].holds(lane)
  })

  var bound = empty_row
  for service in scope {
    invariant have_gained(bindings, old bindings, rule, lane => bound.holds(lane))

    bind(edit bindings, strip[service].difference(bound), Binding { rule, through: service })
    bound = bound.union(strip[service])
  }
}

inline fn bind(edit bindings: List<List<Binding>>, row: Row, binding: Binding) {
  claim have_gained(bindings, old bindings, binding.rule, lane => row.holds(lane))

  var left = row
  while left.pop() is some(next) {
    invariant have_gained(
      bindings,
      old bindings,
      binding.rule,
      lane => row.holds(lane) and not left.holds(lane),
    )
    invariant every lane: Lane { row.holds(lane) or not left.holds(lane) }

    bindings[next].push(binding)
  }
}

// They're in the order of the changes, and then of the rules.
pub fn find_breaches(plan: Plan, closure: Product) -> List<Breach> {
  proved require is_closure(closure, plan), plan.is_whole()
  claim are_breaches(result, plan, 0, plan.windows.size)

  if plan.rules.is_empty() { return [] }
  firsts = List.filled_by(plan.changes.count().ceil_div(lanes), strip => strip * lanes)
  var found = List<Breach>()
  for done, more in parallel.map(firsts, first => breaches_from(plan, closure, first)) {
    invariant are_breaches(found, plan, 0, done * lanes)

    found.extend(more)
  }

  found
}

// Returns the breaches of one strip of changes.
fn breaches_from(plan: Plan, closure: Product, first: Size) -> List<Breach> {
  proved require is_closure(closure, plan), plan.is_whole()
  claim are_breaches(result, plan, first, first + lanes)

  changes = List.filled_by(min(lanes, plan.changes.count() - first), lane => ChangeId(first + lane))
  var found = List<Breach>()
  for lane, bindings in find_bindings(plan, closure, changes) {
    invariant are_breaches(found, plan, first, first + lane)

    add_breaches(edit found, plan, changes[lane], bindings)
  }

  found
}

inline fn add_breaches(
  edit found: List<Breach>,
  plan: Plan,
  change: ChangeId,
  bindings: [Binding],
) {
  proved require are_bindings(bindings, plan, change, plan.rules.size)
  claim every id: ChangeId {
    every rule: RuleId {
      is_listed(found, id, rule)
        == (is_listed(old found, id, rule) or (id == change and is_breach(plan, id, rule)))
    }
  }

  for done, binding in bindings {
    invariant every id: ChangeId {
      every rule: RuleId {
        is_listed(found, id, rule)
          == (is_listed(old found, id, rule)
            or (id == change and is_breach(plan, id, rule) and has_rule(bindings[..done], rule)))
      }
    }

    if plan.rules[binding.rule].is_broken_by(plan.windows[change]) {
      found.push(Breach { change, binding })
    }
  }
}
