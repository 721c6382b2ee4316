// What a change's slot has to keep clear of, as far as that's known before the search.
import ./breaches { Binding }
import ./calendar { most_days_later }
import ./hours { Hours, day, week }
import ./plan { Plan, RuleId }
import ./rounding { is_mark, moved_to_mark }
import ./window { Time, Window, last_time }

pub type Obstacles {
  windows: List<Window>,  // Freezes, and dangers with their margins, in order of their starts.
  passed: Size = 0,       // This many of those are over by the start of the last slot tried.
  hours: List<RuleId>,
  latest_start: Int,
}

pub spec fn Obstacles.leave_clear(self, plan: Plan, slot: Window) -> Bool {
  (every window in @windows { not window.overlaps(slot) }) and @are_in_hours(plan, slot)
}

spec fn Obstacles.are_in_hours(self, plan: Plan, slot: Window) -> Bool {
  every id: RuleId {
    if @hours.has(id) {
      plan.rules.get(id) is some(rule) and not rule.forbids_part_of(slot)
    }
  }
}

pub spec fn Obstacles.are_same(self, other: Obstacles) -> Bool {
  @windows == other.windows and every id: RuleId { @hours.has(id) == other.hours.has(id) }
}

pub spec fn Obstacles.are_ready_for(self, slot: Window) -> Bool {
  every at, window in @windows {
    (at >= @passed or window.end <= slot.start)
      and every earlier in 0..at { @windows[earlier].start <= window.start }
  }
}

pub fn Obstacles.new(
  plan: Plan,
  planned: Window,
  bindings: [Binding],
  dangers: [Window],
) -> Obstacles {
  claim every slot: Window { result.are_ready_for(slot) }
  claim every slot: Window {
    if result.leave_clear(plan, slot) {
      (every danger in dangers { not danger.overlaps(slot) }) and every binding in bindings {
        plan.rules.get(binding.rule) is some(rule) and not rule.forbids_part_of(slot)
      }
    }
  }

  var windows = dangers.map(danger => danger.widened(plan.margin)), hours = List<RuleId>()
  for binding in bindings {
    match plan.rules[binding.rule] {
      :freeze(frozen) => windows.push(frozen)
      :hours(_) => hours.push(binding.rule)
    }
  }

  windows.sort_by(window => window.start)
  latest_start = if hours.is_empty() { last_time } else { planned.start + most_days_later * day }
  Obstacles { windows, hours, latest_start }
}

spec fn is_moved(plan: Plan, slot: Window, from: Window) -> Bool {
  slot == from or (slot.postpones(from) and is_mark(slot.start, plan.rounding))
}

// Moves a slot later until it's clear of them all. It mustn't start before the last one returned.
pub fn Obstacles.first_clear(edit self, plan: Plan, from: Window) -> Window? {
  proved require @are_ready_for(from)
  claim @are_same(old self)
  claim if result is some(slot) {
    is_moved(plan, slot, from) and @are_ready_for(slot) and @leave_clear(plan, slot)
  }

  var slot = from
  loop {
    slot = try @first_in_hours(plan, slot)
    tried = slot.start
    while @windows.get(@passed) is some(next) and next.start < slot.end {
      if next.end > slot.start { slot = try moved_to_mark(slot, next.end, plan.rounding) }
      @passed += 1
    }

    if slot.start == tried { return slot }
  }
}

fn Obstacles.first_in_hours(edit self, plan: Plan, from: Window) -> Window? {
  claim @are_same(old self) and @passed == old @passed
  claim if result is some(slot) { is_moved(plan, slot, from) and @are_in_hours(plan, slot) }

  var slot = from, since = from.start
  while slot.start <= @latest_start {
    gap = @gap_in(plan, slot) else return slot
    slot = try moved_to_mark(slot, gap.end, plan.rounding)

    // If no mark in a whole week fits, then none does until the slot takes in a change of clocks.
    if slot.start - since >= week {
      length = slot.end - slot.start
      since = max(slot.start, @next_clock_change(plan, since) - length + 1)
      slot = try moved_to_mark(slot, since, plan.rounding)
    }
  }

  none
}

fn Obstacles.gap_in(edit self, plan: Plan, slot: Window) -> Window? {
  claim @are_same(old self) and @passed == old @passed
  claim if result is some(gap) { gap.end > slot.start } else { @are_in_hours(plan, slot) }

  for at in 0..@hours.size {
    gap = hours_of(plan, @hours[at]).first_gap(slot) else continue

    // Of many hours, the same few tend to be in the way night after night, so those go first.
    @hours.insert(0, @hours.remove(at))
    return gap
  }

  none
}

fn Obstacles.next_clock_change(self, plan: Plan, now: Time) -> Time {
  var first: Time = last_time
  for rule in @hours {
    first = min(first, hours_of(plan, rule).next_clock_change(now))
  }

  first
}

fn hours_of(plan: Plan, rule: RuleId) -> read Hours {
  :hours(hours) = plan.rules[rule] else panic("freezes are among the windows")
  hours
}
