// Works out how far each change reaches by itself, through Boolean matrix products.
//
// A change reaches the services that it takes down, and stops at the links where another
// alternative keeps a service up. Those are the only places where it can meet another change.
import parallel
import ./graph { Dependent, Graph, LinkId, required }
import ./lists { Lists, ascends }
import ./meaning { is_down }
import ./plan { ChangeId, Plan, ServiceId }
import ./rows { Lane, Row, empty_row, empty_row_holds_nothing, lanes }
import ./sets { sorted_has }
import ./spread { Stops, is_start, spread }
import ./strip { Strip }
import ./transpose { Transpose }

// The list has just the services that are down, in ascending order.
pub spec fn are_down(services: [ServiceId], plan: Plan, stopped: [ServiceId]) -> Bool {
  opaque
  ascends(services)
    and every service: ServiceId { services.has(service) == is_down(plan, stopped, service) }
}

// The list has just the links whose provider is down, but whose service survives.
pub spec fn are_cut(links: [LinkId], plan: Plan, graph: Graph, stopped: [ServiceId]) -> Bool {
  opaque
  every link: LinkId {
    links.has(link) == any provider: ServiceId {
      is_down(plan, stopped, provider)
        and ends_at(graph.dependents.list(provider), link, id => is_down(plan, stopped, id))
    }
  }
}

// One of these dependents has this link, and survives.
pub spec fn ends_at(dependents: [Dependent], link: LinkId, is_lost: fn(ServiceId) -> Bool) -> Bool {
  link != required
    and any dependent in dependents { dependent.link == link and not is_lost(dependent.service) }
}

// Changes that stop the same single service share a column of the matrix, which has its number.
// Each change that stops several has a column of its own after those.
type Column = u32
type Layout { is_stopped: List<Bool>, wide_changes: List<ChangeId> = [] }

spec fn Layout.stops(self, plan: Plan, column: Int) -> [ServiceId] {
  opaque
  if @wide_changes.get(column - @is_stopped.size) is some(change) { return plan.stops.list(change) }
  if @is_stopped.get(column) == true and column <= u32.max_value() {
    [ServiceId(column)]
  } else {
    []
  }
}

fn Layout.width(self) -> Size { @is_stopped.size + @wide_changes.size }

const part_size = 4 * lanes  // This many columns are one core's job.

type Part { down: Lists<ServiceId> = Lists(), cut: Lists<LinkId> = Lists() }

spec fn Part.has_reach(self, at: Int, plan: Plan, graph: Graph, stopped: [ServiceId]) -> Bool {
  are_down(@down.list(at), plan, stopped) and are_cut(@cut.list(at), plan, graph, stopped)
}

pub type Reach { columns: List<Column>, parts: List<Part> }

// These are `down` and `cut` for proofs.
pub spec fn Reach.down_list(self, change: ChangeId) -> [ServiceId] {
  opaque
  column = @columns.get(change) else return []
  part = @parts.get(column / part_size) else return []
  part.down.list(column % part_size)
}

pub spec fn Reach.cut_list(self, change: ChangeId) -> [LinkId] {
  opaque
  column = @columns.get(change) else return []
  part = @parts.get(column / part_size) else return []
  part.cut.list(column % part_size)
}

pub spec fn Reach.count(self) -> Int { @columns.size }

// Each change's reach is exact.
pub spec fn Reach.matches(self, plan: Plan, graph: Graph) -> Bool {
  opaque
  @columns.size == plan.changes.count() and every change: ChangeId {
    stopped = plan.stops.list(change)
    change >= @columns.size
      or (are_down(@down_list(change), plan, stopped)
        and are_cut(@cut_list(change), plan, graph, stopped))
  }
}

pub fn Reach.new(plan: Plan, graph: Graph) -> Reach {
  proved require graph.matches(plan)
  claim result.matches(plan, graph)

  (layout, columns) = lay_out(plan)
  parts = parallel.filled_by(
    layout.width().ceil_div(part_size),
    number => Part(plan, graph, layout, number * part_size),
  )

  Reach { columns, parts }
}

// Returns each change's column too.
fn lay_out(plan: Plan) -> (Layout, List<Column>) {
  claim result.1.size == plan.changes.count()
  claim every change, column in result.1 {
    column < result.0.width() and result.0.stops(plan, column) == plan.stops.list(change)
  }

  var layout = Layout { is_stopped: List.filled(plan.services.count(), false) }
  var columns = List<Column>()
  columns.reserve_exact(plan.changes.count())
  for change in 0..plan.changes.count() {
    invariant every done, column in columns {
      if column < layout.is_stopped.size {
        layout.is_stopped[column] and plan.stops.list(done) == [column]
      } else {
        layout.wide_changes.get(column - layout.is_stopped.size) is some(wide) and wide == done
      }
    }

    if plan.stops.at(change) is [service] {
      layout.is_stopped[service] = true
      columns.push(service)
    } else {
      columns.push(Column(layout.width()))
      layout.wide_changes.push(ChangeId(change))
    }
  }

  (layout, columns)
}

fn Part.new(plan: Plan, graph: Graph, layout: Layout, start: Size) -> Part {
  proved require graph.matches(plan)
  claim every column in start..min(start + part_size, layout.width()) {
    result.has_reach(column - start, plan, graph, layout.stops(plan, column))
  }

  var part = Part {}, strip = Strip(graph.size()), first = start
  while first < min(start + part_size, layout.width()) {
    invariant strip.is_empty() and part.down.is_closed() and part.cut.is_closed()
    invariant part.down.count() == first - start and part.cut.count() == first - start
    invariant every column in start..first {
      part.has_reach(column - start, plan, graph, layout.stops(plan, column))
    }

    spec stops = layout.strip_stops(plan, first)
    layout.stop_all(edit strip, plan, graph, first)
    spread(edit strip, graph, proof_only(plan), proof_only(stops))
    services = strip.services()
    more = list_columns(strip, graph, services)
    prove every lane: Lane { more.has_reach(lane, plan, graph, stops.at(lane)) } by {
      lane_is_reach(more, strip, lane, services, plan, graph, stops.at(lane))
    }

    strip.clear(services)
    part.down.extend(more.down)
    part.cut.extend(more.cut)
    first += lanes
  }

  part
}

spec fn Layout.strip_stops(self, plan: Plan, first: Int) -> Stops {
  opaque

  claim every lane: Lane { result.at(lane) == @stops(plan, first + lane) }

  Stops { by_lane: range_list(first, first + lanes).map(column => @stops(plan, column)) }
}

inline fn Layout.stop_all(self, edit strip: Strip, plan: Plan, graph: Graph, first: Size) {
  proved require strip.is_empty()
  claim is_start(strip, @strip_stops(plan, first))

  spec stops = @strip_stops(plan, first)
  for next in 0..lanes {
    invariant every service: ServiceId {
      every lane: Lane {
        strip.holds(service, lane) == (lane < next and stops.at(lane).has(service))
          and (not strip.holds(service, lane) or strip.waits(service))
      }
    }

    column = first + next
    if column < @is_stopped.size {
      if @is_stopped[column] { stop(edit strip, graph, [ServiceId(column)], next) }
    } else if @wide_changes.get(column - @is_stopped.size) is some(change) {
      stop(edit strip, graph, plan.stops.at(change), next)
    }
  }
}

inline fn stop(edit strip: Strip, graph: Graph, services: [ServiceId], only: Lane) {
  claim are_stopped(old strip, strip, services, only)

  proof empty_row_holds_nothing()
  var row = empty_row
  row.add(only)
  for service in services { strip.add(graph, service, row) }
}

spec fn are_stopped(was: Strip, now: Strip, services: [ServiceId], only: Lane) -> Bool {
  every id: ServiceId {
    now.waits(id) == (was.waits(id) or services.has(id)) and every lane: Lane {
      now.holds(id, lane) == (was.holds(id, lane) or (lane == only and services.has(id)))
    }
  }
}

// Lists each column's members, given the services that have a row.
simd fn list_columns(strip: Strip, graph: Graph, services: [ServiceId]) -> Part {
  proved require ascends(services)
  claim result.down.count() == lanes and result.down.is_closed()
  claim result.cut.count() == lanes and result.cut.is_closed()
  claim every lane: Lane { lists_down(result.down.list(lane), strip, lane, services) }
  claim every lane: Lane {
    lists_cut(result.cut.list(lane), strip, graph, lane, services)
  }

  var down = Transpose(2 * services.size), cut = Transpose(2 * services.size)
  for done, provider in services {
    invariant every lane: Lane { lists_down(down.column(lane), strip, lane, services[..done]) }
    invariant every lane: Lane {
      lists_cut(cut.column(lane), strip, graph, lane, services[..done])
    }

    row = strip.row(provider)
    down.add(provider, row)
    add_cuts(edit cut, strip, row, graph.dependents.at(provider))
  }

  Part { down: down.columns(), cut: cut.columns() }
}

spec fn lists_down(column: [ServiceId], strip: Strip, lane: Lane, services: [ServiceId]) -> Bool {
  ascends(column) and every id: ServiceId {
    column.has(id) == (services.has(id) and strip.holds(id, lane))
  }
}

spec fn lists_cut(
  column: [LinkId],
  strip: Strip,
  graph: Graph,
  lane: Lane,
  services: [ServiceId],
) -> Bool {
  every link: LinkId {
    column.has(link) == any provider in services {
      strip.holds(provider, lane)
        and ends_at(graph.dependents.list(provider), link, id => strip.holds(id, lane))
    }
  }
}

proof fn lane_is_reach(
  part: Part,
  strip: Strip,
  lane: Lane,
  services: [ServiceId],
  plan: Plan,
  graph: Graph,
  stopped: [ServiceId],
) {
  require every id: ServiceId { strip.holds(id, lane) == is_down(plan, stopped, id) }
  require every id: ServiceId {
    if strip.holds(id, lane) { services.has(id) }
  }

  require lists_down(part.down.list(lane), strip, lane, services)
  require lists_cut(part.cut.list(lane), strip, graph, lane, services)
  claim part.has_reach(lane, plan, graph, stopped)
}

// Adds the links to the dependents that survive in the lanes where their provider is `down`.
inline fn add_cuts(edit cut: Transpose, strip: Strip, down: Row, dependents: [Dependent]) {
  claim have_gained_cuts(old cut, cut, strip, down, dependents)

  for dependent in dependents {
    if dependent.link != required {
      cut.add(dependent.link, down.difference(strip.row(dependent.service)))
    }
  }
}

spec fn have_gained_cuts(
  was: Transpose,
  now: Transpose,
  strip: Strip,
  down: Row,
  dependents: [Dependent],
) -> Bool {
  every lane: Lane {
    every link: LinkId {
      now.column(lane).has(link)
        == (was.column(lane).has(link)
          or (down.holds(lane) and ends_at(dependents, link, id => strip.holds(id, lane))))
    }
  }
}

// Returns the services that are down under a change alone, in ascending order.
pub inline fn Reach.down(self, change: ChangeId) -> [ServiceId] {
  claim change < @count() and result == @down_list(change)

  column = @columns[change]
  @parts[column / part_size].down.at(column % part_size)
}

// Returns the links whose provider is down under a change alone, but whose service survives.
pub inline fn Reach.cut(self, change: ChangeId) -> [LinkId] {
  claim change < @count() and result == @cut_list(change)

  column = @columns[change]
  @parts[column / part_size].cut.at(column % part_size)
}

pub fn Reach.takes_down(self, change: ChangeId, service: ServiceId) -> Bool {
  sorted_has(@down(change), service)
}
