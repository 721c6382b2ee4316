// Works out how far each change reaches by itself, through Boolean matrix products.
//
// A change reaches the services that it takes down, and stops at the links where another
// alternative keeps a service up. Those are the only places where it can meet another change.
import parallel
import ./graph { Graph, LinkId, required }
import ./lists { Groups, Lists }
import ./plan { ChangeId, Plan, ServiceId }
import ./rows { Lane, Row, empty_row, lanes }
import ./sets { IdSet, sorted_has }

// Changes that stop the same single service share a column of the matrix, which has its number.
// Each change that stops several has a column of its own after those.
type Column = u32

const part_size = 4 * lanes  // This many columns are one core's job.

type Part { down: Lists<ServiceId> = Lists(), cut: Lists<LinkId> = Lists() }

pub type Reach { columns: List<Column>, parts: List<Part> }

pub fn Reach.new(plan: Plan, graph: Graph) -> Reach {
  var is_stopped = List.filled(graph.size(), false), wide_changes = List<ChangeId>()
  columns = List.filled_by(plan.changes.count(), change => {
    if plan.stops.at(change) is [service] {
      is_stopped[service] = true
      return service
    }

    wide_changes.push(ChangeId(change))
    Column(graph.size() + wide_changes.size - 1)
  })

  width = graph.size() + wide_changes.size
  parts = parallel.filled_by(width.ceil_div(part_size), number => {
    var part = Part {}, strip = Strip(graph.size())
    for first in number * part_size..min((number + 1) * part_size, width) by lanes {
      for column in first..min(first + lanes, width) {
        if column >= graph.size() {
          stops = plan.stops.at(wide_changes[column - graph.size()])
          for service in stops { strip.stop(graph, service, column - first) }
        } else if is_stopped[column] {
          strip.stop(graph, ServiceId(column), column - first)
        }
      }

      strip.close(graph)
      strip.move_to(edit part, graph)
    }

    part
  })

  Reach { columns, parts }
}

// Returns the services that are down under a change alone, in ascending order.
pub inline fn Reach.down(self, change: ChangeId) -> [ServiceId] {
  column = @columns[change]
  @parts[column / part_size].down.at(column % part_size)
}

// Returns the links whose provider is down under a change alone, but whose service survives.
pub inline fn Reach.cut(self, change: ChangeId) -> [LinkId] {
  column = @columns[change]
  @parts[column / part_size].cut.at(column % part_size)
}

pub fn Reach.takes_down(self, change: ChangeId, service: ServiceId) -> Bool {
  sorted_has(@down(change), service)
}

// One vector's width of the matrix that says which services are down in which columns. Few of its
// rows have anything in them, so the others all share the first, which stays empty.
type Strip {
  places: List<u32>,  // For each service, where its row is.
  rows: List<Row> = [empty_row],
  is_waiting: List<Bool> = [false],  // For each row.
  waiting: Deque<ServiceId> = Deque(),
  has_row: IdSet,
}

fn Strip.new(size: Size) -> Strip {
  Strip { places: List.filled(size, u32(0)), has_row: IdSet(size) }
}

inline fn Strip.row(self, service: ServiceId) -> Row { @rows[@places[service]] }

// Returns where the row of a service is, and notes that its dependents have to hear of a change.
inline fn Strip.open(edit self, graph: Graph, service: ServiceId) -> Size {
  if @places[service] == 0 {
    graph.dependents.at(service).prefetch(0)
    @places[service] = u32(@rows.size)
    @rows.push(empty_row)
    @is_waiting.push(false)
    @has_row.add(service)
  }

  place = @places[service]
  if not replace(edit @is_waiting[place], true) { @waiting.push_back(service) }
  place
}

fn Strip.stop(edit self, graph: Graph, service: ServiceId, lane: Lane) {
  place = @open(graph, service)
  @rows[place].add(lane)
}

// Multiplies the dependency matrix into the strip until it stays the same. Only the rows that have
// changed are multiplied again. The rows of a need's alternatives are intersected first.
simd fn Strip.close(edit self, graph: Graph) {
  while @waiting.pop_front() is some(provider) {
    @is_waiting[@places[provider]] = false
    down = @row(provider)
    for dependent in graph.dependents.at(provider) {
      var lost = down.intersection(@row(dependent.partner)).difference(@row(dependent.service))
      if lost.is_empty() { continue }
      if dependent.link != required {
        for link in graph.alternatives(dependent.link) {
          lost = lost.intersection(@row(link.provider))
          if lost.is_empty() { break }
        }

        if lost.is_empty() { continue }
      }

      place = @open(graph, dependent.service)
      @rows[place] = @rows[place].union(lost)
    }
  }
}

// Lists each column's members, and leaves the strip empty.
simd fn Strip.move_to(edit self, edit part: Part, graph: Graph) {
  var services = List<ServiceId>(), down = List<(u8, ServiceId)>(), cut = List<(u8, LinkId)>()
  services.reserve(@rows.size)
  down.reserve(2 * @rows.size)
  cut.reserve(2 * @rows.size)
  @has_row.move_to(edit services)
  for provider in services {
    row = @row(provider)
    row.each(lane => down.push((u8(lane), provider)))
    for dependent in graph.dependents.at(provider) {
      if dependent.link == required { continue }
      row.difference(@row(dependent.service)).each(lane => cut.push((u8(lane), dependent.link)))
    }
  }

  add_columns(edit part.down, down)
  add_columns(edit part.cut, cut)
  for service in services { @places[service] = 0 }
  @rows.truncate(1)
  @is_waiting.truncate(1)
}

fn add_columns(edit columns: Lists<u32>, members: [(u8, u32)]) {
  var sizes = [u32(0); lanes]
  for (lane, _) in members { sizes[lane] += 1 }

  var groups = Groups(sizes, u32(0))
  for (lane, member) in members { groups.add(lane, member) }
  columns.extend(groups.finish())
}
