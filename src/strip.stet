// One vector's width of the matrix that says which services are down in which columns.
import ./graph { Graph }
import ./lists { ascends }
import ./plan { ServiceId }
import ./rows { Lane, Row, empty_row }
import ./sets { IdSet }

// Few of the rows have anything in them, so the others all share the first, which stays empty.
pub type Strip {
  places: List<u32>,  // For each service, where its row is.
  rows: List<Row> = [empty_row],
  is_waiting: List<Bool> = [false],  // For each row.
  waiting: Deque<ServiceId> = Deque(),
  has_row: IdSet,
}
  claim @rows.size == @is_waiting.size > 0 and every lane: Lane { not @rows[0].holds(lane) }
  claim every service, place in @places {
    place == 0 or (place < @is_waiting.size and @has_row.holds(service))
  }
  claim every service: ServiceId {
    if @places.get(service) is some(place) and place != 0 and @is_waiting.get(place) == true {
      @waiting.items().has(service)
    }
  }
  claim every later, place in @places {
    place == 0 or every earlier in 0..later { @places[earlier] != place }
  }

pub spec fn Strip.holds(self, service: ServiceId, lane: Lane) -> Bool {
  opaque
  service < @places.size and @rows[@places[service]].holds(lane)
}

// The service's row has changed, and its dependents have yet to hear of that.
pub spec fn Strip.waits(self, service: ServiceId) -> Bool {
  opaque
  @waiting.items().has(service)
}

pub spec fn Strip.is_empty(self) -> Bool {
  every service: ServiceId {
    every lane: Lane { not @holds(service, lane) }
  }
}

pub fn Strip.new(size: Size) -> Strip {
  claim result.is_empty()

  Strip { places: List.filled(size, u32(0)), has_row: IdSet(size) }
}

pub inline fn Strip.row(self, service: ServiceId) -> Row {
  claim every lane: Lane { result.holds(lane) == @holds(service, lane) }

  @rows[@places[service]]
}

pub inline fn Strip.is_queued(self, service: ServiceId) -> Bool {
  claim every lane: Lane {
    if result and @holds(service, lane) { @waits(service) }
  }

  @is_waiting[@places[service]]
}

pub inline fn Strip.add(edit self, graph: Graph, service: ServiceId, more: Row) {
  claim every id: ServiceId {
    every lane: Lane {
      @holds(id, lane) == ((old self).holds(id, lane) or (id == service and more.holds(lane)))
    }
  }

  claim every id: ServiceId { @waits(id) == (id == service or (old self).waits(id)) }

  if @places[service] == 0 {
    graph.dependents.at(service).prefetch(0)
    @places[service] = u32(@rows.size)
    @rows.push(empty_row)
    @is_waiting.push(false)
    @has_row.add(service)
  }

  place = @places[service]
  if not replace(edit @is_waiting[place], true) { @waiting.push_back(service) }
  @rows[place] = @rows[place].union(more)
}

// Returns the service that has waited longest.
pub inline fn Strip.pop(edit self) -> ServiceId? {
  claim every id: ServiceId {
    every lane: Lane { @holds(id, lane) == (old self).holds(id, lane) }
  }

  claim every id: ServiceId {
    if (old self).waits(id) { result is some(popped) and (id == popped or @waits(id)) }
  }

  service = try @waiting.pop_front()
  @is_waiting[@places[service]] = false
  service
}

// Returns the services that have a row.
pub inline fn Strip.services(self) -> List<ServiceId> {
  claim ascends(result) and @is_within(result)
  claim every id: ServiceId {
    every lane: Lane {
      if @holds(id, lane) { result.has(id) }
    }
  }

  var services = List<ServiceId>()
  services.reserve(@rows.size)
  @has_row.list_in(edit services)
  services
}

pub spec fn Strip.is_within(self, services: [ServiceId]) -> Bool {
  every service, place in @places {
    place == 0 or any id in services { id == service }
  }
}

pub inline fn Strip.clear(edit self, services: [ServiceId]) {
  proved require @is_within(services)
  claim @is_empty()

  for service in services { @places[service] = 0 }
  @has_row.clear()
  @rows.truncate(1)
  @is_waiting.truncate(1)
}
