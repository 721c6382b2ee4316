// Puts in doubt every service that the changes under way may take down together.
//
// Changes have to be booked in order of their starts.
import ./bookings { Bookings, WindowBook }
import ./graph { Dependent, Graph, LinkId, first_link, is_required, required }
import ./plan { ChangeId, NeedId, Plan, ServiceId }
import ./window { Time, Window }

// No doubt is missing, at any time.
pub spec fn are_complete(book: WindowBook, graph: Graph) -> Bool {
  are_raised(book.bookings, graph) and are_heard(book.bookings, graph)
}

// A service is in doubt whenever one of its needs is failing.
spec fn are_raised(bookings: Bookings, graph: Graph) -> Bool {
  every link: LinkId {
    every time: Time { not is_overlooked(bookings, graph, link, time) }
  }
}

pub spec fn is_overlooked(bookings: Bookings, graph: Graph, link: LinkId, time: Time) -> Bool {
  bookings.is_failing(graph, link, time)
    and not bookings.is_doubted(graph.links[link].service, time)
}

// Each doubt about a provider has reached its dependents, as far back as the bookings go.
pub spec fn are_heard(bookings: Bookings, graph: Graph) -> Bool {
  every provider: ServiceId {
    every time: Time {
      time < bookings.since or not is_unheard(bookings, graph, provider, time)
    }
  }
}

pub spec fn is_unheard(bookings: Bookings, graph: Graph, provider: ServiceId, time: Time) -> Bool {
  bookings.is_doubted(provider, time) and any dependent in graph.dependents.list(provider) {
    not has_heard(bookings, dependent, time)
  }
}

spec fn has_heard(bookings: Bookings, dependent: Dependent, time: Time) -> Bool {
  if dependent.link == required {
    bookings.is_doubted(dependent.service, time)
  } else {
    bookings.is_lost(dependent.link, time)
  }
}

pub proof fn doubts_reach_need(
  bookings: Bookings,
  graph: Graph,
  plan: Plan,
  service: ServiceId,
  need: NeedId,
  time: Time,
) {
  require graph.matches(plan), are_heard(bookings, graph), bookings.since <= time
  require plan.has_need(service, need)
  claim every at, provider in plan.alternatives(need) {
    if bookings.is_doubted(provider, time) {
      if is_required(plan, need) {
        bookings.is_doubted(service, time)
      } else {
        bookings.is_lost(first_link(plan, need) + at, time)
      }
    }
  }
}

// All that's missing is what follows, from now on, from the needs of these links.
pub spec fn await_links(bookings: Bookings, graph: Graph, now: Time, links: [LinkId]) -> Bool {
  every link: LinkId {
    every time: Time {
      if is_overlooked(bookings, graph, link, time) {
        time >= now
          and any listed in links { graph.links[link].first <= listed < graph.links[link].end }
      }
    }
  }
}

// The only doubts that are unheard are those, from now on, about the services from `next` on.
spec fn await_services(
  bookings: Bookings,
  graph: Graph,
  now: Time,
  services: [ServiceId],
  next: Int,
) -> Bool {
  bookings.doubts.has_no_gaps_from(now) and 0 <= next and every provider: ServiceId {
    every time: Time {
      if is_unheard(bookings, graph, provider, time) {
        time >= now and any at in next..services.size { services[at] == provider }
      }
    }
  }
}

// Books a change's cuts, and lists the needs that may now be failing.
pub inline fn add_change(
  edit book: WindowBook,
  graph: Graph,
  change: ChangeId,
  window: Window,
  links: [LinkId],
  edit failing: List<LinkId>,
) {
  proved require are_complete(book, graph)
  claim book.bookings.extends(old book.bookings)
    and identical(book.bookings.doubts, old book.bookings.doubts)
  claim are_heard(book.bookings, graph) and await_links(book.bookings, graph, window.start, failing)
  claim every link in links {
    book.bookings.is_met_or_listed(graph, link, window.start, failing)
  }

  claim every link in links {
    every time: Time {
      if window.covers(time) { book.bookings.is_cut_by(link, change, time) }
    }
  }

  book.cut(links, change, window)
  prove await_links(book.bookings, graph, window.start, links)

  book.bookings.list_failing(graph, links, window.start, edit failing)
}

// Raises the doubts that follow from the failing needs, which it uses up, and lists their services
// in `doubted`. Each round looks at a need once, however many of its alternatives are in doubt.
pub inline fn raise(
  edit book: WindowBook,
  graph: Graph,
  now: Time,
  edit failing: List<LinkId>,
  edit doubted: List<ServiceId>,
) {
  proved require are_heard(book.bookings, graph), await_links(book.bookings, graph, now, failing)
  proved require book.bookings.doubts.has_no_gaps_from(now)
  claim are_complete(book, graph)
  claim are_listed(old book.bookings, book.bookings, now, [], doubted)

  doubted.clear()
  var next: Size = 0, lost = List<LinkId>()
  while not failing.is_empty() {
    invariant await_links(book.bookings, graph, now, failing)
    invariant await_services(book.bookings, graph, now, doubted, doubted.size)
      and next == doubted.size
    invariant are_listed(old book.bookings, book.bookings, now, [], doubted)

    for done, link in failing {
      invariant await_links(book.bookings, graph, now, failing[done..])

      doubt_need(edit book, graph, now, link, edit doubted)
    }

    lost.clear()
    while next < doubted.size {
      invariant await_services(book.bookings, graph, now, doubted, next)
      invariant await_links(book.bookings, graph, now, lost)

      provider = doubted[next]
      tell_dependents(edit book, graph, now, provider, edit doubted, edit lost)
      next += 1
    }

    book.bookings.list_failing(graph, lost, now, edit failing)
  }
}

// Doubts have only been added from now on, and their services have been added to the list.
spec fn are_listed(
  was: Bookings,
  bookings: Bookings,
  now: Time,
  before: [ServiceId],
  after: [ServiceId],
) -> Bool {
  bookings.extends(was)
    and bookings.doubts.has_no_gaps_from(now)
    and before.is_prefix_of(after)
    and every service: ServiceId {
      every time: Time {
        if bookings.is_doubted(service, time) and not was.is_doubted(service, time) {
          time >= now and any at in before.size..after.size { after[at] == service }
        }
      }
    }
}

inline fn tell_dependents(
  edit book: WindowBook,
  graph: Graph,
  now: Time,
  provider: ServiceId,
  edit doubted: List<ServiceId>,
  edit lost: List<LinkId>,
) {
  proved require book.bookings.doubts.has_no_gaps_from(now),
    await_links(book.bookings, graph, now, lost)
  claim are_listed(old book.bookings, book.bookings, now, old doubted, doubted)
    and await_links(book.bookings, graph, now, lost)
  claim every time: Time {
    if time >= now and (old book.bookings).is_doubted(provider, time) {
      not is_unheard(book.bookings, graph, provider, time)
    }
  }

  until = book.bookings.doubted_until(provider)
  dependents = graph.dependents.at(provider)
  for done, dependent in dependents {
    invariant every at in 0..done {
      every time: Time {
        if now <= time < until { has_heard(book.bookings, dependents[at], time) }
      }
    }

    if dependent.link == required {
      doubt(edit book, graph, dependent.service, now, until, edit doubted)
    } else {
      window = Window { start: now, end: until }
      book.doubt_link(dependent.link, window)
      lost.push(dependent.link)
    }
  }
}

// Puts a link's service in doubt for as long as the link's need is failing.
inline fn doubt_need(
  edit book: WindowBook,
  graph: Graph,
  now: Time,
  link: LinkId,
  edit doubted: List<ServiceId>,
) {
  proved require book.bookings.doubts.has_no_gaps_from(now)
  claim are_listed(old book.bookings, book.bookings, now, old doubted, doubted)
  claim every other: LinkId {
    every time: Time {
      if is_overlooked(book.bookings, graph, other, time) {
        is_overlooked(old book.bookings, graph, other, time)
          and (time < now or not graph.links[other].first <= link < graph.links[other].end)
      }
    }
  }

  doubt(
    edit book,
    graph,
    graph.links[link].service,
    now,
    book.bookings.unmet_until(graph, link, now),
    edit doubted,
  )
}

inline fn doubt(
  edit book: WindowBook,
  graph: Graph,
  service: ServiceId,
  now: Time,
  until: Time,
  edit doubted: List<ServiceId>,
) {
  proved require book.bookings.doubts.has_no_gaps_from(now)
  claim are_listed(old book.bookings, book.bookings, now, old doubted, doubted)
  claim every time: Time {
    if now <= time < until { book.bookings.is_doubted(service, time) }
  }

  claim every link: LinkId {
    every time: Time {
      if is_overlooked(book.bookings, graph, link, time) {
        is_overlooked(old book.bookings, graph, link, time)
      }
    }
  }

  if book.doubt(service, now, until) { doubted.push(service) }
}
