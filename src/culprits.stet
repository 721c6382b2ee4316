// Decides whether one service is endangered, and by which changes, by working back from it.
//
// Whatever a group of changes takes down that none does alone, it takes down through the links that
// they cut. So this only has to look at those, and at the services that are in doubt.
import ./graph { LinkId }
import ./plan { ChangeId, ServiceId }
import ./risks { Risks }
import ./sets { sorted_has }
import ./survivors { Survivors }

pub type Verdict =
  | endangered_by(List<ChangeId>)  // In ascending order, and with none to spare.
  | safe(Survivors)

// An alternative is lost if any of `cutters` is applied, or if the suspect at this place is down.
type Alternative { cutters: List<ChangeId>, suspect: Size? }
type Need { suspect: Size, alternatives: List<Alternative> }

// The service is the first suspect. The needs are those of the suspects that might not be met.
type Inquiry { suspects: List<ServiceId>, needs: List<Need> = [] }

// `cutters` gives the changes that cut a link. `is_in_doubt` has to be true of every service that
// they endanger.
pub fn judge(
  risks: Risks,
  service: ServiceId,
  cutters: fn(LinkId) -> List<ChangeId>,
  is_in_doubt: fn(ServiceId) -> Bool,
) -> Verdict {
  inquiry = gather(risks, service, cutters, is_in_doubt)
  var involved = List<ChangeId>()
  for need in inquiry.needs {
    for alternative in need.alternatives { involved.extend(alternative.cutters) }
  }

  involved.sort()
  involved.dedup()
  var group = involved.filter(change => not risks.reach.takes_down(change, service))
  is_down = inquiry.down_under(group)
  if not is_down[0] {
    var services = List<ServiceId>()
    for at, suspect in inquiry.suspects {
      if not is_down[at] { services.push(suspect) }
    }

    services.sort()
    left_out = involved.filter(change => risks.reach.takes_down(change, service))
    return :safe(Survivors { services, left_out })
  }

  // No change takes the service down alone, so two are always needed.
  for at in reverse 0..group.size {
    if group.size == 2 { break }
    spared = group.remove(at)
    if not inquiry.down_under(group)[0] { group.insert(at, spared) }
  }

  :endangered_by(group)
}

fn gather(
  risks: Risks,
  service: ServiceId,
  cutters: fn(LinkId) -> List<ChangeId>,
  is_in_doubt: fn(ServiceId) -> Bool,
) -> Inquiry {
  var inquiry = Inquiry { suspects: [service] }, places = Map.of_pairs([(service, Size(0))])
  var suspect: Size = 0
  while suspect < inquiry.suspects.size {
    var link = risks.graph.first_links[inquiry.suspects[suspect]]
    risks.plan.each_need(inquiry.suspects[suspect], (_, providers) => {
      first = link
      if providers.size > 1 { link += LinkId(providers.size) }

      var alternatives = List<Alternative>()
      for at, provider in providers {
        changes = if providers.size > 1 { cutters(first + LinkId(at)) } else { List<ChangeId>() }
        if changes.is_empty() and not is_in_doubt(provider) { return }
        alternatives.push(Alternative { cutters: changes, suspect: none })
      }

      for at, provider in providers {
        if not is_in_doubt(provider) { continue }
        place = places.get_or_insert(provider, inquiry.suspects.size)
        if place == inquiry.suspects.size { inquiry.suspects.push(provider) }
        alternatives[at].suspect = place
      }

      inquiry.needs.push(Need { suspect, alternatives })
    })

    suspect += 1
  }

  inquiry
}

// Returns, for each suspect, whether a sorted group of changes takes it down through its needs.
fn Inquiry.down_under(self, group: [ChangeId]) -> List<Bool> {
  var is_down = List.filled(@suspects.size, false), has_changed = true
  while replace(edit has_changed, false) and not is_down[0] {
    for need in reverse @needs {
      if is_down[need.suspect] { continue }
      is_down[need.suspect] = need.alternatives.all(alternative => {
        (alternative.suspect is some(place) and is_down[place])
          or alternative.cutters.any(change => sorted_has(group, change))
      })

      if is_down[need.suspect] { has_changed = true }
    }
  }

  is_down
}
