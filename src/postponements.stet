// Chooses which changes have to move.
import ./plan { ChangeId }
import ./risks { Risks }

// `culprits` is a group that collides, of this change and some that stay.
pub data Postponement { change: ChangeId, culprits: List<ChangeId> }

// First come, first served: a change stays unless it collides with earlier ones that stay. Those
// have all begun by its start, so that's the only moment to check.
pub fn choose(risks: Risks) -> List<Postponement> {
  windows = risks.plan.windows
  var postponed = List<Postponement>(), staying = List<ChangeId>()
  for change in risks.plan.changes_by_start() {
    staying.retain(other => windows[other].overlaps(windows[change]))
    if risks.endangered_by(change, staying).first() is some(service) {
      culprits = risks.culprits(copy staying + [change], service)
      postponed.push(Postponement { change, culprits })
    } else {
      staying.push(change)
    }
  }

  postponed
}
