// The needs of all services, each as the list of its alternatives.
import ./lists { Lists }
import ./plan { ServiceId }

pub type Needs { pub readonly lists: Lists<ServiceId> }
  // Every need has an alternative. One that had none could never be met.
  claim every need in 0..@lists.count() { @lists.list(need).size > 0 }
  claim @lists.is_closed()

pub fn Needs.new() -> Needs { Needs { lists: Lists() } }

pub fn Needs.of(take lists: Lists<ServiceId>) -> Needs? {
  claim if result is some(needs) {
    identical(needs.lists, lists)
  } else {
    not lists.is_closed() or any need in 0..lists.count() { lists.list(need).size == 0 }
  }

  for need in 0..lists.count() {
    if lists.at(need).is_empty() { return none }
  }

  if lists.is_closed() { Needs { lists } } else { none }
}

pub inline fn Needs.count(self) -> Size { @lists.count() }

pub inline fn Needs.at(self, need: Size) -> [ServiceId] { @lists.at(need) }

// Returns the alternatives of every need, one need after another.
pub inline fn Needs.providers(self) -> [ServiceId] { @lists.items }

pub fn Needs.push(edit self, alternatives: [ServiceId]) {
  require alternatives.size > 0

  @lists.push(alternatives)
}

pub fn Needs.extend(edit self, more: Needs) { @lists.extend(more.lists) }

pub fn Needs.reserve(edit self, count: Size, providers: Size) { @lists.reserve(count, providers) }
