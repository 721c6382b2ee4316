// Links are *twins* if they're cut and in doubt alike, as when many services name the same pair.
// Twins can share one key in the diary of cuts, so that its windows are gone through just once.
import ./diary { Diary }
import ./graph { LinkId }
import ./window { Time }

// Where a link's cuts are kept. That's under its own number, or that of its first twin.
pub data CutKey { number: u32 }

CutKey is Ordered

// This has each link's key, or nothing if every link has its own.
pub type Twins { keys: List<CutKey> }

pub fn Twins.new() -> Twins {
  claim result.are_none()

  Twins { keys: [] }
}

pub spec fn Twins.are_none(self) -> Bool { @keys.size == 0 }

// This is the number of `key`, for proofs.
pub spec fn Twins.key_of(self, link: Int) -> Int {
  if @keys.get(link) is some(key) { key.number } else { link }
}

pub inline fn Twins.key(self, link: LinkId) -> CutKey {
  @keys.get(link) else CutKey { number: link }
}

pub inline fn Twins.has_own_key(self, link: LinkId) -> Bool { @key(link).number == link }

// Returns the keys of some links, in ascending order and with no repeats.
pub fn Twins.keys_of(self, links: [LinkId]) -> List<CutKey> {
  claim every link in links {
    any key in result { key.number == @key_of(link) }
  }

  claim every key in result {
    any link in links { key.number == @key_of(link) }
  }

  var keys = links.map(link => @key(link))
  keys.sort()
  keys.dedup()
  keys
}

// Gives one key to those of these links that are twins from some time on.
pub fn Twins.merge(edit self, cuts: Diary, link_count: Size, links: [LinkId], since: Time) {
  require @keys.size <= link_count
  claim every link: Int {
    cuts.is_within((old self).key_of(link), @key_of(link), since)
  }

  var keys = List.filled_by(link_count, link => @key(LinkId(link))), firsts = Map<u64, CutKey>()
  for link in links {
    // The digest only proposes a twin, so no link loses a window if two digests agree by chance.
    invariant every id, key in keys { cuts.is_within(@key_of(id), key.number, since) }

    own = @key(link)
    twin = firsts.get_or_insert(cuts.digest(own.number, since), own)
    if twin != own and cuts.are_alike(own.number, twin.number, since) { keys[link] = twin }
  }

  @keys = keys
}
