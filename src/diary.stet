// Keeps any number of windows under each key, and the change that each is for.
import ./plan { ChangeId }
import ./window { Time, Window, first_time, last_time }
import ./window_lists { are_latest_first, any_covers }

// Each key has a chain of entries, with those that end last at its head. Every chain ends in the
// first entry, which has no key and is over before any time that's asked about.
type Entry { start: Time, end: Time, change: ChangeId, next: u32, key: ProofOnly<Int> }

pub type Diary { entries: List<Entry>, heads: List<u32> }
  claim @entries.size > 0 and @entries[0].end == first_time and @entries[0].key == -1
  claim every key, head in @heads { leads_from(@entries, key, head, _ => true) }
  claim every at in 1..@entries.size {
    leads_from(
      @entries,
      @entries[at].key,
      @entries[at].next,
      other => is_behind(@entries, other, at),
    )
  }

// Of two entries that end together, the older is further down its chain.
spec fn is_behind(entries: [Entry], one: Int, other: Int) -> Bool {
  entries.get(one) is some(ours)
    and entries.get(other) is some(theirs)
    and (ours.end < theirs.end or (ours.end == theirs.end and one < other))
}

// Of the key's entries that are still to come, `first` is the foremost. It's 0 if there are none.
spec fn leads_from(entries: [Entry], key: Int, first: u32, is_to_come: fn(Int) -> Bool) -> Bool {
  first < entries.size
    and (first == 0 or (entries[first].key == key and is_to_come(first)))
    and every at in 1..entries.size {
      if entries[at].key == key and is_to_come(at) { at == first or is_behind(entries, at, first) }
    }
}

pub spec fn Diary.has(self, key: Int, change: ChangeId, time: Time) -> Bool {
  opaque

  claim if result { @covers(key, time) and time < last_time }

  any entry in @entries {
    entry.key == key and entry.change == change and entry.start <= time < entry.end
  }
}

pub spec fn Diary.covers(self, key: Int, time: Time) -> Bool {
  opaque

  claim if result { time < @last_end(key) }

  any entry in @entries { entry.key == key and entry.start <= time < entry.end }
}

// This is `until` for proofs.
pub spec fn Diary.last_end(self, key: Int) -> Time {
  opaque
  if @heads.get(key) is some(head) { @entries[head].end } else { last_time }
}

pub fn Diary.new(keys: Size, expected_entries: Size) -> Diary {
  claim every key: Int {
    every time: Time { not result.covers(key, time) }
  }

  claim result.has_no_gaps_from(first_time)

  var entries = List<Entry>()
  entries.reserve_exact(expected_entries + 1)
  entries.push(Entry {
    start: first_time,
    end: first_time,
    change: 0,
    next: 0,
    key: proof_only(-1),
  })

  Diary { entries, heads: List.filled(keys, u32(0)) }
}

// From this time on, each key is covered until its last window ends.
pub spec fn Diary.has_no_gaps_from(self, now: Time) -> Bool {
  opaque
  every entry in @entries { entry.start <= now }
}

// Returns when the last of a key's windows ends.
pub inline fn Diary.until(self, key: Size) -> Time {
  claim result == @last_end(key)
  claim every now: Time {
    every time: Time {
      if @has_no_gaps_from(now) and now <= time < result { @covers(key, time) }
    }
  }

  @entries[@heads[key]].end
}

pub inline fn Diary.add(edit self, key: u32, change: ChangeId, window: Window) {
  claim every id: Int {
    every time: Time {
      @covers(id, time) == ((old self).covers(id, time) or (id == key and window.covers(time)))
    }
  }

  claim every id: Int {
    every other: ChangeId {
      every time: Time {
        @has(id, other, time)
          == ((old self).has(id, other, time)
            or (id == key and other == change and window.covers(time)))
      }
    }
  }

  claim if (old self).has_no_gaps_from(window.start) { @has_no_gaps_from(window.start) }

  added = u32(@entries.size)
  var next = @heads[key]
  if @entries[next].end <= window.end {
    @heads[key] = added
  } else {
    before = @last_after(key, window.end)
    next = replace(edit @entries[before].next, added)
  }

  @entries.push(Entry { start: window.start, end: window.end, change, next, key: proof_only(key) })
  prove every at, was in old @entries {
    now = @entries[at]
    now.key == was.key
      and now.change == was.change
      and now.start == was.start
      and now.end == was.end
  }
}

// Returns the last entry of a chain that ends after a time. There has to be one.
inline fn Diary.last_after(self, key: u32, time: Time) -> u32 {
  proved require @last_end(key) > time
  claim 0 < result < @entries.size and @entries[result].key == key
  claim @entries[@entries[result].next].end <= time < @entries[result].end

  var at = @heads[key]
  while @entries[@entries[at].next].end > time { at = @entries[at].next }

  at
}

// Visits the windows that end after a time.
pub inline fn Diary.each(self, key: u32, after: Time, visit: fn(ChangeId, Time, Time)) {
  var at = @heads[key]
  while @entries[at].end > after {
    entry = @entries[at]
    visit(entry.change, entry.start, entry.end)
    at = entry.next
  }
}

// Returns the first time from now that's in the window of a change that counts.
pub inline fn Diary.free_until(self, key: u32, now: Time, counts: fn(ChangeId) -> Bool) -> Time {
  claim every time: Time {
    every change: ChangeId {
      if now <= time < result and counts(change) { not @has(key, change, time) }
    }
  }

  var at = @heads[key], until: Time = last_time
  while @entries[at].end > now {
    invariant at < @entries.size and (at == 0 or @entries[at].key == key)
    invariant every done, entry in @entries {
      if entry.key == key and is_behind(@entries, at, done) and counts(entry.change) {
        until <= entry.start
      }
    }

    entry = @entries[at]
    if entry.start < until and counts(entry.change) {
      if entry.start <= now { return now }
      until = entry.start
    }

    at = entry.next
  }

  until
}

// From this time on, whatever is under the key is under the other too.
pub spec fn Diary.is_within(self, key: Int, other: Int, since: Time) -> Bool {
  every time: Time {
    time < since
      or ((not @covers(key, time) or @covers(other, time)) and every change: ChangeId {
        if @has(key, change, time) { @has(other, change, time) }
      })
  }
}

// Returns whether two keys have the same entries, as far back as some time.
pub fn Diary.are_alike(self, key: u32, other: u32, after: Time) -> Bool {
  claim if result { @is_within(key, other, after) }

  var at = @heads[key], other_at = @heads[other]
  while @entries[at].end > after {
    invariant at < @entries.size and (at == 0 or @entries[at].key == key)
    invariant other_at < @entries.size and (other_at == 0 or @entries[other_at].key == other)
    invariant every done, entry in @entries {
      if entry.key == key and is_behind(@entries, at, done) {
        any twin in @entries { twin.key == other and twin.is_like(entry) }
      }
    }

    if not @entries[other_at].is_like(@entries[at]) { return false }
    (at, other_at) = (@entries[at].next, @entries[other_at].next)
  }

  @entries[other_at].end <= after
}

inline fn Entry.is_like(self, other: Entry) -> Bool {
  @start == other.start and @end == other.end and @change == other.change
}

// Keys that are alike have the same digest, and others seldom do.
pub fn Diary.digest(self, key: u32, after: Time) -> u64 {
  var digest: u64 = 0
  @each(key, after, (change, start, end) => {
    for part in [Int(change), start, end] {
      digest = (digest ^ u64.wrap(part)) *% 0x9e37_79b9_7f4a_7c15
    }
  })

  digest
}

// Joins the windows of all changes but one, as far back as some time.
pub fn Diary.windows(self, key: u32, after: Time, left_out: ChangeId) -> List<Window> {
  claim are_latest_first(result)
  claim every time: Time {
    every change: ChangeId {
      if time >= after and change != left_out and @has(key, change, time) {
        any_covers(result, time)
      }
    }
  }

  var joined = List<Window>(), at = @heads[key]
  while @entries[at].end > after {
    invariant at < @entries.size and (at == 0 or @entries[at].key == key)
    invariant every done, entry in @entries {
      every time: Time {
        if entry.key == key
            and is_behind(@entries, at, done)
            and entry.change != left_out
            and entry.start <= time < entry.end {
          any_covers(joined, time)
        }
      }
    }

    entry = @entries[at]
    if entry.change != left_out {
      window_lists.join(edit joined, Window { start: entry.start, end: entry.end })
    }

    at = entry.next
  }

  joined
}
