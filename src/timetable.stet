// Divides a plan's changes at quiet times, into batches that never overlap each other.
import ./calendar { Margin }
import ./lists { Groups, Lists }
import ./plan { ChangeId }
import ./window { Time, Window, first_time, last_time }

// The plan's span is cut into equal stretches, so that nothing has to be sorted yet.
const most_stretches = 4096

// This sums up the changes that start in one of them.
type Stretch { count: Size = 0, start: Time = last_time, end: Time = first_time, longest: Size = 0 }

// The batches are in order of time, and their changes in the order of the plan.
pub data Timetable { batches: Lists<ChangeId> = Lists(), starts: List<Time> = [] }

// Every change is in a batch, and lies between the start of that batch and that of the next.
pub spec fn Timetable.divides(self, windows: [Window]) -> Bool {
  opaque

  claim if result { @starts.size == @batches.count() and are_in_order(@starts) }

  @starts.size == @batches.count()
    and are_in_order(@starts)
    and (every change: ChangeId {
      change >= windows.size or any batch in 0..@starts.size { @batches.list(batch).has(change) }
    })
    and every batch in 0..@starts.size {
      every change in @batches.list(batch) {
        windows.get(change) is some(window) and lies_in(@starts, batch, window.start, window.end)
      }
    }
}

pub spec fn are_in_order(times: [Time]) -> Bool {
  every later in 0..times.size {
    every earlier in 0..later { times[earlier] <= times[later] }
  }
}

spec fn lies_in(starts: [Time], batch: Int, start: Time, end: Time) -> Bool {
  0 <= batch < starts.size
    and starts[batch] <= start
    and (batch + 1 == starts.size or end <= starts[batch + 1])
}

// The last batch may have fewer than `least_size` changes. Batches are more than `margin` apart.
pub simd fn Timetable.new(windows: [Window], least_size: Size, margin: Margin = 0) -> Timetable {
  claim result.divides(windows)

  if windows.is_empty() { return Timetable {} }
  scale = Scale(windows)
  stretches = sum_up(windows, scale)

  (batch_of, starts) = join(stretches, scale.earliest, least_size, margin)
  var sizes = List.filled(starts.size, u32(0))
  for at, stretch in stretches { sizes[batch_of[at]] += u32(stretch.count) }

  prove every window in windows {
    lies_in(starts, batch_of[scale.place_of(window.start)], window.start, window.end)
  }

  Timetable { batches: share_out(windows, scale, batch_of, sizes), starts }
}

// Each stretch is `1 << shift` seconds long.
type Scale { earliest: Time, latest: Time, shift: Shift }
type Shift = Int where 0 <= it < 64

inline fn Scale.new(windows: [Window]) -> Scale {
  claim every window in windows { result.earliest <= window.start }

  var earliest: Time = last_time, latest: Time = first_time
  for window in windows {
    (earliest, latest) = (min(earliest, window.start), max(latest, window.start))
  }

  shift = ((latest - earliest) / min(32 * windows.size, most_stretches)).bit_width()
  Scale { earliest, latest, shift }
}

// This is `place` for proofs.
spec fn Scale.place_of(self, time: Time) -> Int {
  opaque
  (time - @earliest) >> @shift
}

// Returns the number of the stretch that a time is in.
inline fn Scale.place(self, time: Time) -> Int {
  claim result == @place_of(time)

  (time - @earliest) >> @shift
}

spec fn is_summed_up(stretches: [Stretch], scale: Scale, window: Window) -> Bool {
  stretches.get(scale.place_of(window.start)) is some(stretch)
    and stretch.count > 0
    and stretch.start <= window.start
    and window.end <= stretch.end
}

spec fn are_in_place(stretches: [Stretch], scale: Scale) -> Bool {
  every at, stretch in stretches {
    if stretch.count == 0 {
      stretch.start == last_time
    } else {
      scale.earliest <= stretch.start and scale.place_of(stretch.start) == at
    }
  }
}

inline fn sum_up(windows: [Window], scale: Scale) -> List<Stretch> {
  proved require every window in windows { scale.earliest <= window.start }
  claim are_in_place(result, scale)
    and every window in windows { is_summed_up(result, scale, window) }

  var stretches = List.filled(scale.place(scale.latest) + 1, Stretch {})
  for done, window in windows {
    invariant are_in_place(stretches, scale)
      and every at in 0..done { is_summed_up(stretches, scale, windows[at]) }

    stretches[scale.place(window.start)].add(1, window.start, window.end, window.end - window.start)
  }

  stretches
}

// Returns the batch of each stretch, and the start of each batch.
inline fn join(
  stretches: [Stretch],
  earliest: Time,
  least_size: Size,
  margin: Margin,
) -> (List<Size>, List<Time>) {
  proved require every stretch in stretches { stretch.count == 0 or earliest <= stretch.start }
  proved require every later, second in stretches {
    every earlier in 0..later {
      if stretches[earlier].count > 0 and second.count > 0 {
        stretches[earlier].start <= second.start
      }
    }
  }

  claim result.0.size == stretches.size and are_in_order(result.1)
  claim every at, stretch in stretches {
    stretch.count == 0 or lies_in(result.1, result.0[at], stretch.start, stretch.end)
  }

  var batch = Stretch {}, batch_of = List<Size>(), starts: List<Time> = [earliest]
  batch_of.reserve_exact(stretches.size)
  for done, next in stretches {
    invariant batch_of.size == done and starts.size > 0 and are_in_order(starts)
    invariant every at, stretch in stretches {
      stretch.count == 0
        or if at >= done {
          starts[starts.size - 1] <= stretch.start
        } else {
          lies_in(starts, batch_of[at], stretch.start, stretch.end)
            and (batch_of[at] < starts.size - 1 or stretch.end <= batch.end)
        }
    }

    // A gap that has room for any of the batch's changes is likely to hold all of its slots.
    if next.count > 0
        and batch.count >= max(least_size, 1)
        and next.start - batch.end >= batch.longest + 2 * margin {
      starts.push(next.start)
      batch = Stretch {}
    }

    batch.add(next.count, next.start, next.end, next.longest)
    batch_of.push(starts.size - 1)
  }

  (batch_of, starts)
}

inline fn share_out(
  windows: [Window],
  scale: Scale,
  batch_of: [Size],
  sizes: [u32],
) -> Lists<ChangeId> {
  claim result.count() == sizes.size
  claim every batch: Size {
    every change: ChangeId {
      result.list(batch).has(change)
        == (change < windows.size and batch_of.get(scale.place_of(windows[change].start)) == batch)
    }
  }

  var batches = Groups(sizes, ChangeId(0))
  for next, window in windows {
    invariant batches.count() == sizes.size
    invariant every batch: Size {
      every change: ChangeId {
        batches.list(batch).has(change)
          == (change < next and batch_of.get(scale.place_of(windows[change].start)) == batch)
      }
    }

    batches.add(batch_of[scale.place(window.start)], ChangeId(next))
  }

  batches.finish()
}

inline fn Stretch.add(edit self, count: Size, start: Time, end: Time, longest: Size) {
  @count += count
  @start = min(@start, start)
  @end = max(@end, end)
  @longest = max(@longest, longest)
}
