// Divides a plan's changes at quiet times, into batches that never overlap each other.
import ./lists { Groups, Lists }
import ./plan { ChangeId }
import ./window { Time, Window, first_time, last_time }

// The plan's span is cut into equal stretches, so that nothing has to be sorted yet.
const most_stretches = 4096

// This sums up the changes that start in one of them.
type Stretch { count: Size = 0, start: Time = last_time, end: Time = first_time, longest: Int = 0 }

// The batches are in order of time, and their changes in the order of the plan.
pub data Timetable { batches: Lists<ChangeId> = Lists(), starts: List<Time> = [] }

// The last batch may have fewer than `least_size` changes.
pub simd fn Timetable.new(windows: [Window], least_size: Size) -> Timetable {
  if windows.is_empty() { return Timetable {} }
  var earliest: Time = last_time, latest: Time = first_time
  for window in windows {
    (earliest, latest) = (min(earliest, window.start), max(latest, window.start))
  }

  shift = ((latest - earliest) / min(32 * windows.size, most_stretches)).bit_width()
  var stretches = List.filled(((latest - earliest) >> shift) + 1, Stretch {})
  for window in windows {
    stretches[(window.start - earliest) >> shift].add(
      1,
      window.start,
      window.end,
      window.end - window.start,
    )
  }

  var batch = Stretch {}, timetable = Timetable { starts: [earliest] }
  batch_of = stretches.map(next => {
    // A gap that has room for any of the batch's changes is likely to hold all of its slots.
    if next.count > 0
        and batch.count >= max(least_size, 1)
        and next.start - batch.end >= batch.longest {
      timetable.starts.push(next.start)
      batch = Stretch {}
    }

    batch.add(next.count, next.start, next.end, next.longest)
    timetable.starts.size - 1
  })

  var sizes = List.filled(timetable.starts.size, u32(0))
  for at, stretch in stretches { sizes[batch_of[at]] += u32(stretch.count) }

  var batches = Groups(sizes, ChangeId(0))
  for change, window in windows {
    batches.add(batch_of[(window.start - earliest) >> shift], ChangeId(change))
  }

  timetable.batches = batches.finish()
  timetable
}

inline fn Stretch.add(edit self, count: Size, start: Time, end: Time, longest: Int) {
  @count += count
  @start = min(@start, start)
  @end = max(@end, end)
  @longest = max(@longest, longest)
}
