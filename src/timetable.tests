test "every change is in one batch, and each batch is over before the next begins" (
  times: List<(u16, u8)>,
  far: Window?,
  least_size: u8,
) {
  var windows = times.map(time => Window { start: time.0, end: Int(time.0) + time.1 + 1 })
  if far is some(window) { windows.push(window) }
  timetable = Timetable(windows, least_size % 4)
  batches = timetable.batches
  expect batches.items.sorted() == List.filled_by(windows.size, id => ChangeId(id))
  for at in 0..batches.count() {
    expect batches.at(at).is_sorted()
    expect batches.at(at).map(change => windows[change].start).min() == timetable.starts[at]
    for earlier in batches.between(0, at) {
      expect batches.at(at).all(change => windows[earlier].end <= windows[change].start)
    }
  }
}
