test "windows that touch don't overlap, and those that share a second do" {
  early = Window { start: 0, end: 60 }
  expect not early.overlaps(Window { start: 60, end: 120 })
  expect early.shared_with(Window { start: 59, end: 120 }) == Window { start: 59, end: 60 }
}

test "a window can't be moved past the year 9999" {
  minute = Window { start: 0, end: 60 }
  expect minute.moved_to(253_402_300_739)?.end == 253_402_300_799
  expect minute.moved_to(253_402_300_740) is none
}
