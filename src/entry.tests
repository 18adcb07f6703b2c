// An entry between two whole hours, whose id is its day and its first hour, as in "0-9".
pub fn worked(project_id: Str, day: Day, from: Int, to: Int) -> Entry {
  Entry {
    id: "{day}-{from}",
    project_id,
    day,
    start: from * 60,
    stop: to * 60,
    minutes: (to - from) * 60,
  }
}

test "entries that only touch don't overlap" {
  morning = worked("bridge", 0, 9, 12)
  expect not morning.overlaps(worked("tunnel", 0, 12, 13))
  expect not morning.overlaps(worked("tunnel", 0, 8, 9))
  expect not morning.overlaps(worked("tunnel", 1, 9, 12))
  (from, to) = each((11, 13), (8, 10), (10, 11), (8, 13), (9, 12))
  expect morning.overlaps(worked("tunnel", 0, from, to))
}
