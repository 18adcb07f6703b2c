import tzdata

pub fn on_date(text: Str) -> Date { Date.parse(text) else panic("that isn't a date") }

// `times` is written as "09:00-17:00".
pub fn shift_on(date: Str, times: Str, project_id: Str, note: Str = "") -> Shift {
  start = TimeOfDay.parse(times[..5]) else panic("that isn't a time")
  stop = TimeOfDay.parse(times[6..]) else panic("that isn't a time")
  Shift { date: on_date(date), project_id, start, stop, ends_next_day: stop <= start, note }
}

// Each piece's week, day and length, in Berlin.
fn cut_up(shift: Shift) -> List<Text> {
  berlin = tzdata.load("Europe/Berlin") else panic("that's a zone")
  shift.pieces(berlin, "1", "2").map(it => "{it.week} {it.entry.day} {it.entry.minutes}")
}

test "a shift is cut at midnight, and Sunday night's runs into the next week" {
  expect cut_up(shift_on("2027-02-24", "09:00-17:05", "dam")) == ["2027-02-22 2 485"]
  expect cut_up(shift_on("2027-02-28", "22:00-00:00", "dam")) == ["2027-02-22 6 120"]
  expect cut_up(shift_on("2027-02-28", "22:00-06:00", "dam"))
    == ["2027-02-22 6 120", "2027-03-01 0 360"]
}

test "a stop that isn't after the start has to be confirmed" {
  typed = shift_on("2027-02-24", each("09:00-05:00", "09:00-09:00"), "dam")
  expect cut_up(Shift { ..typed, ends_next_day: false }) fails e
    and e.message.starts_with("Stop after")
}

test "a night when the clocks change counts the minutes that really passed" {
  expect cut_up(shift_on("2027-03-28", "00:00-06:00", "dam")) == ["2027-03-22 6 300"]
  expect cut_up(shift_on("2026-10-25", "00:00-06:00", "dam")) == ["2026-10-19 6 420"]
  expect cut_up(shift_on("2027-03-28", "02:30-06:00", "dam")) fails e
    and e.message.contains("went forward")
}

test "an entry reads back as the shift that made it" {
  typed = shift_on("2027-02-28", each("09:00-17:05", "22:00-00:00", "00:00-00:00"), "dam", "Pour")
  piece = typed.pieces(Zone.new_utc(), "1", "2")[0]
  expect Shift(piece.week, piece.entry) == typed
}

test "a date at either end of the calendar is refused" {
  expect cut_up(shift_on(each("0000-01-01", "9999-12-31"), "22:00-06:00", "dam")) fails _
}
