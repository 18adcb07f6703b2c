import tzdata

pub fn on_date(text: Str) -> Date { Date.parse(text) else panic("that isn't a date") }

// `times` is written as "09:00-17:00".
pub fn shift_on(date: Str, times: Str, project_id: Str, note: Str = "") -> Shift {
  start = TimeOfDay.parse(times[..5]) else panic("that isn't a time")
  stop = TimeOfDay.parse(times[6..]) else panic("that isn't a time")
  Shift { date: on_date(date), project_id, start, stop, ends_next_day: stop <= start, note }
}

// Each piece's week, day and length, in Berlin.
fn cut_up(shift: Shift) -> List<Text> {
  berlin = tzdata.load("Europe/Berlin") else panic("that's a zone")
  shift.pieces(berlin, "1", "2").map(it => "{it.week} {it.entry.day} {it.entry.minutes}")
}

test "a shift is cut at midnight, and Sunday night's runs into the next week" {
  expect cut_up(shift_on("2027-02-24", "09:00-17:05", "dam")) == ["2027-02-22 2 485"]
  expect cut_up(shift_on("2027-02-28", "22:00-00:00", "dam")) == ["2027-02-22 6 120"]
  expect cut_up(shift_on("2027-02-28", "22:00-06:00", "dam"))
    == ["2027-02-22 6 120", "2027-03-01 0 360"]
}

test "a stop that isn't after the start has to be confirmed" {
  typed = shift_on("2027-02-24", each("09:00-05:00", "09:00-09:00"), "dam")
  expect cut_up(Shift { ..typed, ends_next_day: false }) fails e
    and e.message.starts_with("Stop after")
}

test "a time with seconds is refused, and not counted as some other time" {
  start = TimeOfDay.parse("09:00:10") else panic("that's a time")
  stop = TimeOfDay.parse("09:00:50") else panic("that's a time")
  typed = Shift { date: on_date("2027-02-24"), project_id: "dam", start, stop, ends_next_day: true }
  expect cut_up(typed) fails e and e.message == "Enter times in whole minutes."
}

test "a night when the clocks change counts the minutes that really passed" {
  expect cut_up(shift_on("2027-03-28", "00:00-06:00", "dam")) == ["2027-03-22 6 300"]
  expect cut_up(shift_on("2026-10-25", "00:00-06:00", "dam")) == ["2026-10-19 6 420"]
  expect cut_up(shift_on("2027-03-28", "02:30-06:00", "dam")) fails e
    and e.message.contains("went forward")
}

test "an entry reads back as the shift that made it" {
  typed = shift_on("2027-02-28", each("09:00-17:05", "22:00-00:00", "00:00-00:00"), "dam", "Pour")
  piece = typed.pieces(Zone.new_utc(), "1", "2")[0]
  expect Shift(piece.week, piece.entry) == typed
}

test "a date at either end of the calendar is refused" {
  expect cut_up(shift_on(each("0000-01-01", "9999-12-31"), "22:00-06:00", "dam")) fails _
}

// The first moment of each quarter hour that a clock shows on this date, found by watching it. The
// next day's first moment is at 1440.
fn watch_clock(place: Zone, date: Date) -> Map<Int, Moment> {
  var first_shown = Map<Int, Moment>()
  for quarter in -96..192 {
    moment = date.start_of_day() + 15m * quarter
    shown = place.to_local(moment)
    if shown.date < date { continue }
    minute = if shown.date == date { shown.time.hour * 60 + shown.time.minute } else { 1440 }
    _ = first_shown.get_or_insert(0, moment)  // A day begins even if its midnight is skipped.
    _ = first_shown.get_or_insert(minute, moment)
  }

  first_shown
}

test "every shift matches a watched clock, where it changes at midnight or by half an hour" {
  (name, day) = each(
    ("Europe/Berlin", "2026-03-29"),
    ("Europe/Berlin", "2026-10-25"),
    ("America/Santiago", "2026-04-04"),
    ("America/Santiago", "2026-09-05"),
    ("America/Santiago", "2026-09-06"),
    ("America/Havana", "2026-11-01"),
    ("America/Nuuk", "2026-03-28"),
    ("Australia/Lord_Howe", "2026-04-05"),
    ("Australia/Lord_Howe", "2026-10-04"),
  )

  (place, date) = (tzdata.load(name) else panic("that's a zone"), on_date(day))
  first_shown = watch_clock(place, date)
  for from in 0..1440 by 15 {
    for to in from + 15..=1440 by 15 {
      (start, stop) = (time_of_day(from), time_of_day(to))
      typed = Shift { date, project_id: "dam", start, stop, ends_next_day: to == 1440 }
      if first_shown.get(from) is some(began)
          and first_shown.get(to) is some(ended)
          and began < ended {
        expect typed.pieces(place, "1", "2").map(it => 1m * it.entry.minutes) == [ended - began]
      } else {
        expect typed.pieces(place, "1", "2") fails e and e.message.contains("went forward")
      }
    }
  }
}

test "every shift that passes midnight matches a watched clock, and each day gets its part" {
  (name, day) = each(
    ("Africa/Cairo", "2026-04-23"),
    ("Africa/Cairo", "2026-10-29"),
    ("America/Havana", "2026-10-31"),
    ("America/Nuuk", "2026-03-28"),
    ("America/Santiago", "2026-09-05"),
    ("America/Santiago", "2026-09-06"),
    ("Asia/Tehran", "2021-03-21"),  // The day that began at 01:00 was a Monday.
    ("Australia/Lord_Howe", "2026-10-03"),
    ("Europe/Berlin", "2026-03-28"),
    ("Pacific/Apia", "2011-12-29"),  // The whole of the next day was skipped.
    ("Pacific/Apia", "2011-12-30"),
  )

  (place, date) = (tzdata.load(name) else panic("that's a zone"), on_date(day))
  (eve, morrow) = (watch_clock(place, date), watch_clock(place, calendar.days_after(date, 1)))
  midnight = morrow.get(0) else panic("every day begins")
  for from in 0..1440 by 15 {
    for to in 0..=from by 15 {
      (start, stop) = (time_of_day(from), time_of_day(to))
      typed = Shift { date, project_id: "dam", start, stop, ends_next_day: true }
      if eve.get(from) is some(began) and morrow.get(to) is some(ended) and began < ended {
        expect typed.pieces(place, "1", "2").map(it => 1m * it.entry.minutes)
          == [midnight - began, ended - midnight].filter(it => it > 0s)
      } else {
        expect typed.pieces(place, "1", "2") fails e and e.message.contains("went forward")
      }
    }
  }
}
