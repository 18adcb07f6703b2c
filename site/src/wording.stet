// How lengths of time, times of day, days and weeks are written.
import locale
import time { Date }
import ../../src/shift { Shift }

// As in "7h 30m", "8h" or "45m".
pub fn hours(minutes: Int) -> Text {
  if minutes % 60 == 0 { return "{minutes / 60}h" }
  if minutes < 60 { "{minutes}m" } else { "{minutes / 60}h {minutes % 60}m" }
}

expect [0, 45, 480, 2610].map(it => hours(it)) == ["0h", "45m", "8h", "43h 30m"]

// As in "+7h 30m", "-45m" or "0h".
pub fn difference(minutes: Int) -> Text {
  if minutes > 0 {
    "+{hours(minutes)}"
  } else if minutes < 0 {
    "-{hours(-minutes)}"
  } else {
    hours(0)
  }
}

expect [-90, -45, 0, 120].map(it => difference(it)) == ["-1h 30m", "-45m", "0h", "+2h"]

pub fn days_after(date: Date, days: Int) -> Date {
  date.plus_days(days)
    else panic("the server only shows weeks that are far from the calendar's ends")
}

pub fn days_of(week: Date) -> List<Date> { week.through(days_after(week, 6)) }

// As in "Feb 22 – Feb 28, 2027".
pub fn week_name(week: Date) -> Text {
  "{locale.date(week, :month_and_day)} – {locale.date(days_after(week, 6))}"
}

pub fn weekday(date: Date) -> Text { locale.date(date, :weekday) }

// As in "Mon, Feb 22".
pub fn day_name(date: Date) -> Text {
  "{locale.date(date, :short_weekday)}, {locale.date(date, :month_and_day)}"
}

pub fn times(shift: Shift) -> Text { "{locale.time(shift.start)} – {locale.time(shift.stop)}" }
