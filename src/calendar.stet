// Weeks, which go by the date of their Monday.
import calls
import time { Date }
import ./entry { Day }

// Every date from a caller comes through here, so that sums on dates can't run off the calendar.
pub fn week_of(date: Date) -> Date {
  monday = date.monday()
  if not 2000 <= monday.year <= 2999 { fail calls.not_found("There's no such week.") }
  monday
}

pub fn day_of(date: Date) -> Day { date.weekday() - 1 }

pub fn days_after(date: Date, days: Int) -> Date {
  date.plus_days(days) else panic("week_of keeps dates far from the calendar's ends")
}

pub fn is_over(week: Date, today: Date) -> Bool {
  // The rules and the code both call this, so only this claim would notice a mistake in it.
  spec sunday = week.day_number() + 6
  claim result == (today.day_number() > sunday)

  time.days_between(week, today) >= 7
}
