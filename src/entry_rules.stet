// What an entry's minutes have to be. This doesn't share the code that works them out.
import time { Date, TimeOfDay }
import zone { LocalTime, Zone }
import ./entry { ClockTime, Entry }

// Whether its minutes are the time that passed in this zone between its start and its stop.
pub fn is_timed_right(firm_zone: Zone, week: Date, entry: Entry) -> Bool {
  date = week.plus_days(entry.day) else return false
  start = first_moment(firm_zone, date, entry.start) else return false
  stop = first_moment(firm_zone, date, entry.stop) else return false
  entry.minutes == (stop - start).ms() / 60_000
}

// Whether no time passes on this date before the clock shows this minute.
pub spec fn is_start_of_day(firm_zone: Zone, date: Date, minute: ClockTime) -> Bool {
  first_moment(firm_zone, date, minute) == firm_zone.start_of_day(date)
}

// Returns none for a time that the clocks skipped.
fn first_moment(firm_zone: Zone, date: Date, minute: ClockTime) -> Moment? {
  if minute == 0 { return firm_zone.start_of_day(date) }
  if minute == 1440 { return firm_zone.start_of_day(try date.plus_days(1)) }
  shown = LocalTime { date, time: TimeOfDay.from_ms_since_midnight(minute * 60_000) }
  match firm_zone.to_moment(shown) {
    :unique(moment) | :ambiguous(moment, _) => moment
    :skipped(_, _) => none
  }
}
