// Turns the start and stop times that an engineer types into entries, and back again.
import calls
import time { Date, TimeOfDay }
import zone { LocalTime, Zone }
import ./calendar
import ./entry { ClockTime, Entry, Length, Note, minutes_per_day }

// `ends_next_day` has to confirm a stop that isn't after the start. Otherwise 5:00 in place of
// 17:00 would add twelve hours.
pub data Shift {
  date: Date,
  project_id: Text,
  start: TimeOfDay,
  stop: TimeOfDay,
  ends_next_day: Bool = false,
  note: Note = "",
}

// An entry, and the week that it belongs in.
pub data Piece { week: Date, entry: Entry }

pub fn Shift.new(week: Date, saved: Entry) -> Shift {
  Shift {
    date: calendar.days_after(week, saved.day),
    project_id: saved.project_id,
    start: time_of_day(saved.start),
    stop: time_of_day(saved.stop),
    ends_next_day: saved.stop == minutes_per_day,
    note: saved.note,
  }
}

// A shift is cut at midnight, so Sunday night's is shared between two weeks. The second piece, if
// there is one, gets `next_id`.
pub fn Shift.pieces(self, firm_zone: Zone, id: Str, next_id: Str) -> List<Piece> {
  (start, stop) = (clock_time(@start), clock_time(@stop))
  if start < stop { return [@piece(firm_zone, id, @date, start, stop)] }
  if not @ends_next_day {
    fail calls.invalid("Stop after you start, or tick “Ends the next day”.", field: "stop")
  }

  evening = @piece(firm_zone, id, @date, start, minutes_per_day)
  if stop == 0 { return [evening] }
  [evening, @piece(firm_zone, next_id, calendar.days_after(@date, 1), 0, stop)]
}

fn Shift.piece(
  self,
  firm_zone: Zone,
  id: Str,
  date: Date,
  start: ClockTime,
  stop: ClockTime,
) -> Piece {
  week = calendar.week_of(date)
  elapsed = moment_at(firm_zone, date, stop) - moment_at(firm_zone, date, start)
  minutes = Length.of(elapsed.ms() / 60_000) else fail skipped_time()
  day = calendar.day_of(date)
  Piece {
    week,
    entry: Entry { id, project_id: @project_id, day, start, stop, minutes, note: @note },
  }
}

// A time that the clocks repeat always means the first, so entries that don't overlap on the clock
// don't overlap in fact.
fn moment_at(firm_zone: Zone, date: Date, minute: ClockTime) -> Moment {
  if minute == 0 { return firm_zone.start_of_day(date) }
  if minute == minutes_per_day { return firm_zone.start_of_day(calendar.days_after(date, 1)) }
  match firm_zone.to_moment(LocalTime { date, time: time_of_day(minute) }) {
    :unique(moment) | :ambiguous(moment, _) => moment
    :skipped(_, _) => fail skipped_time()
  }
}

fn skipped_time() -> calls.CallError {
  calls.invalid("The clocks went forward that day, and skipped one of those times.")
}

fn clock_time(at: TimeOfDay) -> ClockTime { at.hour * 60 + at.minute }

fn time_of_day(minute: ClockTime) -> TimeOfDay { TimeOfDay.from_ms_since_midnight(minute * 60_000) }
