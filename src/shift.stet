// Turns the start and stop times that an engineer types into entries, and back again.
import calls
import time { Date, TimeOfDay }
import zone { LocalTime, Zone }
import ./calendar
import ./entry { ClockTime, Entry, Length, Note, minutes_per_day }
import ./entry_rules

// `ends_next_day` has to confirm a stop that isn't after the start. Otherwise 5:00 in place of
// 17:00 would add twelve hours.
pub data Shift {
  date: Date,
  project_id: Text,
  start: TimeOfDay,
  stop: TimeOfDay,
  ends_next_day: Bool = false,
  note: Note = "",
}

// An entry, and the week that it belongs in.
pub data Piece { week: Date, entry: Entry }

// A time on this piece's day, in milliseconds on the clock since 1970.
spec fn Piece.on_clock(self, minute: ClockTime) -> Int {
  ((@week.day_number() + @entry.day) * 1440 + minute) * 60_000
}

pub fn Shift.new(week: Date, saved: Entry) -> Shift {
  // Each screen shows an entry through this.
  claim result.date.day_number() == week.day_number() + saved.day
  claim result.start.ms_since_midnight() == saved.start * 60_000
  claim result.stop.ms_since_midnight() == saved.stop % 1440 * 60_000
  claim result.ends_next_day == (saved.stop == 1440)
  claim result.project_id == saved.project_id and result.note == saved.note

  Shift {
    date: calendar.days_after(week, saved.day),
    project_id: saved.project_id,
    start: time_of_day(saved.start),
    stop: time_of_day(saved.stop),
    ends_next_day: saved.stop == minutes_per_day,
    note: saved.note,
  }
}

// A week's entries as they're shown, each as a shift of its own.
pub fn all_in(week: Date, entries: [Entry]) -> List<Shift> {
  entries.map(saved => Shift(week, saved))
}

// A shift is cut at midnight, so Sunday night's is shared between two weeks. The second piece, if
// there is one, gets `next_id`.
pub fn Shift.pieces(self, firm_zone: Zone, id: Str, next_id: Str) -> List<Piece> {
  spec midnight = @date.day_number() * 86_400_000
  spec from = midnight + @start.ms_since_midnight()
  spec to = midnight + @stop.ms_since_midnight()
  spec stops_as_next_day_begins = @date.plus_days(1) is some(next)
    and entry_rules.is_start_of_day(firm_zone, next, @stop.hour * 60 + @stop.minute)

  // The pieces run from the start to the stop that were typed, with no gap or overlap. A stop
  // that's the same moment as midnight is saved as that.
  claim if succeeds {
    result.size > 0
      and result[0].on_clock(result[0].entry.start) == from
      and every i, it in result {
        it.on_clock(it.entry.stop)
          == if result.get(i + 1) is some(next) {
            next.on_clock(next.entry.start)
          } else if from < to {
            to
          } else if stops_as_next_day_begins {
            midnight + 86_400_000
          } else {
            to + 86_400_000
          }
      }
  }

  claim if succeeds { from < to or @ends_next_day }
  claim if succeeds {
    every it in result {
      it.entry.project_id == @project_id and it.entry.note == @note and it.week.weekday() == 1
    }
  }

  claim if succeeds {
    every it in result { entry_rules.is_timed_right(firm_zone, it.week, it.entry) }
  }

  (start, stop) = (clock_time(@start), clock_time(@stop))
  if start < stop { return [@piece(firm_zone, id, @date, start, stop)] }
  if not @ends_next_day {
    fail calls.invalid("Stop after you start, or tick “Ends the next day”.", field: "stop")
  }

  evening = @piece(firm_zone, id, @date, start, minutes_per_day)
  next_day = calendar.days_after(@date, 1)

  // There's no morning if it stops as the day begins, which may be at 01:00 if midnight is skipped.
  if moment_at(firm_zone, next_day, stop) == firm_zone.start_of_day(next_day) { return [evening] }
  [evening, @piece(firm_zone, next_id, next_day, 0, stop)]
}

fn Shift.piece(
  self,
  firm_zone: Zone,
  id: Str,
  date: Date,
  start: ClockTime,
  stop: ClockTime,
) -> Piece {
  claim if succeeds {
    result.week.weekday() == 1 and result.week.day_number() + result.entry.day == date.day_number()
  }

  claim if succeeds {
    result.entry == Entry { ..result.entry, id, project_id: @project_id, start, stop, note: @note }
  }

  claim if succeeds {
    entry_rules.is_timed_right(firm_zone, result.week, result.entry)
  }

  week = calendar.week_of(date)
  elapsed = moment_at(firm_zone, date, stop) - moment_at(firm_zone, date, start)
  minutes = Length.of(elapsed.ms() / 60_000) else fail skipped_time()
  day = calendar.day_of(date)
  Piece {
    week,
    entry: Entry { id, project_id: @project_id, day, start, stop, minutes, note: @note },
  }
}

// A time that the clocks repeat always means the first, so entries that don't overlap on the clock
// don't overlap in fact.
fn moment_at(firm_zone: Zone, date: Date, minute: ClockTime) -> Moment {
  if minute == 0 { return firm_zone.start_of_day(date) }
  if minute == minutes_per_day { return firm_zone.start_of_day(calendar.days_after(date, 1)) }
  match firm_zone.to_moment(LocalTime { date, time: time_of_day(minute) }) {
    :unique(moment) | :ambiguous(moment, _) => moment
    :skipped(_, _) => fail skipped_time()
  }
}

fn skipped_time() -> calls.CallError {
  calls.invalid("The clocks went forward that day, and skipped one of those times.")
}

fn clock_time(at: TimeOfDay) -> ClockTime {
  if at.ms_since_midnight() % 60_000 != 0 { fail calls.invalid("Enter times in whole minutes.") }
  at.hour * 60 + at.minute
}

fn time_of_day(minute: ClockTime) -> TimeOfDay { TimeOfDay.from_ms_since_midnight(minute * 60_000) }
