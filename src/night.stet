// Finds the halves of night shifts. Nothing that's saved ties them together, so any two of an
// engineer's entries are halves if they're on one project and meet at midnight. Each Shift here is
// one saved entry.
import time { Date }
import zone { Zone }
import server/backend { Now, User }
import ./access
import ./calendar
import ./firm
import ./shift { Shift }
import ./state { State }

pub data Night { evening: Shift, morning: Shift }

// What an engineer is warned of before they change one half of a night shift.
pub data Halves { nights: List<Night>, left_by_discarding: List<Shift> }

// Sunday night's other half is in the newest version of the week before or after.
export query halves(user: User, db: State, now: Now, date: Date?) -> Halves {
  week = calendar.week_of(date else firm.today(db, now))
  (own, firm_zone) = (access.own_sheet(db, user, week), firm.time_zone(db))
  earlier = own_shifts(db, user, calendar.days_after(week, -7))
  later = own_shifts(db, user, calendar.days_after(week, 7))
  current = earlier + shift.all_in(week, own.entries) + later
  Halves {
    nights: all_in(firm_zone, current),
    left_by_discarding: if own.is_open_amendment() and own.amendment is some(it) {
      left_behind(firm_zone, current, earlier + shift.all_in(week, it.last_closed) + later)
    } else {
      []
    },
  }
}

fn own_shifts(db: State, user: User, week: Date) -> List<Shift> {
  shift.all_in(week, access.own_sheet(db, user, week).entries)
}

fn all_in(firm_zone: Zone, entries: [Shift]) -> List<Night> {
  entries.filter(it => it.ends_next_day).flat_map(evening => {
    entries.filter(it => meet(firm_zone, evening, it)).map(morning => Night { evening, morning })
  })
}

// The halves that would be left alone if `entries` were replaced by `others`. A half isn't gone if
// it only comes back with another length or note.
fn left_behind(firm_zone: Zone, entries: [Shift], others: [Shift]) -> List<Shift> {
  left = all_in(firm_zone, entries).flat_map(night => {
    evenings = others.filter(it => meet(firm_zone, it, night.morning))
    mornings = others.filter(it => meet(firm_zone, night.evening, it))
    if evenings.is_empty() { mornings } else if mornings.is_empty() { evenings } else { [] }
  })

  // An entry that fills a day can lose a half at both ends.
  others.filter(it => left.has(it))
}

fn meet(firm_zone: Zone, evening: Shift, morning: Shift) -> Bool {
  evening.ends_next_day
    and morning.project_id == evening.project_id
    and morning.date.day_number() == evening.date.day_number() + 1
    and begins_the_day(firm_zone, morning)
}

// If the clocks skip midnight, the time that they jump to is the same moment.
fn begins_the_day(firm_zone: Zone, entry: Shift) -> Bool {
  entry.start.ms_since_midnight() == 0
    or entry.start == firm_zone.to_local(firm_zone.start_of_day(entry.date)).time
}
