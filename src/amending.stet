// An engineer starts an amendment to a closed week, or discards it. In between, my_week.stet
// corrects and submits it as it does a week.
import calls { Seen }
import time { Date }
import server/backend { User }
import ./access
import ./calendar
import ./review { Reason }
import ./shift { Shift }
import ./state { State }

export mutation start(user: User, edit db: State, date: Date, reason: Reason) {
  week = calendar.week_of(date)
  own = access.own_sheet(db, user, week)
  if not own.is_closed {
    fail calls.invalid(
      if own.amendment is none {
        "That week is still open, so it needs no amendment."
      } else {
        "That week already has an open amendment."
      }
    )
  }

  key = db.newest(access.own_id(user, week)).next().key()
  if db.amendments.has(key) { panic("a week's amendments are numbered with no gap") }
  db.put_amendment(key, own.amended(reason))
}

// What an engineer saw of an amendment when they chose to discard it.
pub data Unwanted { week: Date, version: Int, reason: Text, shifts: List<Shift> }

export mutation discard(user: User, edit db: State, seen: Seen<Unwanted>) {
  week = calendar.week_of(seen.value.week)
  (newest, own) = (db.newest(access.own_id(user, week)), access.own_sheet(db, user, week))
  amendment = own.amendment else fail calls.not_found("That week has no amendment.")
  if own.is_closed {
    fail calls.invalid("That week has no open amendment, and a closed one can't be discarded.")
  }

  shifts = shift.all_in(week, own.entries)
  seen.check_unchanged(Unwanted { week, version: newest.number, reason: amendment.reason, shifts })
  db.amendments.remove(newest.key())
}
