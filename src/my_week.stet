// An engineer reads their week, changes its entries and submits it. Any date in a week stands for
// that week, or for its open amendment if it has one.
import calls { Edit, Seen }
import time { Date }
import server/backend { Now, Tx, User }
import ./access
import ./calendar
import ./firm
import ./history { Stamp }
import ./saving
import ./shift { Piece, Shift }
import ./state { State }
import ./timesheet { Timesheet }

// With no date, it shows this week, and with no version, the newest.
export query show(user: User, db: State, now: Now, date: Date?, version: Int? = none) -> Timesheet {
  today = firm.today(db, now)
  week = calendar.week_of(date else today)
  Timesheet(db, access.own_id(user, week), access.own_versions(db, user, week), version, today)
}

export mutation add(user: User, edit db: State, edit tx: Tx, shift: Shift) {
  pieces = shift.pieces(firm.time_zone(db), tx.new_id(), tx.new_id())
  saving.save_pieces(edit db, user, tx.now, pieces)
}

export mutation update(
  user: User,
  edit db: State,
  edit tx: Tx,
  date: Date,
  id: Text,
  change: Edit<Shift>,
) -> Shift {
  week = calendar.week_of(date)
  saved = access.own_sheet(db, user, week).entry(id)
    else fail calls.not_found("That entry has been deleted.")
  pieces = change.over(Shift(week, saved)).pieces(firm.time_zone(db), id, tx.new_id())
  if pieces[0].week != week {
    fail calls.invalid("An entry can't be moved to another week.")
  }

  saving.save_pieces(edit db, user, tx.now, pieces)
  Shift(week, pieces[0].entry)
}

export mutation delete(user: User, edit db: State, edit tx: Tx, id: Text, seen: Seen<Shift>) {
  week = calendar.week_of(seen.value.date)
  own = access.own_sheet(db, user, week)
  saved = own.entry(id) else return
  seen.check_unchanged(Shift(week, saved))
  access.put_own_sheet(edit db, user, week, own.without(id, Stamp { user_id: user.id, at: tx.now }))
}

// Repeats one day's times and projects on another, without the notes.
export mutation copy_day(user: User, edit db: State, edit tx: Tx, source: Date, target: Date) {
  (week, firm_zone) = (calendar.week_of(source), firm.time_zone(db))
  var pieces = List<Piece>()
  for saved in access.own_sheet(db, user, week).entries {
    if saved.day != calendar.day_of(source) { continue }
    repeated = Shift { ..Shift(week, saved), date: target, note: "" }
    pieces.append(repeated.pieces(firm_zone, tx.new_id(), tx.new_id()))
  }

  if pieces.is_empty() { fail calls.invalid("That day has no time to copy.") }
  saving.save_pieces(edit db, user, tx.now, pieces)
}

export mutation submit(
  user: User,
  edit db: State,
  edit tx: Tx,
  date: Date,
  seen: Seen<List<Shift>>,
) {
  week = calendar.week_of(date)
  var own = access.own_sheet(db, user, week)
  seen.check_unchanged(shift.all_in(week, own.entries))
  own.submit(Stamp { user_id: user.id, at: tx.now })
  access.put_own_sheet(edit db, user, week, own)
}
