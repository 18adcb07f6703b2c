// What an engineer does with their own weeks. Any date in a week stands for that week, or for its
// open amendment if it has one.
import calls { Edit, Seen }
import time { Date }
import zone
import server/backend { Now, Tx, User }
import ./access
import ./calendar
import ./firm
import ./history { Stamp }
import ./history_rules
import ./ids { SheetId, VersionId }
import ./night { Night }
import ./review { Reason }
import ./sheet { Sheet }
import ./shift { Piece, Shift }
import ./sheet_rules
import ./state { SheetKey, State, VersionKey }
import ./timesheet { Timesheet }

// With no date, it shows this week, and with no version, the newest.
export query show(user: User, db: State, now: Now, date: Date?, version: Int? = none) -> Timesheet {
  today = firm.today(db, now)
  week = calendar.week_of(date else today)
  Timesheet(db, access.own_id(user, week), access.own_versions(db, user, week), version, today)
}

// What an engineer is warned of before they change one half of a night shift.
pub data Halves { nights: List<Night>, left_by_discarding: List<Shift> }

// Sunday night's other half is in the newest version of the week before or after.
export query halves(user: User, db: State, now: Now, date: Date?) -> Halves {
  week = calendar.week_of(date else firm.today(db, now))
  (own, firm_zone) = (access.own_sheet(db, user, week), firm.time_zone(db))
  earlier = own_shifts(db, user, calendar.days_after(week, -7))
  later = own_shifts(db, user, calendar.days_after(week, 7))
  current = earlier + own.entries.map(saved => Shift(week, saved)) + later
  Halves {
    nights: night.all_in(firm_zone, current),
    left_by_discarding: if own.is_open_amendment() and own.amendment is some(it) {
      restored = earlier + it.last_closed.map(saved => Shift(week, saved)) + later
      night.left_behind(firm_zone, current, restored)
    } else {
      []
    },
  }
}

fn own_shifts(db: State, user: User, week: Date) -> List<Shift> {
  access.own_sheet(db, user, week).entries.map(saved => Shift(week, saved))
}

// The weeks that were returned, or that ended before they were submitted.
export query unsent(user: User, db: State, now: Now) -> List<Date> {
  today = firm.today(db, now)
  access.own_open_weeks(db, user).filter(week => {
    status = timesheet.status_of(access.own_sheet(db, user, week))
    status is :returned or (status is :draft and calendar.is_over(week, today))
  })
}

// One that amends nothing can't be submitted, but only changed or discarded.
pub data UnsentAmendment { week: Date, amends_nothing: Bool }

// The amendments that were returned, or haven't been submitted.
export query unsent_amendments(user: User, db: State) -> List<UnsentAmendment> {
  access.own_weeks_being_amended(db, user).filter_map(week => {
    own = access.own_sheet(db, user, week)
    if timesheet.status_of(own) is not :draft | :returned { return none }
    UnsentAmendment { week, amends_nothing: own.amends_nothing() }
  })
}

export mutation start_amendment(user: User, edit db: State, date: Date, reason: Reason) {
  week = calendar.week_of(date)
  own = access.own_sheet(db, user, week)
  if not own.is_closed {
    fail calls.invalid(
      if own.amendment is none {
        "That week is still open, so it needs no amendment."
      } else {
        "That week already has an open amendment."
      }
    )
  }

  key = db.newest(access.own_id(user, week)).next().key()
  if db.amendments.has(key) { panic("a week's amendments are numbered with no gap") }
  db.put_amendment(key, own.amended(reason))
}

// What an engineer saw of an amendment when they chose to discard it.
pub data Unwanted { week: Date, version: Int, reason: Text, shifts: List<Shift> }

export mutation discard_amendment(user: User, edit db: State, seen: Seen<Unwanted>) {
  week = calendar.week_of(seen.value.week)
  (newest, own) = (db.newest(access.own_id(user, week)), access.own_sheet(db, user, week))
  amendment = own.amendment else fail calls.not_found("That week has no amendment.")
  if own.is_closed {
    fail calls.invalid("That week has no open amendment, and a closed one can't be discarded.")
  }

  shifts = own.entries.map(saved => Shift(week, saved))
  seen.check_unchanged(Unwanted { week, version: newest.number, reason: amendment.reason, shifts })
  db.amendments.remove(newest.key())
}

export mutation add(user: User, edit db: State, edit tx: Tx, shift: Shift) {
  pieces = shift.pieces(firm.time_zone(db), tx.new_id(), tx.new_id())
  save_pieces(edit db, user, tx.now, pieces)
}

export mutation update(
  user: User,
  edit db: State,
  edit tx: Tx,
  date: Date,
  id: Text,
  change: Edit<Shift>,
) -> Shift {
  week = calendar.week_of(date)
  saved = access.own_sheet(db, user, week).entry(id)
    else fail calls.not_found("That entry has been deleted.")
  pieces = change.over(Shift(week, saved)).pieces(firm.time_zone(db), id, tx.new_id())
  if pieces[0].week != week {
    fail calls.invalid("An entry can't be moved to another week.")
  }

  save_pieces(edit db, user, tx.now, pieces)
  Shift(week, pieces[0].entry)
}

export mutation delete(user: User, edit db: State, edit tx: Tx, id: Text, seen: Seen<Shift>) {
  week = calendar.week_of(seen.value.date)
  own = access.own_sheet(db, user, week)
  saved = own.entry(id) else return
  seen.check_unchanged(Shift(week, saved))
  access.put_own_sheet(edit db, user, week, own.without(id, Stamp { user_id: user.id, at: tx.now }))
}

// Repeats one day's times and projects on another, without the notes.
export mutation copy_day(user: User, edit db: State, edit tx: Tx, source: Date, target: Date) {
  (week, firm_zone) = (calendar.week_of(source), firm.time_zone(db))
  var pieces = List<Piece>()
  for saved in access.own_sheet(db, user, week).entries {
    if saved.day != calendar.day_of(source) { continue }
    repeated = Shift { ..Shift(week, saved), date: target, note: "" }
    pieces.append(repeated.pieces(firm_zone, tx.new_id(), tx.new_id()))
  }

  if pieces.is_empty() { fail calls.invalid("That day has no time to copy.") }
  save_pieces(edit db, user, tx.now, pieces)
}

export mutation submit(
  user: User,
  edit db: State,
  edit tx: Tx,
  date: Date,
  seen: Seen<List<Shift>>,
) {
  week = calendar.week_of(date)
  var own = access.own_sheet(db, user, week)
  seen.check_unchanged(own.entries.map(saved => Shift(week, saved)))
  own.submit(Stamp { user_id: user.id, at: tx.now })
  access.put_own_sheet(edit db, user, week, own)
}

// Each week is revised once, so that a charge can't dip and then seem to rise within one save.
fn save_pieces(edit db: State, user: User, now: Moment, pieces: [Piece]) {
  claim if succeeds {
    only_corrects(old db, db, Stamp { user_id: user.id, at: now })
  }

  today = firm.today(db, now)
  if pieces.any(it => calendar.days_after(it.week, it.entry.day) > today) {
    fail calls.invalid("You can't enter time for a day that hasn't begun.")
  }

  stamp = Stamp { user_id: user.id, at: now }
  weeks = Set.of(pieces.map(it => it.week)).keys()
  if weeks.size > 1 { check_all_are_open(db, user, weeks) }
  for done, week in weeks {
    invariant every i in done..weeks.size {
      identical(db.sheets.row((weeks[i], user.id)), (old db).sheets.row((weeks[i], user.id)))
    }

    invariant every i in done..weeks.size {
      every at: VersionKey {
        VersionId(at).sheet.week != weeks[i]
          or identical(db.amendments.row(at), (old db).amendments.row(at))
      }
    }

    invariant only_corrects(old db, db, stamp)

    own = access.own_sheet(db, user, week)
    added = pieces.filter(it => it.week == week).map(it => it.entry)
    for it in added { check_takes_time(db, own, it.project_id) }
    newest = db.newest(access.own_id(user, week))
    corrected = own.including(added, stamp)
    prove identical(db.row_at(newest), (old db).row_at(newest))
    prove sheet_rules.is_correction((old db).version_at(newest), corrected) by {
      cases db.row_at(newest) is none
    }

    db.put_version(newest, corrected)
  }
}

// Whether all that happened to the weeks and amendments is that their engineer corrected some.
spec fn only_corrects(before: State, after: State, stamp: Stamp) -> Bool {
  (every at: SheetKey {
    identical(after.sheets.row(at), before.sheets.row(at))
      or (SheetId(at).engineer_id == stamp.user_id
        and is_corrected(before.sheet_at(at), after.sheet_at(at), stamp))
  })
    and (every at: SheetKey {
      if before.sheets.row(at) is none {
        after.has_right_threshold(at)
      } else {
        after.sheets.row(at) is not none
          and after.sheet_at(at).threshold == before.sheet_at(at).threshold
      }
    })
    and every at: VersionKey {
      (was, current) = (before.amendment_at(at), after.amendment_at(at))
      identical(after.amendments.row(at), before.amendments.row(at))
        or (VersionId(at).sheet.engineer_id == stamp.user_id
          and before.amendments.row(at) is not none
          and after.amendments.row(at) is not none
          and current.threshold == was.threshold
          and is_corrected(was, current, stamp))
    }
}

spec fn is_corrected(was: Sheet, current: Sheet, stamp: Stamp) -> Bool {
  sheet_rules.is_correction(was, current)
    and history_rules.extends(was.events, current.events, stamp)
}

// Sunday night's shift touches a week that isn't on the screen, so say which is in the way.
fn check_all_are_open(db: State, user: User, weeks: [Date]) {
  names = weeks
    .filter(week => access.own_sheet(db, user, week).is_closed)
    .map(week => "the week of {zone.format("%b %-d, %Y", week.start_of_day())}")
  if names.is_empty() { return }
  fail calls.invalid(
    "That shift needs an amendment to {names.join(" and ")}, which payroll has closed."
  )
}

// A week that has an archived project, or is waiting for its hours, can still be corrected.
fn check_takes_time(db: State, own: Sheet, project_id: Str) {
  project = access.project(db, project_id)
  is_in_week = own.has_hours_on(project_id) or own.emptied_ids().has(project_id)
  if project.is_archived and not is_in_week {
    fail calls.invalid("{project.name} has been archived.", field: "project_id")
  }
}
