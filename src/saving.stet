// Saves an engineer's new or corrected entries, each in its own week or open amendment.
import calls
import time { Date }
import zone
import server/backend { User }
import ./access
import ./calendar
import ./firm
import ./history { Stamp }
import ./history_rules
import ./ids { SheetId, VersionId }
import ./sheet { Sheet }
import ./sheet_rules
import ./shift { Piece }
import ./state { SheetKey, State, VersionKey }

// Each week is revised once, so that a charge can't dip and then seem to rise within one save.
pub fn save_pieces(edit db: State, user: User, now: Moment, pieces: [Piece]) {
  claim if succeeds {
    only_corrects(old db, db, Stamp { user_id: user.id, at: now })
  }

  today = firm.today(db, now)
  if pieces.any(it => calendar.days_after(it.week, it.entry.day) > today) {
    fail calls.invalid("You can't enter time for a day that hasn't begun.")
  }

  stamp = Stamp { user_id: user.id, at: now }
  weeks = Set.of(pieces.map(it => it.week)).keys()
  if weeks.size > 1 { check_all_are_open(db, user, weeks) }
  for done, week in weeks {
    invariant every i in done..weeks.size {
      identical(db.sheets.row((weeks[i], user.id)), (old db).sheets.row((weeks[i], user.id)))
    }

    invariant every i in done..weeks.size {
      every at: VersionKey {
        VersionId(at).sheet.week != weeks[i]
          or identical(db.amendments.row(at), (old db).amendments.row(at))
      }
    }

    invariant only_corrects(old db, db, stamp)

    own = access.own_sheet(db, user, week)
    added = pieces.filter(it => it.week == week).map(it => it.entry)
    for it in added { check_takes_time(db, own, it.project_id) }
    newest = db.newest(access.own_id(user, week))
    corrected = own.including(added, stamp)
    prove identical(db.row_at(newest), (old db).row_at(newest))
    prove sheet_rules.is_correction((old db).version_at(newest), corrected) by {
      cases db.row_at(newest) is none
    }

    db.put_version(newest, corrected)
  }
}

// Sunday night's shift touches a week that isn't on the screen, so say which is in the way.
fn check_all_are_open(db: State, user: User, weeks: [Date]) {
  names = weeks
    .filter(week => access.own_sheet(db, user, week).is_closed)
    .map(week => "the week of {zone.format("%b %-d, %Y", week.start_of_day())}")
  if names.is_empty() { return }
  fail calls.invalid(
    "That shift needs an amendment to {names.join(" and ")}, which payroll has closed."
  )
}

// A week that has an archived project, or is waiting for its hours, can still be corrected.
fn check_takes_time(db: State, own: Sheet, project_id: Str) {
  project = access.project(db, project_id)
  is_in_week = own.has_hours_on(project_id) or own.emptied_ids().has(project_id)
  if project.is_archived and not is_in_week {
    fail calls.invalid("{project.name} has been archived.", field: "project_id")
  }
}

// ## What `save_pieces` claims

// Whether all that happened to the weeks and amendments is that their engineer corrected some.
spec fn only_corrects(before: State, after: State, stamp: Stamp) -> Bool {
  (every at: SheetKey {
    identical(after.sheets.row(at), before.sheets.row(at))
      or (SheetId(at).engineer_id == stamp.user_id
        and is_corrected(before.sheet_at(at), after.sheet_at(at), stamp))
  })
    and (every at: SheetKey {
      if before.sheets.row(at) is none {
        after.has_right_threshold(at)
      } else {
        after.sheets.row(at) is not none
          and after.sheet_at(at).threshold == before.sheet_at(at).threshold
      }
    })
    and every at: VersionKey {
      (was, current) = (before.amendment_at(at), after.amendment_at(at))
      identical(after.amendments.row(at), before.amendments.row(at))
        or (VersionId(at).sheet.engineer_id == stamp.user_id
          and before.amendments.row(at) is not none
          and after.amendments.row(at) is not none
          and current.threshold == was.threshold
          and is_corrected(was, current, stamp))
    }
}

spec fn is_corrected(was: Sheet, current: Sheet, stamp: Stamp) -> Bool {
  sheet_rules.is_correction(was, current)
    and history_rules.extends(was.events, current.events, stamp)
}
