// Payroll's settings: the overtime threshold, and the firm's time zone.
import calls { Edit, Seen }
import time { Date }
import tzdata
import server/backend { Now, Staff, Tx }
import ./access
import ./calendar
import ./firm
import ./history { Stamp }
import ./history_rules
import ./ids { SheetId }
import ./sheet_rules
import ./state { SheetKey, State }

pub type Hours = Int where 1 <= it <= 167, "Enter from 1 to 167 hours."
pub type Minutes = Int where 0 <= it <= 59, "Enter from 0 to 59 minutes."

// It applies from `week` until the next change.
pub data ThresholdChange { week: Date, minutes: Int }

pub data Settings {
  time_zone: Text,
  today: Date,
  first_threshold: Int,
  changes: List<ThresholdChange>,
}

export query show(_staff: Staff, db: State, now: Now) -> Settings {
  Settings {
    time_zone: db.time_zone,
    today: firm.today(db, now),
    first_threshold: state.usual_threshold,
    changes: db.thresholds.all()
      .to_list()
      .map(((week, minutes)) => ThresholdChange { week, minutes }),
  }
}

export query time_zones(_staff: Staff) -> List<Text> { tzdata.names() }

export mutation set_time_zone(_staff: Staff, edit db: State, change: Edit<Text?>) -> Text? {
  name = change.over(db.time_zone) else ""
  if tzdata.load(name) is none { fail calls.invalid("Choose a time zone from the list.") }
  db.time_zone = name
  name
}

export mutation set_threshold(
  staff: Staff,
  edit db: State,
  edit tx: Tx,
  date: Date,
  hours: Hours,
  minutes: Minutes,
) {
  week = calendar.week_of(date)
  db.thresholds.put(week, hours * 60 + minutes)
  proof firm.earlier_weeks_keep_theirs((old db).thresholds, db.thresholds, week)
  recount_from(edit db, staff, tx, week)
}

export mutation remove_threshold(
  staff: Staff,
  edit db: State,
  edit tx: Tx,
  seen: Seen<ThresholdChange>,
) {
  week = seen.value.week
  minutes = db.thresholds.get(week) else return
  seen.check_unchanged(ThresholdChange { week, minutes })
  db.thresholds.remove(week)
  proof firm.earlier_weeks_keep_theirs((old db).thresholds, db.thresholds, week)
  recount_from(edit db, staff, tx, week)
}

// Gives each open sheet the threshold that its week now has.
fn recount_from(edit db: State, staff: Staff, tx: Tx, week: Date) {
  stamp = Stamp { user_id: tx.user_id, at: tx.now }

  // This uses a filter for the same reason as `firm.threshold_for`.
  keys = db.sheets.all().keys().filter(((monday, _)) => monday >= week)
  for done, key in keys {
    invariant every i in done..keys.size {
      identical(db.sheets.row(keys[i]), (old db).sheets.row(keys[i]))
    }

    invariant every i in 0..done { db.has_right_threshold(keys[i]) }
    invariant every at: SheetKey {
      (was, current) = ((old db).sheet_at(at), db.sheet_at(at))
      identical(db.sheets.row(at), (old db).sheets.row(at))
        or (keys.has(at)
          and current.entries == was.entries
          and sheet_rules.is_correction(was, current)
          and history_rules.extends(was.events, current.events, stamp)
          and history_rules.records_threshold(was, current, stamp))
    }

    id = SheetId(key)
    saved = access.any_sheet(db, staff, id)
    threshold = firm.threshold_for(db, id.week)
    if saved.is_closed or saved.threshold == threshold { continue }
    recounted = saved.revised(saved.entries, threshold, stamp)
    prove sheet_rules.is_correction((old db).sheet_at(key), recounted)
    prove recounted.entries == (old db).sheet_at(key).entries
    db.put_sheet(key, recounted)
  }

  prove every at: SheetKey { SheetId(at).week < week or db.has_right_threshold(at) }
}
