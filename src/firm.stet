// What's the same for the whole firm: its time zone, and its overtime threshold.
import time { Date }
import tzdata
import zone { Zone }
import server/store
import ./overtime { Threshold }
import ./state { State }

pub fn time_zone(db: State) -> Zone {
  tzdata.load(db.time_zone) else panic("only a known zone is saved")
}

pub fn today(db: State, now: Moment) -> Date { time_zone(db).to_local(now).date }

type Thresholds = store.Table<Date, Threshold>

// A threshold applies from its week until the next change, and it's 40 hours before the first.
pub spec fn has_threshold(changes: Thresholds, week: Date, minutes: Int) -> Bool {
  opaque

  (minutes == 2400 and every date: Date { date > week or changes.row(date) is none })
    or any since: Date {
      since <= week
        and changes.row(since) == minutes
        and every date: Date { date <= since or date > week or changes.row(date) is none }
    }
}

pub proof fn earlier_weeks_keep_theirs(before: Thresholds, after: Thresholds, changed: Date) {
  require after.differs_only_at(before, changed)
  claim every week: Date {
    every minutes: Threshold {
      if week < changed and has_threshold(before, week, minutes) {
        has_threshold(after, week, minutes)
      }
    }
  }
}

pub fn threshold_for(db: State, week: Date) -> Threshold {
  claim has_threshold(db.thresholds, week, result)

  // A proof doesn't know which dates a walk's `through` or `from` keeps, so this uses a filter.
  since =
    db.thresholds.all().keys().filter(it => it <= week).max() else return state.usual_threshold
  db.thresholds.get(since) else panic("that's one of its keys")
}
