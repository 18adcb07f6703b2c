// What's the same for the whole firm: its time zone, and its overtime threshold.
import time { Date }
import tzdata
import zone { Zone }
import ./overtime { Threshold }
import ./state { State }

pub fn time_zone(db: State) -> Zone {
  tzdata.load(db.time_zone) else panic("only a known zone is saved")
}

pub fn today(db: State, now: Moment) -> Date { time_zone(db).to_local(now).date }

pub fn threshold_for(db: State, week: Date) -> Threshold {
  db.thresholds.all().through(week).values().last() else state.usual_threshold
}
