// Who may see and do what. Queries and mutations get their rows from these functions, and don't
// test the user themselves. main.stet lists the ones that can look inside a timesheet.
import calls
import time { Date }
import server/backend { User }
import server/private_rows { Private }
import ./firm
import ./sheet { Sheet }
import ./state { Project, State }

// Everyone who is signed in may know of every project, since they may work on any.
pub fn project(db: State, id: Str) -> Project {
  db.projects.get(id) else fail calls.not_found("There's no such project.")
}

// ## Engineers

// A week that they haven't begun is blank.
pub fn own_sheet(db: State, user: User, week: Date) -> Sheet {
  stored = db.sheets.get((week, user.id))
    else return Sheet { threshold: firm.threshold_for(db, week) }
  stored.read(private_rows.read_as(user.id)) else panic("a sheet is saved under its owner's id")
}

pub fn own_open_weeks(db: State, user: User) -> List<Date> {
  db.sheets.all_with_key(it => it.open, user.id).keys().map(key => key.0)
}

pub fn save_own_sheet(edit db: State, user: User, week: Date, take changed: Sheet) {
  db.sheets.put((week, user.id), Private(user.id, changed))
}
