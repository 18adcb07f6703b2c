// Who may see and do what. Queries and mutations get their rows from these functions, and don't
// test the user themselves. main.stet lists the ones that can look inside a timesheet.
import calls
import fields
import time { Date }
import server/backend { Staff, User }
import server/private_rows
import ./firm
import ./history { Stamp }
import ./roles
import ./sheet { Sheet, Slice, Verdict }
import ./state { Project, SheetKey, State, VersionKey }

// Everyone who is signed in may know of every project, since they may work on any.
pub fn project(db: State, id: Str) -> Project {
  db.projects.get(id) else fail calls.not_found("There's no such project.")
}

// ## Engineers

// The newest version of a week, which is the only one that can be open.
pub fn own_sheet(db: State, user: User, week: Date) -> Sheet {
  own_version(db, user, week, db.newest((week, user.id)).2)
}

// The week, and then each of its amendments.
pub fn own_versions(db: State, user: User, week: Date) -> List<Sheet> {
  List.filled_by(db.newest((week, user.id)).2 + 1, number => own_version(db, user, week, number))
}

// A week that they haven't begun is blank.
pub fn own_version(db: State, user: User, week: Date, number: Int) -> Sheet {
  claim if db.row_at((week, user.id, number)) is not none {
    identical(result, db.version_at((week, user.id, number)))
  } else {
    number == 0
      and identical(result, Sheet { threshold: result.threshold })
      and firm.has_threshold(db.thresholds, week, result.threshold)
  }

  stored = db.version((week, user.id, number)) else {
    if number != 0 { panic("a week's amendments are numbered with no gap") }
    return Sheet { threshold: firm.threshold_for(db, week) }
  }

  stored.read(private_rows.read_as(user.id)) else panic("a sheet is saved under its owner's id")
}

pub fn own_open_weeks(db: State, user: User) -> List<Date> {
  db.sheets.all_with_key(it => it.open, user.id).keys().map(key => key.0)
}

pub fn own_weeks_being_amended(db: State, user: User) -> List<Date> {
  db.amendments.all_with_key(it => it.open, user.id).keys().map(key => key.0)
}

// ## Leads and deputies

pub data SliceId { week: Date, engineer_id: Text, project_id: Text }
pub SliceId is fields.Fields

// A deputy sees and decides just as the lead does, so what's said of a lead here goes for both.
fn is_lead_or_deputy(user: User, saved: Project) -> Bool {
  saved.lead_id == user.id or saved.deputy_id == user.id
}

// The same for claims, which mustn't share a mistake with the code.
spec fn is_named_on(db: State, user: User, project_id: Str) -> Bool {
  db.projects.row(project_id) is some(it) and (it.lead_id == user.id or it.deputy_id == user.id)
}

// Whether they may see this project's slices.
pub fn oversees(user: User, saved: Project) -> Bool {
  is_lead_or_deputy(user, saved) or roles.is_payroll(user.role)
}

pub fn overseen_projects(db: State, user: User) -> List<(Text, Project)> {
  db.projects.all().to_list().filter(((_, saved)) => oversees(user, saved))
}

fn check_oversees(db: State, user: User, project_id: Str) {
  saved = project(db, project_id)
  if not oversees(user, saved) {
    named = if saved.deputy_id is none { "its lead" } else { "its lead, its deputy" }
    fail calls.forbidden("Only {named} and payroll can see that project's hours.")
  }
}

// A lead's queries never get the whole sheet, so they can't give away the rest of it. This is none
// if that version of the week doesn't concern the project.
pub fn slice_in(db: State, user: User, id: SliceId, number: Int) -> Slice? {
  spec version = db.version_at((id.week, id.engineer_id, number))
  claim if succeeds {
    is_named_on(db, user, id.project_id) or user.role >= roles.Role.payroll.rank()
  }

  claim if succeeds and result is some(found) {
    found.is_part_of(version, id.project_id)
      and every it in found.counted { it.entry.project_id == id.project_id }
  }

  // A lead is never kept from hours that were worked on their project.
  claim if is_named_on(db, user, id.project_id) { succeeds }
  claim if succeeds { (result is not none) == version.concerns(id.project_id) }

  check_oversees(db, user, id.project_id)
  stored = try db.version((id.week, id.engineer_id, number))
  whole = stored.read(private_rows.read_as(stored.owner)) else panic("that's its owner")
  if whole.concerns(id.project_id) { whole.slice(id.project_id) } else { none }
}

// The slice in each version of the week that concerns the project, with the oldest first.
pub fn slices(db: State, user: User, id: SliceId) -> List<Slice> {
  count = db.newest((id.week, id.engineer_id)).2 + 1
  found = List.filled_by(count, number => slice_in(db, user, id, number)).filter_map(it => it)
  if found.is_empty() { fail no_such_hours() }
  found
}

// The newest of those, which is the only one that can be decided on.
pub fn slice(db: State, user: User, id: SliceId) -> Slice {
  spec week = id.week
  spec engineer_id = id.engineer_id
  spec newest = db.newest((week, engineer_id)).2
  claim if succeeds {
    any number in 0..=newest {
      result.is_part_of(db.version_at((week, engineer_id, number)), id.project_id)
    }
  }

  claim if succeeds and db.newest_at((week, engineer_id)).concerns(id.project_id) {
    result.is_part_of(db.newest_at((week, engineer_id)), id.project_id)
  }

  claim if is_named_on(db, user, id.project_id) and fails {
    every number in 0..=newest {
      not db.version_at((week, engineer_id, number)).concerns(id.project_id)
    }
  }

  check_oversees(db, user, id.project_id)
  for number in reverse 0..=db.newest((id.week, id.engineer_id)).2 {
    invariant every later in number + 1..=newest {
      not db.version_at((week, engineer_id, later)).concerns(id.project_id)
    }

    if slice_in(db, user, id, number) is some(found) { return found }
  }

  fail no_such_hours()
}

pub fn slices_between(
  db: State,
  user: User,
  project_id: Str,
  first: Date,
  last: Date,
) -> List<SliceId> {
  check_oversees(db, user, project_id)
  weeks = db.sheets.all_with_key(it => it.project, project_id).keys()
  amended = db.amendments.all_with_key(it => it.project, project_id).keys()
  Set.of((weeks + amended.map(key => (key.0, key.1))).filter(key => first <= key.0 <= last))
    .keys()
    .map(((week, engineer_id)) => SliceId { week, engineer_id, project_id })
}

fn no_such_hours() -> calls.CallError {
  calls.not_found("That week has no hours on this project. They may have been deleted or moved.")
}

// Returns why they may not approve or return this engineer's hours, or none if they may.
pub fn decision_refusal(user: User, saved: Project, engineer_id: Str) -> Text? {
  if engineer_id == user.id { return "You can't approve or return your own hours." }
  stands_in = saved.lead_id == engineer_id and roles.is_payroll(user.role)
  if is_lead_or_deputy(user, saved) or stands_in { return none }
  named = if saved.deputy_id is none { "lead" } else { "lead or deputy" }
  "Only the project's {named} can approve or return those hours."
}

pub fn slices_to_decide(db: State, user: User) -> List<SliceId> {
  var ids = List<SliceId>()
  for (project_id, saved) in overseen_projects(db, user) {
    weeks = db.sheets.all_with_key(it => it.waiting, project_id).keys()
    amended = db.amendments.all_with_key(it => it.waiting, project_id).keys()
    for (week, engineer_id) in weeks + amended.map(key => (key.0, key.1)) {
      if decision_refusal(user, saved, engineer_id) is none {
        ids.push(SliceId { week, engineer_id, project_id })
      }
    }
  }

  ids.sorted_by(id => id.week)
}

pub fn decide(edit db: State, user: User, id: SliceId, verdict: Verdict, now: Moment) {
  refusal = decision_refusal(user, project(db, id.project_id), id.engineer_id)
  if refusal is some(reason) { fail calls.forbidden(reason) }
  key = db.newest((id.week, id.engineer_id))
  stored = db.version(key) else fail no_such_hours()
  var whole: Sheet = stored.read(private_rows.read_as(stored.owner)) else panic("that's its owner")

  // To a lead who can't see its amendment, the week is just closed.
  if not whole.concerns(id.project_id) { fail sheet.closed_week() }
  whole.decide(id.project_id, verdict, Stamp { user_id: user.id, at: now })
  db.put_version(key, whole)
}

// ## Payroll

// The week itself, without its amendments.
pub fn any_sheet(db: State, staff: Staff, key: SheetKey) -> Sheet {
  claim if succeeds { identical(result, db.sheet_at(key)) }

  any_version(db, staff, (key.0, key.1, 0))
}

// The week, and then each of its amendments.
pub fn any_versions(db: State, staff: Staff, key: SheetKey) -> List<Sheet> {
  List.filled_by(db.newest(key).2 + 1, number => any_version(db, staff, (key.0, key.1, number)))
}

// Only payroll's calls have a Staff.
pub fn any_version(db: State, _staff: Staff, key: VersionKey) -> Sheet {
  claim if succeeds { identical(result, db.version_at(key)) }

  stored = db.version(key) else fail calls.not_found("There's no such timesheet.")
  stored.read(private_rows.read_as(stored.owner)) else panic("that's its owner")
}
