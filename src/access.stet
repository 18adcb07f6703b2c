// Who may see and do what. Queries and mutations get their rows from these functions, and don't
// test the user themselves. main.stet lists the ones that can look inside a timesheet.
import calls
import time { Date }
import server/backend { Staff, User }
import server/private_rows
import ./firm
import ./history { Stamp }
import ./ids { SheetId, SliceId, VersionId, week_itself }
import ./roles
import ./sheet { Sheet, Slice, Verdict }
import ./state { Project, SheetKey, State, VersionKey }

// Everyone who is signed in may know of every project, since they may work on any.
pub fn project(db: State, id: Str) -> Project {
  db.projects.get(id) else fail calls.not_found("There's no such project.")
}

// ## Engineers

pub fn own_id(user: User, week: Date) -> SheetId { SheetId { week, engineer_id: user.id } }

// The newest version of a week, which is the only one that can be open.
pub fn own_sheet(db: State, user: User, week: Date) -> Sheet {
  own_version(db, user, week, db.newest(own_id(user, week)).number)
}

pub fn put_own_sheet(edit db: State, user: User, week: Date, take saved: Sheet) {
  db.put_version(db.newest(own_id(user, week)), saved)
}

// The week, and then each of its amendments.
pub fn own_versions(db: State, user: User, week: Date) -> List<Sheet> {
  count = db.version_count(own_id(user, week))
  List.filled_by(count, number => own_version(db, user, week, number))
}

// A week that they haven't begun is blank.
pub fn own_version(db: State, user: User, week: Date, number: Int) -> Sheet {
  spec theirs = SheetId { week, engineer_id: user.id }.version(number)
  claim if db.row_at(theirs) is not none {
    identical(result, db.version_at(theirs))
  } else {
    number == week_itself
      and identical(result, Sheet { threshold: result.threshold })
      and firm.has_threshold(db.thresholds, week, result.threshold)
  }

  stored = db.version(own_id(user, week).version(number)) else {
    if number != week_itself { panic("a week's amendments are numbered with no gap") }
    return Sheet { threshold: firm.threshold_for(db, week) }
  }

  stored.read(private_rows.read_as(user.id)) else panic("a sheet is saved under its owner's id")
}

pub fn own_open_weeks(db: State, user: User) -> List<Date> {
  db.sheets.all_with_key(it => it.open, user.id).keys().map(((week, _)) => week)
}

pub fn own_weeks_being_amended(db: State, user: User) -> List<Date> {
  db.amendments.all_with_key(it => it.open, user.id).keys().map(((week, _, _)) => week)
}

// ## Leads and deputies

// A deputy sees and decides just as the lead does, so what's said of a lead here goes for both.
fn is_lead_or_deputy(user: User, saved: Project) -> Bool {
  saved.lead_id == user.id or saved.deputy_id == user.id
}

// The same for claims, which mustn't share a mistake with the code.
spec fn is_named_on(db: State, user: User, project_id: Str) -> Bool {
  db.projects.row(project_id) is some(it) and (it.lead_id == user.id or it.deputy_id == user.id)
}

// Whether they may see this project's slices.
pub fn oversees(user: User, saved: Project) -> Bool {
  is_lead_or_deputy(user, saved) or roles.is_payroll(user.role)
}

pub fn overseen_projects(db: State, user: User) -> List<(Text, Project)> {
  db.projects.all().to_list().filter(((_, saved)) => oversees(user, saved))
}

fn check_oversees(db: State, user: User, project_id: Str) {
  saved = project(db, project_id)
  if not oversees(user, saved) {
    named = if saved.deputy_id is none { "its lead" } else { "its lead, its deputy" }
    fail calls.forbidden("Only {named} and payroll can see that project's hours.")
  }
}

// A lead's queries never get the whole sheet, so they can't give away the rest of it. This is none
// if that version of the week doesn't concern the project.
pub fn slice_in(db: State, user: User, id: SliceId, number: Int) -> Slice? {
  spec version = db.version_at(id.sheet().version(number))
  claim if succeeds {
    is_named_on(db, user, id.project_id) or user.role >= roles.Role.payroll.rank()
  }

  claim if succeeds and result is some(found) {
    found.is_part_of(version, id.project_id)
      and every it in found.counted { it.entry.project_id == id.project_id }
  }

  // A lead is never kept from hours that were worked on their project.
  claim if is_named_on(db, user, id.project_id) { succeeds }
  claim if succeeds { (result is not none) == version.concerns(id.project_id) }

  check_oversees(db, user, id.project_id)
  stored = try db.version(id.sheet().version(number))
  whole = stored.read(private_rows.read_as(stored.owner)) else panic("that's its owner")
  if whole.concerns(id.project_id) { whole.slice(id.project_id) } else { none }
}

// The slice in each version of the week that concerns the project, with the oldest first.
pub fn slices(db: State, user: User, id: SliceId) -> List<Slice> {
  count = db.version_count(id.sheet())
  found = List.filled_by(count, number => slice_in(db, user, id, number)).filter_map(it => it)
  if found.is_empty() { fail no_such_hours() }
  found
}

// The newest of those, which is the only one that can be decided on.
pub fn slice(db: State, user: User, id: SliceId) -> Slice {
  spec sheet_id = id.sheet()
  spec newest = db.newest(sheet_id).number
  claim if succeeds {
    any number in 0..=newest {
      result.is_part_of(db.version_at(sheet_id.version(number)), id.project_id)
    }
  }

  claim if succeeds and db.newest_at(sheet_id).concerns(id.project_id) {
    result.is_part_of(db.newest_at(sheet_id), id.project_id)
  }

  claim if is_named_on(db, user, id.project_id) and fails {
    every number in 0..=newest {
      not db.version_at(sheet_id.version(number)).concerns(id.project_id)
    }
  }

  check_oversees(db, user, id.project_id)
  for number in reverse 0..=db.newest(id.sheet()).number {
    invariant every later in number + 1..=newest {
      not db.version_at(sheet_id.version(later)).concerns(id.project_id)
    }

    if slice_in(db, user, id, number) is some(found) { return found }
  }

  fail no_such_hours()
}

pub fn slices_between(
  db: State,
  user: User,
  project_id: Str,
  first: Date,
  last: Date,
) -> List<SliceId> {
  check_oversees(db, user, project_id)
  worked_on = slices_of(
    project_id,
    db.sheets.all_with_key(it => it.project, project_id).keys(),
    db.amendments.all_with_key(it => it.project, project_id).keys(),
  )

  Set.of(worked_on.filter(id => first <= id.week <= last)).keys()
}

// A project's slice of each of these weeks and amendments. It takes the keys so as not to copy
// them.
fn slices_of(
  project_id: Str,
  take weeks: List<SheetKey>,
  take amendments: List<VersionKey>,
) -> List<SliceId> {
  var found = List<SliceId>()
  for key in take weeks { found.push(SheetId(key).slice(project_id)) }
  for key in take amendments { found.push(VersionId(key).sheet.slice(project_id)) }
  found
}

fn no_such_hours() -> calls.CallError {
  calls.not_found("That week has no hours on this project. They may have been deleted or moved.")
}

// Returns why they may not approve or return this engineer's hours, or none if they may.
pub fn decision_refusal(user: User, saved: Project, engineer_id: Str) -> Text? {
  if engineer_id == user.id { return "You can't approve or return your own hours." }
  stands_in = saved.lead_id == engineer_id and roles.is_payroll(user.role)
  if is_lead_or_deputy(user, saved) or stands_in { return none }
  named = if saved.deputy_id is none { "lead" } else { "lead or deputy" }
  "Only the project's {named} can approve or return those hours."
}

pub fn slices_to_decide(db: State, user: User) -> List<SliceId> {
  var found = List<SliceId>()
  for (project_id, saved) in overseen_projects(db, user) {
    waiting = slices_of(
      project_id,
      db.sheets.all_with_key(it => it.waiting, project_id).keys(),
      db.amendments.all_with_key(it => it.waiting, project_id).keys(),
    )

    for id in take waiting {
      if decision_refusal(user, saved, id.engineer_id) is none { found.push(id) }
    }
  }

  found.sorted_by(id => id.week)
}

pub fn decide(edit db: State, user: User, id: SliceId, verdict: Verdict, now: Moment) {
  refusal = decision_refusal(user, project(db, id.project_id), id.engineer_id)
  if refusal is some(reason) { fail calls.forbidden(reason) }
  newest = db.newest(id.sheet())
  stored = db.version(newest) else fail no_such_hours()
  var whole: Sheet = stored.read(private_rows.read_as(stored.owner)) else panic("that's its owner")

  // To a lead who can't see its amendment, the week is just closed.
  if not whole.concerns(id.project_id) { fail sheet.closed_week() }
  whole.decide(id.project_id, verdict, Stamp { user_id: user.id, at: now })
  db.put_version(newest, whole)
}

// ## Payroll

// The week itself, without its amendments.
pub fn any_sheet(db: State, staff: Staff, id: SheetId) -> Sheet {
  claim if succeeds { identical(result, db.sheet_at(id.key())) }

  any_version(db, staff, id.version(week_itself))
}

// The week, and then each of its amendments.
pub fn any_versions(db: State, staff: Staff, id: SheetId) -> List<Sheet> {
  List.filled_by(db.version_count(id), number => any_version(db, staff, id.version(number)))
}

// Only payroll's calls have a Staff.
pub fn any_version(db: State, _staff: Staff, id: VersionId) -> Sheet {
  claim if succeeds { identical(result, db.version_at(id)) }

  stored = db.version(id) else fail calls.not_found("There's no such timesheet.")
  stored.read(private_rows.read_as(stored.owner)) else panic("that's its owner")
}
