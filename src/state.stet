// What the server saves. Rows are held in memory, and each change is synced to a log on disk before
// the reply is sent.
import time { Date }
import server/members
import server/private_rows { Private }
import server/saved_state
import server/store
import ./amendment { Filing }
import ./amendment_rules
import ./calendar
import ./entry_rules
import ./firm
import ./history { Stamp }
import ./history_order
import ./history_rules
import ./overtime { Threshold }
import ./roles { Role }
import ./sheet { Sheet }
import ./sheet_rules

// A form shows the message that follows each `where`.
pub type UserName = Text
  where not it.is_blank() and it.char_count() <= 100, "Enter a name of up to 100 characters."

pub type ProjectCode = Text
  where not it.is_blank() and it.char_count() <= 12, "Enter a code of up to 12 characters."

pub type ProjectName = Text
  where not it.is_blank() and it.char_count() <= 60, "Enter a name of up to 60 characters."

// One of the palette's chart colors.
pub const color_count = 8
pub type Color = Int where 1 <= it <= color_count

pub data Project {
  code: ProjectCode,
  name: ProjectName,
  lead_id: Text,
  color: Color,
  is_archived: Bool = false,
  deputy_id: Text? = none,
}

// A week's Monday, and the engineer's id.
pub type SheetKey = (Date, Text)

pub data SheetIndexes {
  open: store.Index<Text>,     // the engineer, if the week has hours and isn't closed
  project: store.Index<Text>,  // each project that was worked on
  waiting: store.Index<Text>,  // each project whose slice waits for its lead
}

pub SheetIndexes is store.Indexes<SheetKey, Private<Sheet>> {
  fn add_keys(edit self, key: SheetKey, stored: Private<Sheet>) {
    saved = stored.read_for_index(@open)
    if not saved.is_closed and not saved.entries.is_empty() { @open.add(key.1) }
    for project_id in saved.project_ids() {
      @project.add(project_id)
      if saved.review(project_id).waits_for_lead() { @waiting.add(project_id) }
    }
  }
}

// The same, and a number. The week itself is 0, and its amendments follow in order. Only the newest
// version of a week can be open.
pub type VersionKey = (Date, Text, Int)

pub data AmendmentIndexes {
  open: store.Index<Text>,     // the engineer, if it isn't closed
  project: store.Index<Text>,  // each project that was worked on
  waiting: store.Index<Text>,  // each project whose slice waits for its lead
  filed: store.Index<Date>,    // the week during which it was closed
}

pub AmendmentIndexes is store.Indexes<VersionKey, Private<Sheet>> {
  fn add_keys(edit self, key: VersionKey, stored: Private<Sheet>) {
    saved = stored.read_for_index(@open)
    if not saved.is_closed { @open.add(key.1) }
    if saved.amendment?.filing is some(filing) { @filed.add(filing.week) }
    for project_id in saved.project_ids() {
      @project.add(project_id)
      if saved.review(project_id).waits_for_lead() { @waiting.add(project_id) }
    }
  }
}

pub const usual_threshold: Threshold = 40 * 60

pub type State {
  // By user id. Show these to others, and not email addresses.
  pub names: store.Table<Text, UserName> = store.Table(),
  pub projects: store.Table<Text, Project> = store.Table(),  // by id
  pub sheets: store.Table<SheetKey, Private<Sheet>, store.InMemory, SheetIndexes> = store.Table(),
  pub amendments: store.Table<VersionKey, Private<Sheet>, store.InMemory, AmendmentIndexes> =
    store.Table(),
  pub thresholds: store.Table<Date, Threshold> = store.Table(),  // by the first week that has each
  pub time_zone: Text = "UTC",
}

pub State is store.Tables

pub fn State.put_sheet(edit self, key: SheetKey, take saved: Sheet) {
  claim identical(@sheet_at(key), old saved) and @sheets.differs_only_at(old @sheets, key)

  @sheets.put(key, Private(key.1, saved))
}

pub fn State.put_amendment(edit self, key: VersionKey, take saved: Sheet) {
  claim identical(@amendment_at(key), old saved)
    and @amendments.differs_only_at(old @amendments, key)
  claim @amendments.row(key) is not none

  @amendments.put(key, Private(key.1, saved))
}

pub fn State.newest(self, key: SheetKey) -> VersionKey {
  (key.0, key.1, @amendments.count_under(key))
}

pub fn State.version(self, key: VersionKey) -> Private<Sheet>? {
  if key.2 == 0 { @sheets.get((key.0, key.1)) } else { @amendments.get(key) }
}

pub fn State.put_version(edit self, key: VersionKey, take saved: Sheet) {
  if key.2 == 0 { @put_sheet((key.0, key.1), saved) } else { @put_amendment(key, saved) }
}

pub const database = saved_state.Database<State>.new()

// Users sign in with an email address that they've shown is theirs. Their session is in a cookie.
pub const store_options: saved_state.Options = saved_state.Options {
  members: members.Options {
    token_transport: :cookie,
    names: :confirmed_emails,
    top_role: Role.admin.rank(),  // An admin who leaves can then be removed by another.
  },
}

pub State is saved_state.Stored {
  keeps_members = true
  keeps_jobs = true
  staff_role = Role.payroll.rank()  // The lowest rank for an export that takes `Staff`.

  // This runs after every change, whichever mutation made it. If a rule is broken, nothing is
  // saved.
  fn rules(before: State, after: State, edit tx: saved_state.Tx) {
    State { names, projects, sheets, amendments, thresholds, time_zone } = after
    is_payroll = roles.is_payroll(tx.role)

    only_own_name = names.all_changes(before.names, (member_id, _, _) => member_id == tx.user_id)
    tx.guard_rule("only payroll can set someone else's name", only_own_name or is_payroll)

    same_projects = projects.all_changes(before.projects, (_, _, _) => false)
    kept_projects = tx.keeps_rule("only payroll sets up projects", same_projects or is_payroll)
    proved require kept_projects

    same_settings = time_zone == before.time_zone
      and thresholds.all_changes(before.thresholds, (_, _, _) => false)
    kept_settings = tx.keeps_rule(
      "only payroll sets the threshold and the time zone",
      same_settings or is_payroll,
    )
    proved require kept_settings

    // A closed week names its projects, and an export knows them by their codes.
    projects_last = projects.all_changes(before.projects, (_, old_project, new_project) => {
      old_project is none or old_project?.code == new_project?.code
    })

    kept_projects_last =
      tx.keeps_rule("a project is never removed, and keeps its code", projects_last)
    proved require kept_projects_last

    two_people = projects.all_changes(before.projects, (_, _, new_row) => {
      project = new_row else return true
      project.deputy_id != project.lead_id
    })

    kept_two_people = tx.keeps_rule("a project's lead isn't its deputy too", two_people)
    proved require kept_two_people

    closed_stays = sheets.all_old_rows(before.sheets, stored => not opened(stored).is_closed)
    kept_closed_stays = tx.keeps_rule("a closed week never changes", closed_stays)
    proved require kept_closed_stays

    same_copies = sheets.all_changes(before.sheets, (_, old_row, new_row) => {
      old_row is none or new_row is none or opened(old_row).threshold == opened(new_row).threshold
    })

    kept_copies =
      tx.keeps_rule("only payroll changes a week's threshold", same_copies or is_payroll)
    proved require kept_copies

    only_own_hours = all_edits(before, after, (key, was, now) => {
      key.1 == tx.user_id
        or (now.entries == was.entries
          and sheet_rules.all_new_reviews(was, now, (_, review) => review is not :submitted))
    })

    kept_only_own_hours =
      tx.keeps_rule("only the engineer changes or submits their hours", only_own_hours)
    proved require kept_only_own_hours

    // An entry that was saved in another time zone keeps its minutes.
    timed_right = all_edits(before, after, (key, was, now) => {
      if now.entries == was.entries { return true }
      firm_zone = firm.time_zone(after)
      now.entries.all(it => was.entries.has(it) or entry_rules.is_timed_right(firm_zone, key.0, it))
    })

    tx.guard_rule("an entry's minutes are the time from its start to its stop", timed_right)

    only_approvers = all_edits(before, after, (key, was, now) => {
      sheet_rules.all_decisions(was, now, project_id => {
        project = before.projects.get(project_id) else return false
        key.1 != tx.user_id
          and (project.lead_id == tx.user_id
            or project.deputy_id == tx.user_id
            or (project.lead_id == key.1 and is_payroll))
      })
    })

    kept_only_approvers = tx.keeps_rule(
      "only its lead or deputy decides on a slice, and never on their own",
      only_approvers,
    )
    proved require kept_only_approvers

    approvals_hold =
      all_edits(before, after, (_, was, now) => { sheet_rules.approvals_hold(was, now) })

    kept_approvals_hold =
      tx.keeps_rule("an approval ends if its entries change or its charge rises", approvals_hold)
    proved require kept_approvals_hold

    sent_again =
      all_edits(before, after, (_, was, now) => { sheet_rules.changed_slices_are_unsent(was, now) })

    kept_sent_again = tx.keeps_rule("a changed slice has to be submitted again", sent_again)
    proved require kept_sent_again

    with_cause =
      all_edits(before, after, (_, was, now) => { sheet_rules.new_reviews_have_cause(was, now) })

    kept_with_cause = tx.keeps_rule("a review doesn't change without cause", with_cause)
    proved require kept_with_cause

    closed_properly = all_edits(before, after, (_, _, now) => {
      not now.is_closed or (is_payroll and now.is_fully_approved())
    })

    kept_closed_properly =
      tx.keeps_rule("only payroll closes a week, and only a fully approved one", closed_properly)
    proved require kept_closed_properly

    closed_when_over = sheets.all_changes(before.sheets, (key, _, new_row) => {
      not opened(new_row).is_closed or calendar.is_over(key.0, firm.today(before, tx.now))
    })

    kept_when_over = tx.keeps_rule("a week isn't closed until it's over", closed_when_over)
    proved require kept_when_over

    closed_amendment_stays =
      amendments.all_old_rows(before.amendments, stored => not opened(stored).is_closed)
    kept_closed_amendment =
      tx.keeps_rule("a closed amendment never changes", closed_amendment_stays)
    proved require kept_closed_amendment

    only_own_amendments = amendments.all_changes(before.amendments, (key, old_row, new_row) => {
      key.1 == tx.user_id or (old_row is not none and new_row is not none)
    })

    kept_own_amendments =
      tx.keeps_rule("only its engineer starts or discards an amendment", only_own_amendments)
    proved require kept_own_amendments

    begun_right = amendments.all_changes(before.amendments, (key, old_row, new_row) => {
      old_row is not none or amendment_rules.begins_from(previous(before, key), opened(new_row))
    })

    kept_begun_right = tx.keeps_rule("an amendment begins as its week was last closed", begun_right)
    proved require kept_begun_right

    weeks_stay_weeks = sheets.all_changes(before.sheets, (_, old_row, new_row) => {
      opened(new_row).amendment == opened(old_row).amendment
    })

    same_start = weeks_stay_weeks and all_amendment_edits(before, after, (_, was, now) => {
      amendment_rules.keeps_its_start(was, now)
    })

    kept_same_start =
      tx.keeps_rule("an amendment keeps its reason, threshold and start", same_start)
    proved require kept_same_start

    amends_something = all_amendment_edits(before, after, (_, was, now) => {
      not now.amends_nothing() or not (now.is_closed or sheet_rules.submits(was, now))
    })

    kept_amends_something =
      tx.keeps_rule("an amendment with no change isn't submitted or closed", amends_something)
    proved require kept_amends_something

    returned_with_cause = all_amendment_edits(before, after, (_, was, now) => {
      sheet_rules.all_new_reviews(was, now, (project_id, review) => {
        review is not :returned(_) or not amendment_rules.leaves_alone(was, project_id)
      })
    })

    kept_returns =
      tx.keeps_rule("a slice that an amendment leaves alone isn't returned", returned_with_cause)
    proved require kept_returns

    filed_when_closed = amendments.all_changes(before.amendments, (_, old_row, new_row) => {
      (was, now) = (opened(old_row), opened(new_row))
      if not now.is_closed {
        return new_row is none or now.amendment?.filing == was.amendment?.filing
      }

      week = firm.today(before, tx.now).monday()
      now.amendment?.filing
        == Filing { week, position: before.amendments.count_by(it => it.filed, week) }
    })

    kept_filed =
      tx.keeps_rule("an amendment is paid in the week that it's closed", filed_when_closed)
    proved require kept_filed

    stamp = Stamp { user_id: tx.user_id, at: tx.now }
    history_stays = all_edits(before, after, (_, was, now) => {
      history_rules.is_extended(was.events, now.events, stamp)
    })

    kept_history = tx.keeps_rule("a history is only added to, in one's own name", history_stays)
    proved require kept_history

    is_recorded = sheets.all_changes(before.sheets, (_, old_row, new_row) => {
      history_rules.records_threshold(opened(old_row), opened(new_row), stamp)
    })

    kept_recorded = tx.keeps_rule("a new threshold is in the week's history", is_recorded)
    proved require kept_recorded

    sent_whole = all_edits(before, after, (key, was, now) => {
      not sheet_rules.submits(was, now) or (key.1 == tx.user_id and sheet_rules.is_all_sent(now))
    })

    kept_sent_whole = tx.keeps_rule("a week is submitted whole, by its engineer", sent_whole)
    proved require kept_sent_whole

    history_is_true =
      all_edits(before, after, (_, was, now) => history_rules.records_the_change(was, now))

    tx.guard_rule("a history records just what happened", history_is_true)

    // The rule above checks the order of a history, and `invariants` the thresholds of the saved
    // rows. Here it's proved that no change breaks either.
    if not tx.skips_proof {
      proved require every key: SheetKey {
        identical(sheets.row(key), before.sheets.row(key))
          or history_order.keeps_order(
            before.sheet_at(key).events,
            after.sheet_at(key).events,
            stamp,
          )
      }

      proved require every key: VersionKey {
        identical(amendments.row(key), before.amendments.row(key))
          or amendments.row(key) is none
          or before.amendments.row(key) is none
          or history_order.keeps_order(
            before.amendment_at(key).events,
            after.amendment_at(key).events,
            stamp,
          )
      }

      proved require if before.has_right_thresholds() { after.has_right_thresholds() }
    }
  }

  // These are checked after every change too, and on all the rows when a new release starts.
  fn invariants(before: State, after: State, edit checks: saved_state.Checks) {
    State { projects, sheets, amendments, thresholds, .. } = after

    // Otherwise two of an engineer's timesheets could cover the same day.
    filed_right = sheets.all_changes(before.sheets, (key, _, new_row) => {
      new_row is none or (key.0.weekday() == 1 and new_row?.owner == key.1)
    })

    checks.guard_rule("a timesheet is filed under a Monday and its engineer", filed_right)

    // Otherwise correcting or deleting one entry would take another with it.
    own_ids = all_new_sheets(before, after, saved => {
      Set.of(saved.entries.map(it => it.id)).size == saved.entries.size
    })

    checks.guard_rule("each entry has its own id", own_ids)

    known_projects = all_new_sheets(before, after, saved => {
      saved.entries.all(it => projects.has(it.project_id))
    })

    checks.guard_rule("each entry's project exists", known_projects)

    new_copies_right = sheets.all_changes(before.sheets, (key, _, _) => follows_firm(after, key))
    old_copies_right = thresholds.all_changes(before.thresholds, (week, _, _) => {
      before.sheets.all().from(week).keys().all(key => follows_firm(after, key))
    })

    checks.guard_rule(
      "an open week has the firm's threshold",
      new_copies_right and old_copies_right,
    )

    // So a week has one open amendment at most, and their numbers have no gap.
    in_sequence = amendments.all_changes(before.amendments, (key, _, new_row) => {
      stored = new_row else return true
      key.2 >= 1
        and stored.owner == key.1
        and amendment_rules.follows(previous(after, key), opened(stored))
    })

    checks.guard_rule("an amendment follows its engineer's closed week or amendment", in_sequence)

    paid_as_approved = amendments.all_changes(before.amendments, (key, _, new_row) => {
      saved = opened(new_row)
      not saved.is_closed
        or amendment_rules.pays_only_what_was_approved(previous(after, key), saved)
    })

    checks.guard_rule("an amendment pays no change without approval", paid_as_approved)
  }
}

// Whether `is_allowed` accepts each week and each amendment that changed, as it was and as it is.
fn all_edits(before: State, after: State, is_allowed: fn(SheetKey, Sheet, Sheet) -> Bool) -> Bool {
  after.sheets.all_changes(before.sheets, (key, old_row, new_row) => {
    is_allowed(key, opened(old_row), opened(new_row))
  }) and all_amendment_edits(before, after, is_allowed)
}

// This leaves out starting and discarding, which have their own rules.
fn all_amendment_edits(
  before: State,
  after: State,
  is_allowed: fn(SheetKey, Sheet, Sheet) -> Bool,
) -> Bool {
  after.amendments.all_changes(before.amendments, (key, old_row, new_row) => {
    old_row is none
      or new_row is none
      or is_allowed((key.0, key.1), opened(old_row), opened(new_row))
  })
}

fn all_new_sheets(before: State, after: State, is_valid: fn(Sheet) -> Bool) -> Bool {
  after.sheets.all_changes(before.sheets, (_, _, new_row) => is_valid(opened(new_row)))
    and after.amendments.all_changes(
      before.amendments,
      (_, _, new_row) => is_valid(opened(new_row)),
    )
}

// The version that an amendment amends.
fn previous(db: State, key: VersionKey) -> Sheet { opened(db.version((key.0, key.1, key.2 - 1))) }

fn follows_firm(db: State, key: SheetKey) -> Bool {
  saved = opened(db.sheets.get(key) else return true)
  saved.is_closed or saved.threshold == firm.threshold_for(db, key.0)
}

pub spec fn State.has_right_threshold(self, key: SheetKey) -> Bool {
  @sheets.row(key) is none
    or @sheet_at(key).is_closed
    or firm.has_threshold(@thresholds, key.0, @sheet_at(key).threshold)
}

spec fn State.has_right_thresholds(self) -> Bool {
  every key: SheetKey { @has_right_threshold(key) }
}

pub proof fn new_state_has_right_thresholds() { claim State {}.has_right_thresholds() }

// The rules look inside everyone's sheets, and count a missing one as blank. This mustn't be `pub`.
fn opened(row: Private<Sheet>?) -> Sheet {
  stored = row else return Sheet { threshold: usual_threshold }
  stored.read(private_rows.read_as(stored.owner)) else panic("that's its owner")
}

pub spec fn State.sheet_at(self, key: SheetKey) -> Sheet { opened(@sheets.row(key)) }

pub spec fn State.row_at(self, key: VersionKey) -> Private<Sheet>? {
  if key.2 == 0 { @sheets.row((key.0, key.1)) } else { @amendments.row(key) }
}

pub spec fn State.amendment_at(self, key: VersionKey) -> Sheet { opened(@amendments.row(key)) }

pub spec fn State.version_at(self, key: VersionKey) -> Sheet {
  if key.2 == 0 { @sheet_at((key.0, key.1)) } else { @amendment_at(key) }
}

pub spec fn State.newest_at(self, key: SheetKey) -> Sheet { @version_at(@newest(key)) }
