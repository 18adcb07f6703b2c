// The rules for people's names, the projects, the time zone and the thresholds.
part of state

// ## Proved

fn proved_firm_rules(before: State, after: State, edit tx: saved_state.Tx) {
  State { projects, sheets, thresholds, time_zone, .. } = after
  is_payroll = roles.is_payroll(tx.role)

  same_projects = projects.all_changes(before.projects, (_, _, _) => false)
  kept_projects = tx.keeps_rule("only payroll sets up projects", same_projects or is_payroll)
  proved require kept_projects

  // A closed week names its projects, and an export knows them by their codes.
  projects_last = projects.all_changes(before.projects, (_, old_project, new_project) => {
    old_project is none or old_project?.code == new_project?.code
  })

  kept_projects_last =
    tx.keeps_rule("a project is never removed, and keeps its code", projects_last)
  proved require kept_projects_last

  two_people = projects.all_changes(before.projects, (_, _, new_row) => {
    project = new_row else return true
    project.deputy_id != project.lead_id
  })

  kept_two_people = tx.keeps_rule("a project's lead isn't its deputy too", two_people)
  proved require kept_two_people

  same_settings =
    time_zone == before.time_zone and thresholds.all_changes(before.thresholds, (_, _, _) => false)
  kept_settings =
    tx.keeps_rule("only payroll sets the threshold and the time zone", same_settings or is_payroll)
  proved require kept_settings

  same_copies = sheets.all_changes(before.sheets, (_, old_row, new_row) => {
    old_row is none or new_row is none or opened(old_row).threshold == opened(new_row).threshold
  })

  kept_copies = tx.keeps_rule("only payroll changes a week's threshold", same_copies or is_payroll)
  proved require kept_copies

  // No change gives an open week the wrong threshold. `firm_invariants` checks the saved rows.
  if not tx.skips_proof {
    proved require if before.has_right_thresholds() { after.has_right_thresholds() }
  }
}

pub spec fn State.has_right_threshold(self, key: SheetKey) -> Bool {
  (week, _) = key
  @sheets.row(key) is none
    or @sheet_at(key).is_closed
    or firm.has_threshold(@thresholds, week, @sheet_at(key).threshold)
}

spec fn State.has_right_thresholds(self) -> Bool {
  every key: SheetKey { @has_right_threshold(key) }
}

pub proof fn new_state_has_right_thresholds() { claim State {}.has_right_thresholds() }

// ## Only checked

fn checked_firm_rules(before: State, after: State, edit tx: saved_state.Tx) {
  State { names, .. } = after
  is_payroll = roles.is_payroll(tx.role)

  only_own_name = names.all_changes(before.names, (member_id, _, _) => member_id == tx.user_id)
  tx.guard_rule("only payroll can set someone else's name", only_own_name or is_payroll)
}

fn firm_invariants(before: State, after: State, edit checks: saved_state.Checks) {
  State { sheets, thresholds, .. } = after

  new_copies_right = sheets.all_changes(before.sheets, (key, _, _) => follows_firm(after, key))
  old_copies_right = thresholds.all_changes(before.thresholds, (week, _, _) => {
    before.sheets.all().from(week).keys().all(key => follows_firm(after, key))
  })

  checks.guard_rule("an open week has the firm's threshold", new_copies_right and old_copies_right)
}

fn follows_firm(db: State, key: SheetKey) -> Bool {
  (week, _) = key
  saved = opened(db.sheets.get(key) else return true)
  saved.is_closed or saved.threshold == firm.threshold_for(db, week)
}
