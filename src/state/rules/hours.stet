// The rules for an engineer's timesheets and their entries.
part of state

// ## Proved

fn proved_hours_rules(before: State, after: State, edit tx: saved_state.Tx) {
  only_own_hours = all_edits(before, after, (id, was, now) => {
    id.engineer_id == tx.user_id
      or (now.entries == was.entries
        and sheet_rules.all_new_reviews(was, now, (_, review) => review is not :submitted))
  })

  kept_only_own_hours =
    tx.keeps_rule("only the engineer changes or submits their hours", only_own_hours)
  proved require kept_only_own_hours
}

// ## Only checked

fn checked_hours_rules(before: State, after: State, edit tx: saved_state.Tx) {
  // An entry that was saved in another time zone keeps its minutes.
  timed_right = all_edits(before, after, (id, was, now) => {
    if now.entries == was.entries { return true }
    firm_zone = firm.time_zone(after)
    now.entries.all(it => was.entries.has(it) or entry_rules.is_timed_right(firm_zone, id.week, it))
  })

  tx.guard_rule("an entry's minutes are the time from its start to its stop", timed_right)
}

fn hours_invariants(before: State, after: State, edit checks: saved_state.Checks) {
  State { projects, sheets, .. } = after

  // Otherwise two of an engineer's timesheets could cover the same day.
  filed_right = sheets.all_changes(before.sheets, ((week, engineer_id), _, new_row) => {
    new_row is none or (week.weekday() == 1 and new_row?.owner == engineer_id)
  })

  checks.guard_rule("a timesheet is filed under a Monday and its engineer", filed_right)

  // Otherwise correcting or deleting one entry would take another with it.
  own_ids = all_new_sheets(before, after, saved => {
    Set.of(saved.entries.map(it => it.id)).size == saved.entries.size
  })

  checks.guard_rule("each entry has its own id", own_ids)

  known_projects =
    all_new_sheets(before, after, saved => saved.entries.all(it => projects.has(it.project_id)))
  checks.guard_rule("each entry's project exists", known_projects)
}
