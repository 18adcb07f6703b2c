// The rules that only amendments have. The other subjects' cover them too.
part of state

// ## Proved

fn proved_amendment_rules(before: State, after: State, edit tx: saved_state.Tx) {
  State { sheets, amendments, .. } = after

  only_own_amendments = amendments.all_changes(before.amendments, (key, old_row, new_row) => {
    VersionId(key).sheet.engineer_id == tx.user_id or (old_row is not none and new_row is not none)
  })

  kept_own_amendments =
    tx.keeps_rule("only its engineer starts or discards an amendment", only_own_amendments)
  proved require kept_own_amendments

  begun_right = amendments.all_changes(before.amendments, (key, old_row, new_row) => {
    old_row is not none or amendment_rules.begins_from(previous(before, key), opened(new_row))
  })

  kept_begun_right = tx.keeps_rule("an amendment begins as its week was last closed", begun_right)
  proved require kept_begun_right

  weeks_stay_weeks = sheets.all_changes(before.sheets, (_, old_row, new_row) => {
    opened(new_row).amendment == opened(old_row).amendment
  })

  same_start = weeks_stay_weeks and all_amendment_edits(before, after, (_, was, now) => {
    amendment_rules.keeps_its_start(was, now)
  })

  kept_same_start = tx.keeps_rule("an amendment keeps its reason, threshold and start", same_start)
  proved require kept_same_start

  amends_something = all_amendment_edits(before, after, (_, was, now) => {
    not now.amends_nothing() or not (now.is_closed or sheet_rules.submits(was, now))
  })

  kept_amends_something =
    tx.keeps_rule("an amendment with no change isn't submitted or closed", amends_something)
  proved require kept_amends_something

  returned_with_cause = all_amendment_edits(before, after, (_, was, now) => {
    sheet_rules.all_new_reviews(was, now, (project_id, review) => {
      review is not :returned(_) or not amendment_rules.leaves_alone(was, project_id)
    })
  })

  kept_returns =
    tx.keeps_rule("a slice that an amendment leaves alone isn't returned", returned_with_cause)
  proved require kept_returns

  filed_when_closed = amendments.all_changes(before.amendments, (_, old_row, new_row) => {
    (was, now) = (opened(old_row), opened(new_row))
    if not now.is_closed {
      return new_row is none or now.amendment?.filing == was.amendment?.filing
    }

    week = firm.today(before, tx.now).monday()
    now.amendment?.filing
      == Filing { week, position: before.amendments.count_by(it => it.filed, week) }
  })

  kept_filed = tx.keeps_rule("an amendment is paid in the week that it's closed", filed_when_closed)
  proved require kept_filed
}

// ## Only checked

fn amendment_invariants(before: State, after: State, edit checks: saved_state.Checks) {
  State { amendments, .. } = after

  // So a week has one open amendment at most, and their numbers have no gap.
  in_sequence = amendments.all_changes(before.amendments, (key, _, new_row) => {
    stored = new_row else return true
    (_, engineer_id, number) = key
    number >= 1
      and stored.owner == engineer_id
      and amendment_rules.follows(previous(after, key), opened(stored))
  })

  checks.guard_rule("an amendment follows its engineer's closed week or amendment", in_sequence)

  paid_as_approved = amendments.all_changes(before.amendments, (key, _, new_row) => {
    saved = opened(new_row)
    not saved.is_closed or amendment_rules.pays_only_what_was_approved(previous(after, key), saved)
  })

  checks.guard_rule("an amendment pays no change without approval", paid_as_approved)
}

// The version that an amendment amends.
fn previous(db: State, key: VersionKey) -> Sheet { opened(db.version(VersionId(key).previous())) }
