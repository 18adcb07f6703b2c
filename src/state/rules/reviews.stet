// The rules for submitting slices, and for approving and returning them.
part of state

// ## Proved

fn proved_review_rules(before: State, after: State, edit tx: saved_state.Tx) {
  is_payroll = roles.is_payroll(tx.role)

  only_approvers = all_edits(before, after, (id, was, now) => {
    sheet_rules.all_decisions(was, now, project_id => {
      project = before.projects.get(project_id) else return false
      id.engineer_id != tx.user_id
        and (project.lead_id == tx.user_id
          or project.deputy_id == tx.user_id
          or (project.lead_id == id.engineer_id and is_payroll))
    })
  })

  kept_only_approvers = tx.keeps_rule(
    "only its lead or deputy decides on a slice, and never on their own",
    only_approvers,
  )
  proved require kept_only_approvers

  approvals_hold = all_edits(before, after, (_, was, now) => sheet_rules.approvals_hold(was, now))
  kept_approvals_hold =
    tx.keeps_rule("an approval ends if its entries change or its charge rises", approvals_hold)
  proved require kept_approvals_hold

  sent_again =
    all_edits(before, after, (_, was, now) => sheet_rules.changed_slices_are_unsent(was, now))
  kept_sent_again = tx.keeps_rule("a changed slice has to be submitted again", sent_again)
  proved require kept_sent_again

  with_cause =
    all_edits(before, after, (_, was, now) => sheet_rules.new_reviews_have_cause(was, now))
  kept_with_cause = tx.keeps_rule("a review doesn't change without cause", with_cause)
  proved require kept_with_cause

  sent_whole = all_edits(before, after, (id, was, now) => {
    not sheet_rules.submits(was, now)
      or (id.engineer_id == tx.user_id and sheet_rules.is_all_sent(now))
  })

  kept_sent_whole = tx.keeps_rule("a week is submitted whole, by its engineer", sent_whole)
  proved require kept_sent_whole
}
