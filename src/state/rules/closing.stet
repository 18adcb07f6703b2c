// Who closes a week or an amendment, and that it then stays as it is.
part of state

// ## Proved

fn proved_closing_rules(before: State, after: State, edit tx: saved_state.Tx) {
  State { sheets, amendments, .. } = after
  is_payroll = roles.is_payroll(tx.role)

  closed_stays = sheets.all_old_rows(before.sheets, stored => not opened(stored).is_closed)
  kept_closed_stays = tx.keeps_rule("a closed week never changes", closed_stays)
  proved require kept_closed_stays

  closed_amendment_stays =
    amendments.all_old_rows(before.amendments, stored => not opened(stored).is_closed)
  kept_closed_amendment = tx.keeps_rule("a closed amendment never changes", closed_amendment_stays)
  proved require kept_closed_amendment

  closed_properly = all_edits(before, after, (_, _, now) => {
    not now.is_closed or (is_payroll and now.is_fully_approved())
  })

  kept_closed_properly =
    tx.keeps_rule("only payroll closes a week, and only a fully approved one", closed_properly)
  proved require kept_closed_properly

  closed_when_over = sheets.all_changes(before.sheets, ((week, _), _, new_row) => {
    not opened(new_row).is_closed or calendar.is_over(week, firm.today(before, tx.now))
  })

  kept_when_over = tx.keeps_rule("a week isn't closed until it's over", closed_when_over)
  proved require kept_when_over
}
