// The rules for the history of a week or an amendment.
part of state

// ## Proved

fn proved_history_rules(before: State, after: State, edit tx: saved_state.Tx) {
  State { sheets, amendments, .. } = after

  stamp = Stamp { user_id: tx.user_id, at: tx.now }
  history_stays = all_edits(before, after, (_, was, now) => {
    history_rules.is_extended(was.events, now.events, stamp)
  })

  kept_history = tx.keeps_rule("a history is only added to, in one's own name", history_stays)
  proved require kept_history

  is_recorded = sheets.all_changes(before.sheets, (_, old_row, new_row) => {
    history_rules.records_threshold(opened(old_row), opened(new_row), stamp)
  })

  kept_recorded = tx.keeps_rule("a new threshold is in the week's history", is_recorded)
  proved require kept_recorded

  // No change puts a history out of order. `checked_history_rules` checks that on each save.
  if not tx.skips_proof {
    proved require every key: SheetKey {
      identical(sheets.row(key), before.sheets.row(key))
        or history_order.keeps_order(before.sheet_at(key).events, after.sheet_at(key).events, stamp)
    }

    proved require every key: VersionKey {
      identical(amendments.row(key), before.amendments.row(key))
        or amendments.row(key) is none
        or before.amendments.row(key) is none
        or history_order.keeps_order(
          before.amendment_at(key).events,
          after.amendment_at(key).events,
          stamp,
        )
    }
  }
}

// ## Only checked

fn checked_history_rules(before: State, after: State, edit tx: saved_state.Tx) {
  history_is_true =
    all_edits(before, after, (_, was, now) => history_rules.records_the_change(was, now))

  tx.guard_rule("a history records just what happened", history_is_true)
}
