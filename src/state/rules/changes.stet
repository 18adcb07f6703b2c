// How the rules go through the weeks and amendments that a change touched.
part of state

// Whether `is_allowed` accepts each week and each amendment that changed, as it was and as it is.
fn all_edits(before: State, after: State, is_allowed: fn(SheetId, Sheet, Sheet) -> Bool) -> Bool {
  after.sheets.all_changes(before.sheets, (key, old_row, new_row) => {
    is_allowed(SheetId(key), opened(old_row), opened(new_row))
  }) and all_amendment_edits(before, after, is_allowed)
}

// This leaves out starting and discarding, which have their own rules.
fn all_amendment_edits(
  before: State,
  after: State,
  is_allowed: fn(SheetId, Sheet, Sheet) -> Bool,
) -> Bool {
  after.amendments.all_changes(before.amendments, (key, old_row, new_row) => {
    old_row is none
      or new_row is none
      or is_allowed(VersionId(key).sheet, opened(old_row), opened(new_row))
  })
}

fn all_new_sheets(before: State, after: State, is_valid: fn(Sheet) -> Bool) -> Bool {
  after.sheets.all_changes(before.sheets, (_, _, new_row) => is_valid(opened(new_row)))
    and after.amendments.all_changes(
      before.amendments,
      (_, _, new_row) => is_valid(opened(new_row)),
    )
}

// The rules look inside everyone's sheets, and count a missing one as blank. This mustn't be `pub`.
fn opened(row: Private<Sheet>?) -> Sheet {
  stored = row else return Sheet { threshold: usual_threshold }
  stored.read(private_rows.read_as(stored.owner)) else panic("that's its owner")
}
