// The tests that `State.rules` puts to each timesheet that a change touches. They compare the sheet
// before and after, and don't share the code that makes the changes.
import ./review { Review }
import ./sheet { Sheet }

// An approval that's kept has the same entries and no higher a charge. A new one is for a slice
// that was waiting, as it stood, and records its charge.
pub fn approvals_hold(before: Sheet, after: Sheet) -> Bool {
  after.reviews.all((project_id, current) => {
    :approved(approved_charge) = current else return true
    (previous, old_charge) = (before.review(project_id), before.charge(project_id))
    after.entries_on(project_id) == before.entries_on(project_id)
      and after.charge(project_id) <= old_charge
      and (current == previous or (previous.waits_for_lead() and approved_charge == old_charge))
  })
}

// Whether `is_allowed` accepts each review that has changed, given its project's id.
pub fn all_new_reviews(before: Sheet, after: Sheet, is_allowed: fn(Text, Review) -> Bool) -> Bool {
  after.reviews.all((project_id, current) => {
    current == before.review(project_id) or is_allowed(project_id, current)
  })
}

// All that any number of corrections can do to a sheet, for the proofs of loops that make several.
pub spec fn is_correction(before: Sheet, after: Sheet) -> Bool {
  not before.is_closed and not after.is_closed and every id: Text {
    after.review(id) is :draft | :raised(_)
      or (after.review(id) == before.review(id)
        and (after.review(id) is not :approved(_)
          or (after.entries_on(id) == before.entries_on(id)
            and after.charge(id) <= before.charge(id))))
  }
}

pub proof fn corrections_add_up(first: Sheet, second: Sheet, third: Sheet) {
  claim if is_correction(first, second) and is_correction(second, third) {
    is_correction(first, third)
  }
}
