// The tests that `State.rules` puts to each timesheet that a change touches. They compare the sheet
// before and after, and don't share the code that makes the changes.
import ./review { Review }
import ./sheet { Sheet }

// An approval that's kept has the same entries and no higher a charge. A new one is for a slice
// that was waiting, as it stood, and records its charge.
pub fn approvals_hold(before: Sheet, after: Sheet) -> Bool {
  after.reviews.all((project_id, current) => {
    :approved(approved_charge) = current else return true
    (previous, charge) = (before.review(project_id), after.charge(project_id))
    after.entries_on(project_id) == before.entries_on(project_id)
      and charge <= before.charge(project_id)
      and (current == previous or (previous.waits_for_lead() and approved_charge == charge))
  })
}

// Whether `is_allowed` accepts each review that has changed, given its project's id.
pub fn all_new_reviews(before: Sheet, after: Sheet, is_allowed: fn(Text, Review) -> Bool) -> Bool {
  after.reviews.all((project_id, current) => {
    current == before.review(project_id) or is_allowed(project_id, current)
  })
}
