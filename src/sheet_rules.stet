// The tests that `State.rules` puts to each timesheet that a change touches. They compare the sheet
// before and after, and don't share the code that makes the changes.
import ./entry { Entry }
import ./review { Review }
import ./sheet { Sheet }

// An approval that's kept has the same entries and no higher a charge. A new one is for a slice
// that was waiting, as it stood, and records its charge.
pub fn approvals_hold(before: Sheet, after: Sheet) -> Bool {
  claim if is_correction(before, after) { result }

  after.reviews.all((project_id, current) => {
    :approved(approved_charge) = current else return true
    (previous, old_charge) = (before.review(project_id), before.charge(project_id))
    after.entries_on(project_id) == before.entries_on(project_id)
      and after.charge(project_id) <= old_charge
      and (current == previous or (previous.waits_for_lead() and approved_charge == old_charge))
  })
}

// Whether `is_allowed` accepts each review that has changed, given its project's id. One that was
// removed has become a draft.
pub fn all_new_reviews(before: Sheet, after: Sheet, is_allowed: fn(Text, Review) -> Bool) -> Bool {
  after.reviews.all((project_id, current) => {
    current == before.review(project_id) or is_allowed(project_id, current)
  })
    and before.reviews.all((project_id, previous) => {
      after.reviews.has(project_id) or previous is :draft or is_allowed(project_id, :draft)
    })
}

// Whether `is_allowed` accepts each project whose slice has just been approved or returned.
pub fn all_decisions(before: Sheet, after: Sheet, is_allowed: fn(Text) -> Bool) -> Bool {
  claim if is_correction(before, after) { result }

  all_new_reviews(before, after, (project_id, review) => {
    review is not :approved(_) | :returned(_) or is_allowed(project_id)
  })
}

pub fn new_reviews_have_cause(before: Sheet, after: Sheet) -> Bool {
  claim if is_correction(before, after) { result }

  all_new_reviews(before, after, (id, current) => has_cause(before, after, id, current))
}

// Whether a slice has cause to be given this review in place of its last one.
fn has_cause(before: Sheet, after: Sheet, project_id: Str, current: Review) -> Bool {
  previous = before.review(project_id)
  match current {
    :draft => after.entries_on(project_id) != before.entries_on(project_id)
      or (not after.reviews.has(project_id)
        and after.entries.all(it => it.project_id != project_id))
    :submitted => previous is :draft | :returned(_)
    :approved(_) => previous is :submitted | :raised(_)
    :returned(_) => previous is :submitted | :raised(_) | :approved(_)
    :raised(approved_charge) => previous == :approved(approved_charge)
      and after.charge(project_id) > before.charge(project_id)
  }
}

pub fn changed_slices_are_unsent(before: Sheet, after: Sheet) -> Bool {
  claim if is_correction(before, after) { result }

  after.reviews.all((project_id, current) => {
    current is :draft | :returned(_)
      or after.entries_on(project_id) == before.entries_on(project_id)
  })
}

// Just what one correction does to a sheet's reviews.
pub spec fn is_correction(before: Sheet, after: Sheet) -> Bool {
  not before.is_closed
    and not after.is_closed
    and after.amendment == before.amendment
    and every id: Text {
      (previous, current) = (before.review(id), after.review(id))
      after.reviews.has(id) == before.reviews.has(id)
        and if previous is not :returned(_) and after.entries_on(id) != before.entries_on(id) {
          current is :draft
        } else if previous is :approved(charge) and after.charge(id) > before.charge(id) {
          current == :raised(charge)
        } else {
          current == previous
        }
    }
}

// ## A week only closes as it was last submitted

// Whether this change sends a slice to its lead, or alters which projects have a review.
pub fn submits(before: Sheet, after: Sheet) -> Bool {
  claim if is_correction(before, after) { not result }

  after.reviews.any((project_id, current) => {
    not before.reviews.has(project_id)
      or (current is :submitted and before.review(project_id) is not :submitted)
  }) or before.reviews.any((project_id, _) => not after.reviews.has(project_id))
}

// Whether it has hours or is an amendment, all of its hours have been sent, and it has a review for
// no other project.
pub fn is_all_sent(sheet: Sheet) -> Bool {
  (not sheet.entries.is_empty() or sheet.amendment is not none)
    and sheet.entries.all(it => sheet.review(it.project_id) is not :draft | :returned(_))
    and sheet.reviews.all((project_id, _) => sheet.entries.any(it => it.project_id == project_id))
}

// What a sheet remembers of `sent`, the entries that it had when it was last submitted. They aren't
// saved, so the three proofs below follow them from one change to the next.
spec fn remembers(sheet: Sheet, sent: [Entry]) -> Bool {
  every id: Text {
    sheet.reviews.has(id) == sent.any(it => it.project_id == id)
      and (sheet.review(id) is :draft | :returned(_)
        or sheet.entries_on(id) == sent.filter(it => it.project_id == id))
  }
}

pub proof fn starts_by_remembering(sheet: Sheet) {
  claim if sheet.reviews.size == 0 { remembers(sheet, []) }
  claim if is_all_sent(sheet) { remembers(sheet, sheet.entries) }
}

pub proof fn remembers_until_submitted(before: Sheet, after: Sheet, sent: [Entry]) {
  require changed_slices_are_unsent(before, after) and new_reviews_have_cause(before, after)
  require remembers(before, sent) and not submits(before, after)
  claim remembers(after, sent)
}

pub proof fn closes_as_submitted(sheet: Sheet, sent: [Entry]) {
  require remembers(sheet, sent) and sheet.is_fully_approved()
  claim every id: Text {
    sheet.entries_on(id) == sent.filter(it => it.project_id == id)
  }
}
