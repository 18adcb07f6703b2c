// The tests that `State.rules` puts to an amendment, besides those that it shares with a week. They
// don't share the code that makes the changes.
import ./sheet { Sheet }
import ./sheet_rules

// Whether it's an amendment to this closed version of the week, at the same threshold.
pub fn follows(previous: Sheet, amended: Sheet) -> Bool {
  previous.is_closed
    and amended.threshold == previous.threshold
    and amended.amendment is some(it)
    and it.last_closed == previous.entries
}

// Whether it's open, with just that version's entries and their approvals, and no history.
pub fn begins_from(previous: Sheet, amended: Sheet) -> Bool {
  follows(previous, amended)
    and not amended.is_closed
    and amended.amendment?.filing is none
    and amended.events.is_empty()
    and amended.entries == previous.entries
    and amended.entries.all(it => amended.review(it.project_id) == previous.review(it.project_id))
    and amended.reviews.all((project_id, _) => previous.has_hours_on(project_id))
}

// Whether it has kept its reason, its threshold and what it began with.
pub fn keeps_its_start(before: Sheet, after: Sheet) -> Bool {
  after.threshold == before.threshold
    and after.amendment?.reason == before.amendment?.reason
    and after.amendment?.last_closed == before.amendment?.last_closed
}

// Whether this amendment has done nothing to a project's entries, charge or approval.
pub fn leaves_alone(amended: Sheet, project_id: Str) -> Bool {
  start = amended.amendment else return false
  last_closed = Sheet { threshold: amended.threshold, entries: start.last_closed, amendment: none }
  amended.entries_on(project_id) == last_closed.entries_on(project_id)
    and amended.charge(project_id) == last_closed.charge(project_id)
    and amended.review(project_id) is :approved(_)
    and amended.events.all(it => it.project_id != project_id)
}

// Whether each project that it has hours on either has the entries that were last closed and no
// higher a charge, or ends this amendment's own history with an approval that covers its charge.
// This goes by the history, so it doesn't take the reviews on trust.
pub fn pays_only_what_was_approved(previous: Sheet, amended: Sheet) -> Bool {
  amended.project_ids().all(id => {
    last_step = amended.events.last_where(it => it.project_id == id)?.step
    if last_step is some(:approved(charge)) { return amended.charge(id) <= charge }
    amended.entries_on(id) == previous.entries_on(id) and amended.charge(id) <= previous.charge(id)
  })
}

// ## An amendment only pays what was approved

// `agreed` is the sheet as this project's lead last approved it, or else as it was last closed.
// That isn't saved, so the three proofs below follow it from one change to the next.
spec fn is_covered(amended: Sheet, agreed: Sheet, project_id: Str) -> Bool {
  amended.review(project_id) is not :approved(_)
    or (amended.entries_on(project_id) == agreed.entries_on(project_id)
      and amended.charge(project_id) <= agreed.charge(project_id))
}

pub proof fn begins_covered(previous: Sheet, amended: Sheet, project_id: Text) {
  require begins_from(previous, amended)
  claim is_covered(amended, previous, project_id)

  // So sheet_rules.stet shows that it only closes with the entries that were last submitted.
  claim if previous.is_fully_approved() { sheet_rules.is_all_sent(amended) }
}

pub proof fn stays_covered(before: Sheet, after: Sheet, agreed: Sheet, project_id: Text) {
  require sheet_rules.approvals_hold(before, after) and is_covered(before, agreed, project_id)

  spec is_approved_now =
    before.review(project_id).waits_for_lead() and after.review(project_id) is :approved(_)
  claim if is_approved_now {
    is_covered(after, before, project_id)
  } else {
    is_covered(after, agreed, project_id)
  }
}

pub proof fn closes_covered(amended: Sheet, agreed: Sheet, project_id: Text) {
  require is_covered(amended, agreed, project_id) and amended.is_fully_approved()
  claim if amended.has_hours_on(project_id) {
    amended.entries_on(project_id) == agreed.entries_on(project_id)
      and amended.charge(project_id) <= agreed.charge(project_id)
  }
}
