// A whole week as it's shown to its engineer, and to payroll.
import calls
import time { Date }
import unicode
import ./access
import ./account
import ./adjustment
import ./entry
import ./history { Step }
import ./ids { SheetId }
import ./overtime { Counted }
import ./projects { ProjectLabel }
import ./review { Review }
import ./sheet { Sheet }
import ./shift { Shift }
import ./state { State }

pub type Status = blank | draft | returned | waiting | approved | closed

// `from` and `to` are in minutes since midnight.
pub data ShownEntry {
  key id: Text,
  project: ProjectLabel,
  shift: Shift,
  from: Int,
  to: Int,
  regular: Int,
  overtime: Int,
}

// Who approved or returned a slice, or else who has to decide on it.
pub type Approver =
  | person(name: Text)
  | lead_or_deputy(lead: Text, deputy: Text)
  | payroll  // The engineer leads the project.
  | deputy_or_payroll(deputy: Text)  // The same, if it has a deputy.
  | unrecorded  // The first release could drop an approval from a full history.

pub data SliceTotal {
  project: ProjectLabel,
  approver: Approver,
  regular: Int,
  charge: Int,
  review: Review,
}

pub data ShownEvent { at: Moment, person: Text, project: Text?, step: Step }

pub data ShownAdjustment { project: ProjectLabel, regular: Int, overtime: Int }

pub data ShownAmendment { reason: Text, amends_nothing: Bool, adjustments: List<ShownAdjustment> }

// Version 0 is the week itself, and the others are its amendments.
pub data Timesheet {
  week: Date,
  today: Date,
  engineer: Text,
  status: Status,
  threshold: Int,
  entries: List<ShownEntry>,
  slices: List<SliceTotal>,
  emptied: List<ProjectLabel>,
  events: List<ShownEvent>,
  version: Int,
  amendment: ShownAmendment?,
  closed_amendments: Int,
  has_open_amendment: Bool,
}

// With no number, it shows the newest version.
pub fn Timesheet.new(
  db: State,
  id: SheetId,
  versions: [Sheet],
  number: Int?,
  today: Date,
) -> Timesheet {
  SheetId { week, engineer_id } = id
  version = number else versions.size - 1
  saved = versions.get(version)
    else fail calls.not_found("There's no such amendment. It may have been discarded.")
  Timesheet {
    week,
    today,
    engineer: account.name_of(db, engineer_id),
    status: status_of(saved),
    threshold: saved.threshold,
    entries: saved.counted().map(it => ShownEntry(db, week, it)),
    slices: slice_totals(db, engineer_id, saved, earlier: versions[..version]),
    emptied: saved.emptied_ids().map(project_id => projects.label_of(db, project_id)),
    events: saved.events.map(event => ShownEvent(db, event)),
    version,
    amendment: saved.amendment.map(it => ShownAmendment {
      reason: it.reason,
      amends_nothing: saved.amends_nothing(),
      adjustments: adjustments_by_code(db, saved),
    }),
    closed_amendments: versions[1..].count(it => it.is_closed),
    has_open_amendment: versions.any(it => it.is_open_amendment()),
  }
}

pub fn adjustments_by_code(db: State, amended: Sheet) -> List<ShownAdjustment> {
  shown = adjustment.all_in(amended).map(it => ShownAdjustment {
    project: projects.label_of(db, it.project_id),
    regular: it.regular,
    overtime: it.overtime,
  })

  shown.sorted_by(it => unicode.lower(it.project.code))
}

// A week has the status of the slice that has furthest to go. An emptied one counts as a draft,
// and so does an amendment that changes nothing.
pub fn status_of(saved: Sheet) -> Status {
  if saved.is_closed { return :closed }
  if saved.is_blank() { return :blank }
  reviews = saved.project_ids().map(id => saved.review(id))
  if reviews.any(it => it is :returned(_)) { return :returned }
  if reviews.has(:draft) or not saved.emptied_ids().is_empty() or saved.amends_nothing() {
    return :draft
  }

  if saved.is_fully_approved() { :approved } else { :waiting }
}

// An amendment keeps approvals that were given in the `earlier` versions of its week.
pub fn slice_totals(
  db: State,
  engineer_id: Str,
  saved: Sheet,
  earlier: [Sheet] = [],
) -> List<SliceTotal> {
  claim if succeeds { result.map(it => it.project.id) == saved.project_ids() }
  claim if succeeds {
    every it in result {
      it.charge == overtime.worked_on(saved.entries, saved.threshold, it.project.id)
        and it.regular + it.charge == saved.entries_on(it.project.id).sum(worked => worked.minutes)
    }
  }

  // The export pays from these, so the engineer gets all of their overtime, once.
  claim if succeeds {
    result.sum(it => it.charge) == overtime.excess(saved.entries, saved.threshold)
  }

  proof overtime.charges_add_up(saved.entries, saved.threshold, saved.project_ids())
  saved.project_ids().map(id => {
    charge = saved.charge(id)
    SliceTotal {
      project: projects.label_of(db, id),
      approver: approver_of(db, engineer_id, saved, earlier, id),
      regular: entry.total_minutes(saved.entries_on(id)) - charge,
      charge,
      review: saved.review(id),
    }
  })
}

fn approver_of(
  db: State,
  engineer_id: Str,
  saved: Sheet,
  earlier: [Sheet],
  project_id: Str,
) -> Approver {
  if saved.review(project_id) is :approved(_) | :returned(_) {
    decision = last_decision(saved, project_id)
      else earlier.filter_map(it => last_decision(it, project_id)).last()
      else return :unrecorded
    return :person(account.name_of(db, decision.stamp.user_id))
  }

  // Nobody decides on their own hours.
  project = access.project(db, project_id)
  lead = account.name_of(db, project.lead_id)
  is_leads_own = project.lead_id == engineer_id
  if project.deputy_id is some(deputy_id) and deputy_id != engineer_id {
    deputy = account.name_of(db, deputy_id)
    return if is_leads_own { :deputy_or_payroll(deputy) } else { :lead_or_deputy(lead, deputy) }
  }

  if is_leads_own { :payroll } else { :person(lead) }
}

fn last_decision(saved: Sheet, project_id: Str) -> history.Event? {
  saved.events.last_where(
    it => it.project_id == project_id and it.step is :approved(_) | :returned(_)
  )
}

// Who payroll has to chase before this can be closed.
pub fn waiting_on(db: State, engineer_id: Str, saved: Sheet) -> Text {
  engineer = account.name_of(db, engineer_id)
  var holdups = slice_totals(db, engineer_id, saved).filter_map(it => held_up_by(it, engineer))
  if not saved.emptied_ids().is_empty() or saved.amends_nothing() { holdups.push(engineer) }

  // "Lena, Theo or Dina" would read as any one of the three.
  Set.of(holdups).keys().join(if holdups.any(it => it.contains(" or ")) { "; " } else { ", " })
}

fn held_up_by(slice: SliceTotal, engineer: Str) -> Text? {
  if slice.review.waits_for_engineer() { return engineer }
  if not slice.review.waits_for_lead() { return none }
  match slice.approver {
    :person(name) => name
    :lead_or_deputy(lead, deputy) => "{lead} or {deputy}"
    :deputy_or_payroll(deputy) => "{deputy} or payroll"
    :payroll | :unrecorded => "Payroll"
  }
}

pub fn ShownEntry.new(db: State, week: Date, counted: Counted) -> ShownEntry {
  claim if succeeds { result.shift == Shift(week, counted.entry) }
  claim if succeeds {
    result.regular == counted.regular and result.overtime == counted.overtime
  }

  saved = counted.entry
  ShownEntry {
    id: saved.id,
    project: projects.label_of(db, saved.project_id),
    shift: Shift(week, saved),
    from: saved.start,
    to: saved.stop,
    regular: counted.regular,
    overtime: counted.overtime,
  }
}

pub fn ShownEvent.new(db: State, event: history.Event) -> ShownEvent {
  ShownEvent {
    at: event.stamp.at,
    person: account.name_of(db, event.stamp.user_id),
    project: event.project_id.map(id => projects.label_of(db, id).name),
    step: event.step,
  }
}
