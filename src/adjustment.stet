// What an amendment pays, which is how it differs from the version of its week before it.
import fields
import ./amendment_rules
import ./entry { Entry }
import ./overtime { Threshold }
import ./sheet { Sheet }

// In minutes. A fall is negative.
pub data Adjustment { project_id: Text, regular: Int, overtime: Int }
pub Adjustment is fields.Fields

// One for each project whose regular time or overtime differs.
pub fn all_in(amended: Sheet) -> List<Adjustment> {
  claim are_for(result, amended)
  claim every it in result { it.regular != 0 or it.overtime != 0 }

  before = amended.amendment?.last_closed else return []
  (after, threshold) = (amended.entries, amended.threshold)
  project_ids = Set.of((before + after).map(it => it.project_id)).keys()
  var adjustments = List<Adjustment>()
  for done, project_id in project_ids {
    invariant every it in adjustments { it.regular != 0 or it.overtime != 0 }
    invariant every id: Text {
      if project_ids[..done].has(id) {
        bridges(adjustments, before, after, threshold, id)
      } else {
        regular_in(adjustments, id) == 0 and overtime_in(adjustments, id) == 0
      }
    }

    found = between(before, after, threshold, project_id)
    if found.regular != 0 or found.overtime != 0 { adjustments.push(found) }
  }

  prove every id: Text { bridges(adjustments, before, after, threshold, id) } by {
    if not project_ids.has(id) {
      has_nothing(before, threshold, id)
      has_nothing(after, threshold, id)
    }
  }

  adjustments
}

fn between(before: [Entry], after: [Entry], threshold: Threshold, id: Str) -> Adjustment {
  claim result.project_id == id
  claim result.regular == regular_on(after, threshold, id) - regular_on(before, threshold, id)
  claim result.overtime == overtime_on(after, threshold, id) - overtime_on(before, threshold, id)

  charge = overtime.charge(after, threshold, id) - overtime.charge(before, threshold, id)
  worked = minutes_on(after, id) - minutes_on(before, id)
  Adjustment { project_id: id, regular: worked - charge, overtime: charge }
}

fn minutes_on(entries: [Entry], project_id: Str) -> Int {
  entries.sum(it => if it.project_id == project_id { it.minutes } else { 0 })
}

// ## No minute is paid twice or lost

// A fresh count of a project's regular time and of its overtime.
spec fn regular_on(entries: [Entry], threshold: Threshold, id: Str) -> Int {
  opaque

  entries.filter(it => it.project_id == id).sum(it => it.minutes)
    - overtime.worked_on(entries, threshold, id)
}

spec fn overtime_on(entries: [Entry], threshold: Threshold, id: Str) -> Int {
  opaque

  overtime.worked_on(entries, threshold, id)
}

spec fn regular_in(adjustments: [Adjustment], id: Str) -> Int {
  adjustments.sum(it => if it.project_id == id { it.regular } else { 0 })
}

spec fn overtime_in(adjustments: [Adjustment], id: Str) -> Int {
  adjustments.sum(it => if it.project_id == id { it.overtime } else { 0 })
}

// Whether these take a project from one count to the other.
spec fn bridges(
  adjustments: [Adjustment],
  before: [Entry],
  after: [Entry],
  threshold: Threshold,
  id: Str,
) -> Bool {
  regular_on(before, threshold, id) + regular_in(adjustments, id)
      == regular_on(after, threshold, id)
    and overtime_on(before, threshold, id) + overtime_in(adjustments, id)
      == overtime_on(after, threshold, id)
}

pub spec fn are_for(adjustments: [Adjustment], amended: Sheet) -> Bool {
  before = amended.amendment?.last_closed else return adjustments.size == 0
  every id: Text {
    bridges(adjustments, before, amended.entries, amended.threshold, id)
  }
}

proof fn has_nothing(entries: [Entry], threshold: Threshold, id: Text) {
  require every it in entries { it.project_id != id }
  claim regular_on(entries, threshold, id) == 0 and overtime_on(entries, threshold, id) == 0
}

// If what's been paid so far takes a week to its latest closed entries, that's still so once
// another amendment's adjustments are added. It's so from the start, when there are none.
pub proof fn add_up(
  week: Sheet,
  paid: [Adjustment],
  latest: Sheet,
  amended: Sheet,
  added: [Adjustment],
  id: Text,
) {
  require latest.threshold == week.threshold
    and bridges(paid, week.entries, latest.entries, week.threshold, id)
  require amendment_rules.follows(latest, amended) and are_for(added, amended)
  claim amended.threshold == week.threshold
  claim bridges(paid + added, week.entries, amended.entries, week.threshold, id)
}
