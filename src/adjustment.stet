// What an amendment pays, which is how it differs from the version of its week before it.
import fields
import ./entry { Entry }
import ./overtime { Threshold }
import ./sheet { Sheet }

// In minutes. A fall is negative.
pub data Adjustment { project_id: Text, regular: Int, overtime: Int }
pub Adjustment is fields.Fields

// One for each project whose regular time or overtime differs.
pub fn all_in(amended: Sheet) -> List<Adjustment> {
  before = amended.amendment?.last_closed else return []
  (after, threshold) = (amended.entries, amended.threshold)
  Set.of((before + after).map(it => it.project_id))
    .keys()
    .map(project_id => between(before, after, threshold, project_id))
    .filter(it => it.regular != 0 or it.overtime != 0)
}

fn between(before: [Entry], after: [Entry], threshold: Threshold, project_id: Str) -> Adjustment {
  charge =
    overtime.charge(after, threshold, project_id) - overtime.charge(before, threshold, project_id)
  worked = minutes_on(after, project_id) - minutes_on(before, project_id)
  Adjustment { project_id, regular: worked - charge, overtime: charge }
}

fn minutes_on(entries: [Entry], project_id: Str) -> Int {
  entries.sum(it => if it.project_id == project_id { it.minutes } else { 0 })
}
