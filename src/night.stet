// Finds the halves of night shifts. Nothing that's saved ties them together, so any two of an
// engineer's entries are halves if they're on one project and meet at midnight. Each Shift here is
// one saved entry.
import zone { Zone }
import ./shift { Shift }

pub data Night { evening: Shift, morning: Shift }

pub fn all_in(firm_zone: Zone, entries: [Shift]) -> List<Night> {
  entries.filter(it => it.ends_next_day).flat_map(evening => {
    entries.filter(it => meet(firm_zone, evening, it)).map(morning => Night { evening, morning })
  })
}

// The halves that would be left alone if `entries` were replaced by `others`. A half isn't gone if
// it only comes back with another length or note.
pub fn left_behind(firm_zone: Zone, entries: [Shift], others: [Shift]) -> List<Shift> {
  left = all_in(firm_zone, entries).flat_map(night => {
    evenings = others.filter(it => meet(firm_zone, it, night.morning))
    mornings = others.filter(it => meet(firm_zone, night.evening, it))
    if evenings.is_empty() { mornings } else if mornings.is_empty() { evenings } else { [] }
  })

  // An entry that fills a day can lose a half at both ends.
  others.filter(it => left.has(it))
}

fn meet(firm_zone: Zone, evening: Shift, morning: Shift) -> Bool {
  evening.ends_next_day
    and morning.project_id == evening.project_id
    and morning.date.day_number() == evening.date.day_number() + 1
    and begins_the_day(firm_zone, morning)
}

// If the clocks skip midnight, the time that they jump to is the same moment.
fn begins_the_day(firm_zone: Zone, entry: Shift) -> Bool {
  entry.start.ms_since_midnight() == 0
    or entry.start == firm_zone.to_local(firm_zone.start_of_day(entry.date)).time
}
