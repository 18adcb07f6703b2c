// Splits a week's minutes into regular time and overtime.
import ./entry { Entry, total_minutes }

pub const minutes_per_week = 10_080

// How many minutes of a week are regular time.
pub type Threshold = Int where 1 <= it <= minutes_per_week

// An entry, and how its minutes count.
pub data Counted { entry: Entry, regular: Int, overtime: Int }

// `entries` have to be in the order that they were worked.
pub fn count(entries: [Entry], threshold: Threshold) -> List<Counted> {
  claim result.size == entries.size

  // Every minute counts once.
  claim every i, it in result {
    it.entry == entries[i]
      and it.regular >= 0
      and it.overtime >= 0
      and it.regular + it.overtime == entries[i].minutes
  }

  // An entry is regular time for as long as the work before it leaves room under the threshold.
  claim every i, it in result {
    it.regular == min(entries[i].minutes, max(0, threshold - total_minutes(entries[..i])))
  }

  // The engineer gets all of their overtime, and the projects are charged no more than that.
  claim result.sum(it => it.overtime) == max(0, total_minutes(entries) - threshold)

  var counted = List<Counted>(), room: Int = threshold
  for at, entry in entries {
    invariant room == max(0, threshold - total_minutes(entries[..at]))
    invariant counted.sum(it => it.overtime) == max(0, total_minutes(entries[..at]) - threshold)

    regular = min(entry.minutes, room)
    room -= regular
    counted.push(Counted { entry, regular, overtime: entry.minutes - regular })
  }

  counted
}

// A project's charge is the overtime that was worked on it.
pub fn charge(entries: [Entry], threshold: Threshold, project_id: Str) -> Int {
  count(entries, threshold)
    .sum(it => if it.entry.project_id == project_id { it.overtime } else { 0 })
}
