// Splits a week's minutes into regular time and overtime.
import ./entry { Entry, total_minutes }

pub const minutes_per_week = 10_080

// How many minutes of a week are regular time.
pub type Threshold = Int where 1 <= it <= minutes_per_week

// An entry, and how its minutes count.
pub data Counted { entry: Entry, regular: Int, overtime: Int }

// `entries` have to be in the order that they were worked.
pub fn count(entries: [Entry], threshold: Threshold) -> List<Counted> {
  claim result.size == entries.size

  // Every minute counts once.
  claim every i, it in result {
    it.entry == entries[i]
      and it.regular >= 0
      and it.overtime >= 0
      and it.regular + it.overtime == entries[i].minutes
  }

  // An entry is regular time for as long as the work before it leaves room under the threshold.
  claim every i, it in result {
    it.regular == min(entries[i].minutes, max(0, threshold - total_minutes(entries[..i])))
  }

  claim every i, it in result { it.overtime == excess_during(entries, threshold, i) }
  claim overtime_comes_last(result)

  // The engineer gets all of their overtime, and the projects are charged no more than that.
  claim result.sum(it => it.overtime) == max(0, total_minutes(entries) - threshold)

  var counted = List<Counted>(), room: Int = threshold
  for at, entry in entries {
    invariant room == 0 or every it in counted { it.overtime == 0 }
    invariant room == max(0, threshold - total_minutes(entries[..at]))
    invariant counted.sum(it => it.overtime) == max(0, total_minutes(entries[..at]) - threshold)

    regular = min(entry.minutes, room)
    room -= regular
    counted.push(Counted { entry, regular, overtime: entry.minutes - regular })
  }

  counted
}

// How far these entries go past the threshold.
pub spec fn excess(entries: [Entry], threshold: Threshold) -> Int {
  max(0, entries.sum(it => it.minutes) - threshold)
}

// How much further past the threshold the week went during one of its entries.
spec fn excess_during(entries: [Entry], threshold: Threshold, at: Int) -> Int {
  excess(entries[..at + 1], threshold) - excess(entries[..at], threshold)
}

// The overtime that was worked on a project.
pub spec fn worked_on(entries: [Entry], threshold: Threshold, project_id: Str) -> Int {
  range_list(0, entries.size).sum(at => {
    if entries[at].project_id == project_id { excess_during(entries, threshold, at) } else { 0 }
  })
}

pub fn charge(entries: [Entry], threshold: Threshold, project_id: Str) -> Int {
  claim result == worked_on(entries, threshold, project_id)

  // No project pays for more time than was worked on it.
  claim 0 <= result <= entries.filter(it => it.project_id == project_id).sum(it => it.minutes)

  count(entries, threshold)
    .sum(it => if it.entry.project_id == project_id { it.overtime } else { 0 })
}

// One project's entries, counted as part of the whole week.
pub fn count_on(entries: [Entry], threshold: Threshold, project_id: Str) -> List<Counted> {
  spec own = entries.filter(it => it.project_id == project_id)
  claim result.map(it => it.entry) == own
  claim every it in result {
    0 <= it.overtime <= it.entry.minutes and it.regular == it.entry.minutes - it.overtime
  }

  claim result.sum(it => it.overtime) == worked_on(entries, threshold, project_id)
  claim result.sum(it => it.regular) + result.sum(it => it.overtime) == own.sum(it => it.minutes)

  // Its overtime is its last minutes, so the split tells a lead no more than the charge does.
  claim overtime_comes_last(result)

  counted = count(entries, threshold)
  prove counted.sum(it => if it.entry.project_id == project_id { it.overtime } else { 0 })
    == worked_on(entries, threshold, project_id)
  prove counted.map(it => it.entry) == entries
  proof filter_keeps_entries(counted, project_id)
  proof filter_sum(counted, it => it.entry.project_id == project_id, it => it.overtime)
  counted.filter(it => it.entry.project_id == project_id)
}

spec fn overtime_comes_last(counted: [Counted]) -> Bool {
  every j in 0..counted.size {
    every i in 0..j { counted[i].overtime == 0 or counted[j].regular == 0 }
  }
}

proof fn filter_keeps_entries(counted: [Counted], project_id: Str) {
  claim counted.filter(it => it.entry.project_id == project_id).map(it => it.entry)
    == counted.map(it => it.entry).filter(it => it.project_id == project_id)
}

// Between them, a week's projects are charged all of its overtime, and no more.
pub proof fn charges_add_up(entries: [Entry], threshold: Threshold, project_ids: [Text]) {
  require every it in entries { project_ids.has(it.project_id) }
  require every i, id in project_ids { not project_ids[..i].has(id) }
  claim project_ids.sum(id => worked_on(entries, threshold, id)) == excess(entries, threshold)

  some_charges_add_up(entries, threshold, project_ids)
  excess_builds_up(entries, threshold, entries.size)
}

proof fn some_charges_add_up(entries: [Entry], threshold: Threshold, ids: [Text]) {
  require every i, id in ids { not ids[..i].has(id) }
  claim ids.sum(id => worked_on(entries, threshold, id)) == range_list(0, entries.size).sum(at => {
    if ids.has(entries[at].project_id) { excess_during(entries, threshold, at) } else { 0 }
  })

  if ids.size > 0 { some_charges_add_up(entries, threshold, ids[..ids.size - 1]) }
}

proof fn excess_builds_up(entries: [Entry], threshold: Threshold, done: Int) {
  require 0 <= done <= entries.size
  claim range_list(0, done).sum(at => excess_during(entries, threshold, at))
    == excess(entries[..done], threshold)

  if done > 0 { excess_builds_up(entries, threshold, done - 1) }
}
