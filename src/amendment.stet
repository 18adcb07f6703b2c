// What an amendment has that an ordinary timesheet doesn't. It's a `Sheet` in every other way.
import time { Date }
import ./entry { Entry }
import ./review { Reason }
import ./sheet { Entries }

// `last_closed` has the week's entries, or else those of the amendment before this one.
pub data Amendment { reason: Reason, last_closed: Entries, filing: Filing? = none }

// The week during which an amendment was closed, and how many were closed before it in that week.
// These are saved, so that a change of zone or of the clock can't move it in the adjustments.
pub data Filing { week: Date, position: Int }

// Whether these differ in nothing but their ids, which nobody sees.
pub fn read_the_same(entries: [Entry], others: [Entry]) -> Bool {
  // The rules and the code both call this, so only this claim would notice a mistake in it.
  claim result
    == (entries.size == others.size
      and every i, it in entries { it == Entry { ..others[i], id: it.id } })

  if entries.size != others.size { return false }
  for i, it in entries {
    if it != (Entry { ..others[i], id: it.id }) { return false }
  }

  true
}
