// What an amendment has that an ordinary timesheet doesn't. It's a `Sheet` in every other way.
import ./entry { Entry }
import ./review { Reason }
import ./sheet { Entries }

// `last_closed` has the week's entries, or else those of the amendment before this one.
pub data Amendment { reason: Reason, last_closed: Entries }

// Whether these differ in nothing but their ids, which nobody sees.
pub fn read_the_same(entries: [Entry], others: [Entry]) -> Bool {
  // The rules and the code both call this, so only this claim would notice a mistake in it.
  claim result
    == (entries.size == others.size
      and every i, it in entries { it == Entry { ..others[i], id: it.id } })

  if entries.size != others.size { return false }
  for i, it in entries {
    if it != (Entry { ..others[i], id: it.id }) { return false }
  }

  true
}
