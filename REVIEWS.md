# Reviews

## 2027-01-08, after deputies (8f41beb)
Two small bugs. I found no lost data, wrong pay, panic, or hours shown to the wrong person.

### What I tried
- **10,000 random steps through the built server, against a model of my own.** They mixed corrections, decisions, closings, amendments, thresholds, changes of lead and deputy, and 31 kills. Figures, approvers' names, lists, counts, reports and both exports all agreed with it.
- **Strangers, repeats and races:** a disabled or removed deputy, a demoted officer, a call repeated after a kill, a lead and a deputy approving at once, a closing against a correction, and two admins disabling each other.
- **The data folder:** cut short or already in use, which are refused, and reached through a link, which works.
- **Odd and large input:** clock changes in nine zones, dates at the calendar's ends, formulas and line breaks in codes, ten amendments of 300 entries with full notes, and 1,350 full weeks. No call that I timed took a second.
- **The page,** with pictures at phone and desktop widths: out-of-date cards and dialogs, a double click, a lost reply, a tab left open past midnight, and choosing between people who share a name.

### Bugs
1. **A shift that stops at 01:00 is refused on the night that the clocks skip from midnight to 01:00.**
   - Input: set the zone to Africa/Cairo, and add Thursday 2026-04-23 from 17:00 to 01:00, ticked "Ends the next day".
   - Right answer: it's saved as 420 minutes. Both times exist, and NOTES.md refuses only a skipped time.
   - What it did: refused it with "The clocks went forward that day, and skipped one of those times." So did Asia/Beirut on 2026-03-28 and America/Santiago on 2026-09-05. In Santiago, a stop at 01:01 was accepted, and so was a start at 00:00 the next day, which really was skipped.
2. **An amendment can tell its engineer to submit it when that's sure to be refused.**
   - Input: amend a closed week, add two hours on a project that wasn't in it, submit, and delete that entry.
   - Right answer: the screen doesn't ask for a submission. The entries read as last closed, so rule 18 forbids one.
   - What it did: said both "there's nothing to submit" and "Dam had hours, and now has none in this amendment. Enter its hours, or submit without them." Submitting was refused with "That amendment changes nothing." Discarding is the way out.

### For the owner to decide
Each of these could hurt someone, though it looks deliberate. I saw each happen.
- **A payroll officer can approve their own pay.** Pat invited a second address of her own, made it a deputy, approved and closed her own 23 hours, and removed the deputy. The history has only the name that she gave that account.
- **Pay can be missed or doubled between exports.** A week's export lists a timesheet again once a late one is closed. And moving the zone from UTC to Honolulu on a Monday morning put a new row in the adjustments of a week that had ended.
- **The repeated hour is miscounted without warning.** In New York on 2026-11-01, a stop in the second 01:30 can only be entered as the first, which loses an hour. From the first 01:30 to the second 01:15 is 45 minutes, but needs the tick for the next day, and is then saved as 24h 45m.
- **An amendment that takes away all of a project's hours closes without its lead.** It paid -480 minutes on Tunnel, and nothing came to Theo's Approvals.
- **An engineer can push a decision out of the history.** After 251 rounds of changing a note and submitting, Dina's return and its reason were gone, for payroll too.
- **Discarding an amendment leaves the Monday half of a Sunday night's shift** in the next week, and the question before it doesn't say so.
- **Some hours still wait for someone who is away.** Neither a deputy nor payroll can approve the deputy's own hours. A disabled deputy is still offered as "Theo or Dina". Payroll can't clear a leaver's unsent amendment.
- **Open amendments can't be searched by status.** "Approved" finds nothing, though a row shows it. The list of timesheets can be searched that way.
