# Reviews

## 2027-01-08, after deputies (8f41beb)
Two small bugs. I found no lost data, wrong pay, panic, or hours shown to the wrong person.

### What I tried
- **10,000 random steps through the built server, against a model of my own.** They mixed corrections, decisions, closings, amendments, thresholds, changes of lead and deputy, and 31 kills. Figures, approvers' names, lists, counts, reports and both exports all agreed with it.
- **Strangers, repeats and races:** a disabled or removed deputy, a demoted officer, a call repeated after a kill, a lead and a deputy approving at once, a closing against a correction, and two admins disabling each other.
- **The data folder:** cut short or already in use, which are refused, and reached through a link, which works.
- **Odd and large input:** clock changes in nine zones, dates at the calendar's ends, formulas and line breaks in codes, ten amendments of 300 entries with full notes, and 1,350 full weeks. No call that I timed took a second.
- **The page,** with pictures at phone and desktop widths: out-of-date cards and dialogs, a double click, a lost reply, a tab left open past midnight, and choosing between people who share a name.

### Bugs
1. **A shift that stops at 01:00 is refused on the night that the clocks skip from midnight to 01:00.**
   - Input: set the zone to Africa/Cairo, and add Thursday 2026-04-23 from 17:00 to 01:00, ticked "Ends the next day".
   - Right answer: it's saved as 420 minutes. Both times exist, and NOTES.md refuses only a skipped time.
   - What it did: refused it with "The clocks went forward that day, and skipped one of those times." So did Asia/Beirut on 2026-03-28 and America/Santiago on 2026-09-05. In Santiago, a stop at 01:01 was accepted, and so was a start at 00:00 the next day, which really was skipped.
2. **An amendment can tell its engineer to submit it when that's sure to be refused.**
   - Input: amend a closed week, add two hours on a project that wasn't in it, submit, and delete that entry.
   - Right answer: the screen doesn't ask for a submission. The entries read as last closed, so rule 18 forbids one.
   - What it did: said both "there's nothing to submit" and "Dam had hours, and now has none in this amendment. Enter its hours, or submit without them." Submitting was refused with "That amendment changes nothing." Discarding is the way out.

### For the owner to decide
Each of these could hurt someone, though it looks deliberate. I saw each happen.
- **A payroll officer can approve their own pay.** Pat invited a second address of her own, made it a deputy, approved and closed her own 23 hours, and removed the deputy. The history has only the name that she gave that account.
- **Pay can be missed or doubled between exports.** A week's export lists a timesheet again once a late one is closed. And moving the zone from UTC to Honolulu on a Monday morning put a new row in the adjustments of a week that had ended.
- **The repeated hour is miscounted without warning.** In New York on 2026-11-01, a stop in the second 01:30 can only be entered as the first, which loses an hour. From the first 01:30 to the second 01:15 is 45 minutes, but needs the tick for the next day, and is then saved as 24h 45m.
- **An amendment that takes away all of a project's hours closes without its lead.** It paid -480 minutes on Tunnel, and nothing came to Theo's Approvals.
- **An engineer can push a decision out of the history.** After 251 rounds of changing a note and submitting, Dina's return and its reason were gone, for payroll too.
- **Discarding an amendment leaves the Monday half of a Sunday night's shift** in the next week, and the question before it doesn't say so.
- **Some hours still wait for someone who is away.** Neither a deputy nor payroll can approve the deputy's own hours. A disabled deputy is still offered as "Theo or Dina". Payroll can't clear a leaver's unsent amendment.
- **Open amendments can't be searched by status.** "Approved" finds nothing, though a row shows it. The list of timesheets can be searched that way.

## 2027-01-08, a second look (808f531)
No new bug. The code hasn't changed since the review above, so its two are still open.

### What I tried
- **Upgrades.** I built the release from before projects could be withdrawn (f5d66e3), filled 300 weeks with random steps, and started this one on its data. Entries, histories and exports were the same, and just the right weeks waited for an emptied project. Every week could then be closed or amended, and the exports added up. Older releases refused data that they couldn't keep.
- **A firm of real size:** 150 people, 200 projects and two years. All 31,200 exported rows added up. A threshold that was backdated over all of it took 2 seconds, and so did a restart. With 15,000 steps in one week's history, a save took about a tenth of a second.
- **Every kind of clock change since 2000,** which is 43, with 1,538 shifts compared with Python's zoneinfo. They only differed where the clocks skip midnight, which is bug 1 above.
- **Accounts and mail:** inviting again, old links, a disabled invitee, a second session after a new password, a restart once the first admin was demoted or disabled, and a call from another site. With the relay down, a bad address first in line and a restart, the other invitations still arrived.
- **The page:** a card that moves under the pointer when the deputy decides first, a week that closes under an open dialog, half-typed pickers, another person signing in over an ended session, other languages and zones, dark mode, printing, and random clicks. The only flaw was that a long project name with no spaces runs off a phone's screen, in its report's heading and the Return dialog.
- **Not tried:** README.md's backup, since `stet deploy docker` doesn't run here.

### For the owner to decide
I saw each of these happen. None breaks a rule in NOTES.md.
- **A returned slice can go to the other approver as if it were new.** Theo returned Tunnel with "You were not on site", and Ann submitted it again unchanged. Dina's card just said "Waiting", with no sign of the return and no link to the history.
- **Nothing tells payroll that a week has adjustments to pay.** Pat closed an amendment worth two hours of overtime. The next Monday, that week's screen showed 0h and "Nobody has entered hours", and Amendments was empty. "Export adjustments" looks the same whether or not it has rows.
- **A lead loses sight of hours that are withdrawn.** After Theo's return, Ann moved the hours to Bridge and submitted. Tunnel's report then said that nobody had worked on it, and the slice's page was refused, so he couldn't read the withdrawal or his own return.
- **Moving a night shift leaves its morning behind.** Ann entered Monday 22:00 to 06:00, edited it to Thursday 22:00 to 06:00, and had 14 hours, since Tuesday kept its six. The dialog doesn't mention the other half.
- **"Close all that are ready" includes rows that a search hides.** With only Lena's row showing, it asked "Close 2 timesheets?", named nobody, and closed Ann's for good too.
- **A disabled admin's invitations still work.** Eve invited a second address of hers as an admin, was disabled, and then used the link to come back as one. It does show under People.
- **People who share a name can't be told apart, and nobody can be renamed.** Two Sams had identical cards in Approvals and identical rows in Payroll. Everyone who is added by ADMIN_EMAIL is called "Admin" for good.
- **A stray space in a project's code is permanent.** "BR-1 " was saved and exported with its space, and "BR-1" was then refused as taken.
