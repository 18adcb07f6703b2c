# Notes

README.md says what a timesheet, a slice, a charge and an amendment are. What these notes say a lead sees and decides goes for their deputy too.

## Rules that always hold
These hold for an amendment as they do for a week, unless they say otherwise.

### Counting
1. Every worked minute counts once, as regular time or as overtime. Nobody's entries overlap, and a shift counts exactly the minutes that passed, even when the clocks change.
2. Minutes count in the order that they were worked, whatever order they were entered in. Those past the week's threshold are overtime, and each is charged to the project on which it was worked.
3. An open week has the threshold that the firm set for it, and an amendment has the one that its week closed with. A week with hours never gets a new threshold without a step that says who changed it.
4. No minute is paid twice or lost. For each project, a week's export plus all of its adjustments equals a fresh count of its latest closed entries. The adjustments on a week's payroll screen agree with that week's adjustments export.

### Approving
5. Only the engineer changes or submits their hours, or starts or discards their amendment.
6. Only a project's lead or deputy approves or returns its slice, and nobody approves their own hours. A lead's own hours on their project go to its deputy, and to a payroll officer other than them. A deputy's own wait for its lead.
7. A lead approves just the hours and the charge that they were shown, and a decision stays in the name of whoever made it.
8. No changed entries or higher charge are paid without approval. If a slice's own entries change, it has to be submitted again, and approved again if any are left. If a correction elsewhere raises its charge, its lead must approve again. If the charge stays or falls, the approval stands until the slice is returned.

### Closing and amending
9. Only a payroll officer closes a week or an amendment, once every slice of it is approved, and with exactly the entries that its engineer last submitted. A week has to be over. An amendment only closes with the figures that payroll was shown.
10. A closed week or amendment never changes, and nor do a closed week's own export and payroll totals. Nobody can reopen one, not even an admin.
11. An amendment follows a closed week, and begins with the entries and approvals as last closed. A week has one open at most. While its entries read the same as last closed, it can't be submitted or closed.

### Who sees and sets what
12. An **engineer** sees their own timesheets, and the projects' names, leads and deputies. Everyone with an account can keep a timesheet.
13. A **lead** or a **deputy** is whoever a project names now, so one who is removed or replaced loses access at once. Both see that project's slices, and the deputy sees no more of a week than the lead. No screen or notice shows them an amendment's reason, or anything of another project beyond what the charge itself implies. They see no sign of an amendment that leaves their slice's entries, charge and approval alone, and can't return that slice.
14. A **payroll officer** sees every timesheet, and invites and disables engineers. Only they set up projects, leads, deputies, the threshold and the time zone. Nobody is both lead and deputy of one project. An **admin** is a payroll officer who also gives out roles.
15. Anyone else sees only the sign-in form. People join by invitation.

## Other rules
### Entering time
- A week runs from Monday to Sunday in the firm's time zone, and has at most 300 entries. Time is entered in whole minutes, for today or any earlier day since January 3, 2000.
- A shift that passes midnight has to be ticked "Ends the next day", and is saved as two entries. So Sunday night's is shared between two weeks. Each piece goes to its own open week or open amendment, and if either has neither, the shift is refused, saying which week needs an amendment. The tick is ignored if the stop is later than the start, so a shift covers at most 24 hours on the clock.
- Midnight means the moment that the day begins, even if the clocks skip it. Any other skipped time is refused, and so is a shift in which no time passes. A shift that stops as the next day begins, such as at 01:00 after a skipped midnight, is one entry that ends at midnight.
- Two of an engineer's entries are *halves* if they're on one project and meet at midnight, even between two weeks, each of which is read in its newest version. Before either is edited or deleted, the dialog gives the other's day and times, and says that it stays as it is.
- Copying a day copies it from its week's newest version.
- An archived project can't be added to a week, but a week that has it, or is waiting for its hours, can still be corrected.

### Submitting and deciding
- Submitting sends only the slices that are new, changed or returned. A lead can see a slice before it's submitted, but can't decide on it.
- If a project had hours when the week was last submitted and now has none, it counts as not submitted, even if it was returned, and its engineer is told which it is. The week waits until they submit, which withdraws the project even if there's nothing else to send, and its history records that. Hours that are entered on it later start as a new slice. A week with no hours at all doesn't wait until it has some again, but an amendment does.
- A waiting slice, of a week or an amendment, is in the Approvals list and count of both the lead and the deputy, whenever it was submitted, until either decides. The list has each engineer's ten oldest, and says how many more there are. Any slice can be opened under Projects.
- Every rise in a charge needs a new approval, even a rise back to a figure that was once approved, or one that then falls again. Undoing a correction doesn't bring an approval back. If the charge is no higher than was approved, the lead's card says that it has moved.
- A return needs a reason. A lead can also return a slice that's approved, even by their deputy or the other way round, until its week or amendment is closed.
- While a slice waits and the latest decision in its history is a return, its card says who returned it and why, even if its entries have changed or it was withdrawn in between. It can still be approved, but not from an out-of-date card that lacks the notice. In an amendment, only that amendment's history counts.
- Until a slice is approved or returned, the engineer and payroll see who may decide, as "Theo or Dina", or "Dina or payroll" for the lead's own hours. Then they see who did. Where payroll's "Waiting on" has such a pair, semicolons separate its items.
- A timesheet's history keeps each project's latest 500 steps, and as many for the whole week, in the order that they happened. Nobody can edit it. A lead sees those for their project, and the closing.
- The only mail is for invitations and passwords. What's waiting for someone shows in the app.

### Amendments
- An amendment needs a reason of up to 500 characters, which can't be changed afterwards. It has its own history, which starts empty. Its engineer is reminded while it's unsent or returned.
- Entries read the same if their days, times, lengths, projects and notes do. So deleting an entry and typing it again changes nothing, and a new note alone can be approved and closed, though it pays nothing.
- While an amendment's entries read as last closed, nothing asks for or offers a submission, even if a project was emptied or returned. Its screen and its reminder tell its engineer to change it or discard it.
- A charge is compared with the one that was last closed, even if a higher one was once approved. The card's notice of a rise does the same, until the slice has been approved in that amendment, and then it compares with that approval.
- Discarding an amendment removes it and its history, but not a Sunday night's piece that went to the other week. If it would remove one half of a night shift and leave the other, in any week, the question gives the one that's left, as it will then be. A half that only goes back to another length or note isn't removed.
- A week's closed amendments are numbered from 1. The engineer and payroll can read the week as first closed and after each.
- A slice's page has each amendment that touched it, without its number, which would give away the others. A lead whose charge only fell isn't asked, but can see the amendment there and return the slice.
- A project's report has the latest closed figures, even zero. They're marked as amended if they differ from the week as first closed, or if the project wasn't in that. So the mark goes if a later amendment puts them back. Open amendments are listed apart, and don't count.

### Payroll
- A week is closed for one engineer at a time, so one slow approval doesn't hold up everyone's pay. A week with no hours can't be closed.
- Payroll's list of open amendments has the oldest week first. Closing one is refused if any project's difference has changed since it was shown, even if the totals haven't.
- A week's adjustments export lists the amendments that were closed during it, in the firm's zone at that moment, and a later change of zone doesn't move them. It has a row for each project whose regular or overtime minutes differ from the version before. Rows are in the order of closing, and then by code, whatever its case.
- A week's payroll screen says how many rows its adjustments export has, with their signed totals of regular time and overtime, even if those come to zero. Otherwise it says that there are none. Until the week is over, it warns that more may follow.
- The threshold starts at 40 hours, and the time zone as UTC. A new threshold applies from a chosen week until the next change, and counts as a correction to the open weeks that it covers. So a higher one can take away approved overtime, and the approval stands. A new zone leaves saved entries as they are.
- The step that records a new threshold has who, when, both thresholds, and the week's overtime before and after. The engineer and payroll see it, and leads don't.
- Each project has a name and a code that no other has. It's archived rather than removed.
- A project's new lead takes over all of its slices, and approvals that were given stand. A lead and a deputy can swap in one save.
- A new lead or deputy has to have an account that isn't disabled, and their invitation can't be withdrawn. One who is disabled later stays named until payroll changes that.
- Only someone who has left can submit their last hours, so payroll has to enable their account until they have.
