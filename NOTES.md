# Notes

## Open questions
The brief leaves these open. Each says what the app does for now.

### To answer before a release
Each of these lets pay or its record go wrong with no rule broken.

- **Is a payroll officer trusted with their own pay?** Yes. One can invite a second address of their own, make it a lead, lower the threshold, and approve and close their own week. One can also take over a project and approve others' hours on it. A second officer could have to close an officer's week, but then a firm needs two. One who leads a project already needs another to approve their hours on it.
- **How is a time in the repeated hour entered, when the clocks go back?** It always means the first. So a shift that starts in the second counts an hour too much, and one that stops in it an hour too little. The form could ask which is meant.
- **Should a new time zone recount an entry that's corrected?** It does, even if only the note changed, which can move a clock-change night by an hour. The entry could keep its minutes while its times are the same.
- **Should a closed week keep its projects' old names?** It shows and exports the new ones, beside codes that never change. The names could be saved at closing.
- **How far back may time be entered?** To 2000, even in a week that's been exported for others, so a second export repeats their rows. One account can store about 100 MB in under a minute, and a threshold that's backdated over those weeks holds up every save for 5 seconds or more. A cut-off date would stop that, but also a late timesheet.
- **Does a person or a program read the export?** Codes are written as they are, so a spreadsheet may take one like MAR12 for a date, and one like 007 gets a ' before it. Marking every code would suit a spreadsheet, and marking none a program.

### Others
- **Is a charge time or money?** Time. A project's charge is the overtime minutes that were worked on it. The app holds no rates of pay.
- **Who approves a lead's own hours on their own project?** A payroll officer, other than that person.
- **Is a week closed for one engineer, or for the whole firm?** For one engineer, so one slow approval doesn't hold up everyone's pay.
- **Does an approval come back if a charge rises and then falls again?** No. Every rise needs a new approval, even a rise back to a figure that was once approved.
- **Who submits the last hours of someone who has left?** Only they can, so payroll has to enable their account until they have.
- **How is a mistake in a closed week put right?** Outside the app. Nobody can reopen a week, not even an admin.

## Rules that always hold
A *timesheet* is one engineer's week. A *slice* is the part of it that was worked on one project.

### Counting
1. Every worked minute counts once, as regular time or as overtime. Nobody's entries overlap.
2. Minutes count in the order that they were worked, whatever order they were entered in. Those past the week's threshold are overtime, and an open week has the threshold that the firm set for it. A week with hours never gets a new threshold without a step that says who changed it.
3. Each overtime minute is charged to the project on which it was worked.

### Approving
4. Only the engineer changes or submits their hours.
5. Only a project's lead approves or returns its slice, and nobody approves their own hours.
6. A lead approves just the hours and the charge that they were shown.
7. If a slice's own entries change, it has to be submitted again, and approved again if any are left.
8. If a correction elsewhere raises a project's charge, its lead must approve again. If the charge stays or falls, the approval stands until the slice is returned.

### Closing
9. Only a payroll officer closes a week, once it's over and every slice of it is approved. It only closes with exactly the entries that it had when its engineer last submitted it.
10. A closed week never changes.
11. Only a payroll officer sets up projects, the threshold and the time zone.

### Who sees what
12. An **engineer** sees their own timesheets, and the projects' names and leads. Everyone with an account can keep a timesheet.
13. A **lead** is whoever a project names. They also see that project's slices, but nothing of an engineer's other projects beyond what the charge itself implies.
14. A **payroll officer** sees every timesheet, and invites and disables engineers. An **admin** is a payroll officer who also gives out roles.
15. Anyone else sees only the sign-in form. People join by invitation.

## Other rules
- A week runs from Monday to Sunday in the firm's time zone, and has at most 300 entries. Time is entered in whole minutes, for today or any earlier day since January 3, 2000.
- A shift that passes midnight has to be ticked "Ends the next day", and is saved as two entries. So Sunday night's is shared between two weeks, and is refused if either is closed. The tick is ignored if the stop is later than the start, so a shift covers at most 24 hours on the clock.
- When the clocks change, an entry counts the minutes that really passed. A skipped time is refused, and a repeated one means the first.
- An archived project can't be added to a week, but a week that has it, or is waiting for its hours, can still be corrected.
- Each project has a name and a code that no other has. Its code never changes, and it's archived rather than removed.
- Submitting sends only the slices that are new, changed or returned. A lead can see a slice before it's submitted, but can't decide on it.
- If a project had hours when the week was last submitted and now has none, the week waits for its engineer, who is told which project it is. That project counts as not submitted, even if it was returned. A week with no hours at all doesn't wait until it has some again.
- Submitting withdraws such a project, even if there's nothing else to send. Nobody approves that, and the project's history records it. Hours that are entered on it later start as a new slice.
- Approvals lists each engineer's ten oldest waiting slices, and says how many more there are. Any slice can be opened under Projects.
- A return needs a reason. A lead can also return a slice that's approved, until the week is closed.
- A project's new lead takes over all of its slices, and the old one no longer sees them. Approvals that were given stand, in the name of whoever gave them.
- A timesheet's history keeps each project's latest 500 steps, and as many for the whole week, in the order that they happened. Nobody can edit it. A lead sees those for their project, and the closing.
- Payroll's export lists only closed timesheets, in minutes. A week with no hours can't be closed.
- The threshold starts at 40 hours, and the time zone as UTC. A new threshold applies from a chosen week until the next change, and counts as a correction to the open weeks that it covers. A new zone leaves saved entries as they are, but one that's corrected is counted in the new zone.
- A higher threshold can take away approved overtime, and the approval stands. Whenever an open timesheet that has hours gets another threshold, its history gains one step, with who, when, both thresholds, and the week's overtime before and after. The engineer and payroll see it, and leads don't.
- A new lead has to have an account that isn't disabled, and a lead's invitation can't be withdrawn.
- The only mail is for invitations and passwords. What's waiting for someone shows in the app.
