# Timesheets

A weekly timesheet in which each project lead approves their own slice, and overtime is worked out across the whole week.

- **Engineers** enter start and stop times, see where their week crossed the overtime threshold, and submit it. If a closed week was wrong, they amend it.
- **Leads** approve or return their project's hours and its charge, which is the overtime that was worked on it. A slice comes back to them if its charge rises.
- **Deputies** see and decide on a project's slices as its lead does, so pay needn't wait while the lead is away. One approval is enough.
- **Payroll** invites people, sets up projects with their leads and deputies, closes fully approved weeks and amendments, and exports the weeks and their adjustments.

Four words come up everywhere:
- A **timesheet** is one engineer's week.
- A **slice** is the part of a timesheet that was worked on one project.
- A **charge** is the overtime that was worked on a slice. It's time and not money, since the app holds no rates of pay.
- An **amendment** corrects a closed week. It's approved and closed as a week is, and pays only the difference.

Payroll's export lists only closed timesheets, in minutes. NOTES.md has the other rules.

## Limits to know if you run the firm
- **Payroll officers are trusted, with their own pay too.** One can invite a second address of their own, make it a lead, lower the threshold, and approve and close their own week. One can also take over a project, or become its deputy, and approve others' hours on it.
- **Disabling an admin doesn't cancel the invitations that they sent,** so they could come back by one. Look under People, and withdraw those.
- **A deputy's own hours on their project wait for its lead,** since nobody approves their own. If the lead is away, name another deputy. A disabled deputy is still shown as someone who may decide, until you replace them.
- **Taking away all of a project's hours needs no approval,** even in an amendment that takes back pay. In an open week, its lead then loses sight of the slice and its history.
- **An engineer can get rid of a return's record, and so of its notice,** by discarding the amendment that it was in, or by editing and submitting the slice some 250 times.
- **"Close all that are ready" includes the rows that a search or a filter hides,** and closing can't be undone.
- **People who share a name look the same on cards and in lists, and nobody can be renamed.** Invite them under names that differ. The exports have their addresses.
- **Payroll can't discard the amendment of someone who has left.** Only its engineer can discard, correct or submit it. So unless it can be approved and closed as it is, it stays in payroll's list until you enable their account and they see to it.
- **A repeated hour means the first.** When the clocks go back, a shift that starts in the second of the two counts an hour too much, and one that stops in it an hour too little. One from the first 01:30 to the second 01:15 can't be entered, and ticking "Ends the next day" would add a day to it.
- **A corrected entry is counted in the present time zone,** even if only its note changed. After a change of zone, that can move a clock-change night by an hour.
- **A closed week shows present names beside fixed codes.** Rename a project, and old weeks and their exports have the new name.
- **Late time has no cut-off, and each export lists the whole week's closed timesheets again.** Time can be entered back to 2000, even in a week that's been exported for others, so take care not to pay a row twice. One account can also store about 100 MB in under a minute, and a threshold that's backdated over that many weeks holds up every save for seconds.
- **An amendment is paid from the adjustments of the week during which it was closed,** and not those of the week that it amends. Wait until that week is over before you pay from the file. Moving the time zone west just after a week ends makes it the current one again, and it can then gain rows.
- **A spreadsheet may misread a code such as MAR12 or 007.** It may take the first for a date, and the second is exported with a ' before it. A code can't be corrected, even for a stray space.

## Starting it
It's written in Stet, and its tests and `stet run --watch` need Node 22.15 or later. Three test scripts need Python 3.9 or later.

    ADMIN_EMAIL=you@example.com ADMIN_PASSWORD=a-long-password stet run --watch

Sign in at http://127.0.0.1:8081. Choose your time zone and threshold under Payroll, Settings. Then invite people, whose links are printed in the terminal, and add a project. Nobody approves their own hours, so it takes two people to try it all. Any admin can demote or disable the others.

## What's proved
The proofs are about the server. Signing in, who has which role, and everything on the page are only tested. Here "payroll" includes admins, and a *slice* is one project's part of one engineer's week.

`stet prove` shows that no request can break these rules. They're in src/state.stet, and are checked on every save too. Those about slices, hours and histories cover an amendment as well, unless its engineer discards it.
- A closed timesheet or amendment never changes, as it's saved. The names that are shown with it aren't part of that.
- Only payroll closes a week, and only when it's over and all of its slices are approved. Finding today's date in the firm's zone is only tested.
- A week only closes with exactly the entries that it had when its engineer last submitted it (src/sheet_rules.stet). For a week that was saved before projects could be withdrawn, that's only tested until it's submitted again.
- An approval ends if its slice's charge rises, and a slice whose entries change has to be submitted again. Nothing else ends an approval, unless the slice is returned.
- A slice only comes to wait for its lead by being submitted, or because it was approved and its charge rose. One that hasn't been submitted can't be approved or returned.
- Only a project's lead or its present deputy approves or returns its slices, though payroll may also decide on the lead's own hours. No account decides on its own hours.
- Only the engineer changes or submits their hours.
- Only payroll changes the projects and their deputies, the firm's settings or a timesheet's threshold. A project is never removed, given another code, or saved with one account as both its lead and its deputy.
- Every open week has the threshold that the firm set for it. Weeks that another release saved are checked when this one starts.
- A timesheet that has hours never gets a new threshold without a step in its history that says who changed it and when, both thresholds, and the overtime before and after.
- Steps are only added at the end of a history, with the time and the account that made the change, and they stay in order. The oldest of a project's steps is only dropped once that project has 500. The same goes for the steps about the whole week.
- Only its engineer starts or discards an amendment. It begins with the entries, approvals and threshold of the closed version before it, and keeps that threshold and its reason.
- Only payroll closes an amendment, and only when all of its slices are approved. One whose entries read the same as last closed isn't submitted or closed.
- When an amendment closes, each project that has hours in it has the entries that were last closed or last approved, at no higher a charge (src/amendment_rules.stet). Taking away all of a project's hours needs no approval.
- A slice that an amendment leaves alone isn't returned.
- A closed amendment is filed under the week during which it was closed, after those that were closed before it. Finding that week in the firm's zone is only tested.

These are proved of the functions that do the work. What they say of a lead goes for a deputy too. Choosing and writing the rows of both exports is only tested.
- **Counting** (src/overtime.stet). Each minute counts once, and the earliest are the regular ones. A project's charge is the overtime that was worked on it, and never more than its hours.
- **Totals** (src/timesheet.stet, src/payroll.stet). A week's charges add up to just what's past its threshold, which is also the overtime in payroll's row.
- **Adjustments** (src/adjustment.stet). For each project, an amendment pays just the difference between its entries and those last closed, each counted afresh. No adjustment is all zeros. So a week's figures plus its adjustments equal a fresh count of its latest closed entries. An amendment only closes if the adjustments that payroll confirms are its real ones.
- **Entering time** (src/shift.stet). A shift's pieces run from its start to its stop with no gap or overlap, where a stop that's the same moment as midnight counts as midnight. Each one's minutes are the time that passed in the firm's zone, taking a repeated hour as the first. That a valid shift is accepted, and that each piece is then saved in its week, are only tested.
- **Correcting** (src/sheet.stet). Adding, replacing or deleting an entry keeps all the others. An entry is refused if its week is closed, or would have an overlap or over 300 entries. Refusing a day that hasn't begun, or an archived project, is only tested. An approval stands if its entries are the same and its charge hasn't risen. A correction never submits or withdraws a project.
- **Approving** (src/approvals.stet). A lead is sent all of a slice's entries and its real charge. An approval only goes through if the hours and the charge that they confirm are the slice's at that moment, and it records that charge. Of the slices that are found to be waiting, a lead's list has each engineer's first ten. Finding and ordering them is only tested, and so is what's shown as last closed.
- **No needless refusals** (src/sheet.stet). A timesheet accepts an entry, a submission, a decision or a closing whenever its own state allows one. That the right people can get that far is only tested.
- **Privacy** (src/access.stet, src/privacy.stet).
  - A slice is only read for its lead, its present deputy or payroll, and the deputy reads just what the lead does.
  - It has no other project's entries or steps, no step about the whole week but its closing, and nothing of an amendment's reason.
  - If an amendment leaves a slice alone, reading that slice gives no sign of it. That it's also hidden from the lead of a project with no hours in the week is only tested.
  - Anyone else who opens a slice gets a reply that no timesheet affects.
  - Nobody else's timesheet or amendment affects the week that an engineer is shown, or the night shifts that they're warned of.
  - That nothing leaks by any other way is only tested. That includes a lead's list, count and report, a slice's earlier versions, and a refused decision. The proofs leave out how long a reply takes.

The proofs take the store's word for how its tables behave, and the zone library's for when clocks change. They say nothing of a call that panics, which saves nothing. The compiler checks that only the functions listed in src/main.stet open a saved timesheet.

## What's checked on every save
These aren't proved for every mutation, but a change that breaks one isn't saved.
- A week's entries are in order, with no overlap. Each has its own id, and a project that exists.
- A new or corrected entry's minutes are the time from its start to its stop.
- A timesheet is filed under a Monday and its engineer, so no two of theirs cover the same day.
- Each amendment follows a closed week or amendment of the same engineer's, so a week has one open at most, and their numbers have no gap.
- In a closed amendment's own history, the last step for each project with hours that changed, or with a higher charge, is an approval of at least that charge.
- A history gains one step for each thing that happened, such as a withdrawal, and no others.

## What's only tested
`stet test --thorough --scripts` covers the rest.
- Saving shifts across midnight and across weeks, clock changes, and runs of amendments are compared with plain models.
- Each rule in src/state.stet refuses a change that breaks it, and generated requests break none.
- That an out-of-date screen can't delete, submit or discard, or close a week whose totals have changed, and what happens with races, lost replies and restarts.
- That no route shows someone hours that they may not see, even by a count or a refusal. The gate notes that the general access test can't judge `approvals.waiting_count`, which is a bare number. The leak tests beside it do. It also notes that those can't get `amending.start` to work for an outsider, who has no closed week. That only reads its caller's own. The request search doesn't reach amendments either, so src/adjustments_export.tests generates those requests.
- That payroll's screen agrees with the week's adjustments export, over generated runs of amendments.
- That a waiting card names the return before it, and only its own project's, and that a card without that notice can't approve.
- That editing, deleting or discarding half of a night shift warns of the other half.
- That an engineer is asked for a submission, and offered one, only if it would be accepted.
- That a week which waits for an emptied project shows so in its status, in payroll's list and in its engineer's reminders.
- That a closed week reads the same after a change of lead, deputy, threshold or zone, and names who approved it.
- That a deputy gets the lead's list, count and report, and that a slice names who may decide on it and then who did. Generated scenes in src/deputies.tests change the lead and the deputy between decisions.
- That a new deputy can sign in, and that their invitation can't be withdrawn.
- That Sunday night's pieces reach their own week or amendment, that an unsent amendment is in its engineer's reminders, and that a project's report has the latest closed figures.
- That a week which an earlier release closed can be amended (test/upgrade.py), and that naming a deputy leaves its approver and its export alone (test/upgrade_deputy.py).
- That a lead can still approve after one engineer has submitted 1,350 full weeks (test/flood.py).
- Accounts, roles and invitations.
- The exports, and the figures, lists and bars on the screens. Nothing about the page is proved.

## Reading the code
Start at src/sheet.stet, which is one week as a plain value. An amendment is the same, with what src/amendment.stet adds, and src/adjustment.stet says what it pays. src/state.stet saves both under the rules, and src/access.stet says who sees what. my_week, approvals and payroll in src/ are what each kind of person calls from the screens in site/src/.

The page uses Stet's look, data tables, dialogs, menus, tabs, comboboxes, toasts and tooltips. It leaves these:
- extra/data_table, for a week's entries and a slice's. Their order is the point, so they're lists that can't be sorted.
- The combobox, for an entry's project. A plain select is quicker on a phone.
- extra/diff_view, for an amendment's entries beside those last closed. It compares text, and these are rows with figures.
- Shortcuts. Each screen has few commands.

## Putting it online
Stet's pages are experimental, and `stet doc KNOWN.pages` lists their known bugs.

Take a backup before you upgrade. A release that couldn't withdraw a project can't start on this one's data, and nor can one from before amendments or deputies, once there's been one.

For a hosting service, run `stet release --verify --target x86_64-linux-gnu` and then `stet deploy docker`, which adds a Dockerfile and out/backup. Ship everything in out/, and give it these settings. `stet doc DEPLOY BACKUPS` has the rest.
- HOST=0.0.0.0 serves other machines, and PORT is 8080 by default. HOSTS lists the names that people call it by, separated by commas, such as notes.example.com or a router's nas.lan or nas.fritz.box. The server refuses any other, apart from an address or a local name such as localhost.
- STET_BEHIND_PROXY=https says that a proxy in front of it handles TLS. With no proxy, as on a local network, set it to `none`. Passwords and cookies then travel unencrypted.
- DATA is the folder that it saves in, which has to be on a disk that lasts. After the first start, set DATA_THERE=1, so that it won't start empty if that disk is missing. Back it up with `out/backup --from FOLDER --to NEW_FOLDER`, and never with cp.
- ADMIN_EMAIL and ADMIN_PASSWORD add an admin. Use an address that's yours, since its mail can reset the password. If no admin can sign in, a new address adds another.
- SMTP is the mail relay's HOST:PORT, and SMTP_LOGIN is user:password@HOST if it needs a login. MAIL_FROM is the sender's address, and SITE_URL is where a mail's links lead.
