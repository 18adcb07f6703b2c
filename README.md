# Timesheets

This is a web app for a firm whose engineers work on several projects in a week. It works out their overtime across the whole week, and has each project's lead approve that project's part.

Engineers enter start and stop times, and submit them. A lead, or their deputy, approves the hours or returns them. A payroll officer sets up the people and the projects, closes each week once it's fully approved, and exports it to be paid.

Four words come up everywhere:
- A **timesheet** is one engineer's week.
- A **slice** is the part of a timesheet that was worked on one project.
- A **charge** is the overtime that was worked on a slice. It's time and not money, since the app holds no rates of pay. If a correction raises a charge, its lead has to approve again.
- An **amendment** corrects a closed week, which itself never changes. It's approved and closed as a week is, and only the difference is paid. Those differences are called adjustments, and have their own export.

NOTES.md has the detailed rules.

## Try it
The app is written in Stet. In a fresh checkout, this starts an empty server, which saves in data/. It has one admin, who is also a payroll officer:

    ADMIN_EMAIL=admin@example.com ADMIN_PASSWORD=a-long-password stet run

The example uses a week in January 2025, so it works whatever today's date is.

1. **Invite two people.** Open http://127.0.0.1:8080, and sign in with that address and password. Under People, use "Invite someone" to invite Ann at ann@example.com, and then Lena at lena@example.com. Each one's link is printed in the terminal.
2. **Add two projects.** Under Projects, use "New project" to add Bridge, with the code BR-1 and Lena as its lead. Then add Tunnel, with the code TU-1 and Admin as its lead.
3. **Sign in as Ann.** Open her link, set a long password, and sign in with it. Then go to http://127.0.0.1:8080/?week=2025-01-06.
4. **Enter her week.** On Monday, use "Add time" to add 8:00 AM to 5:00 PM on Bridge. Press the copy button on Tuesday, Wednesday and Thursday. On Friday, add 8:00 AM to 2:00 PM on Tunnel. That makes 42 hours, and the 2 that are past the threshold of 40 are Tunnel's charge. Press "Submit for approval".
5. **Approve Bridge as Lena.** Open her link, set a password, and sign in with it. Under Approvals, she sees just Bridge's 36 hours. Press "Approve".
6. **Approve Tunnel as the admin.** Sign out, and sign in as admin@example.com again. Under Approvals, press "Approve".
7. **Close the week and export it.** Under Payroll, follow the link beside "Still to close". Press "Close" in Ann's row, then "Close for good", and then "Export closed".

That downloads timesheets-2025-01-06.csv, which has a row for each slice of the closed timesheets:

    Week,Engineer,Email,Code,Project,Regular minutes,Overtime minutes
    "2025-01-06","Ann","ann@example.com","BR-1","Bridge","2160","0"
    "2025-01-06","Ann","ann@example.com","TU-1","Tunnel","240","120"

For a real firm, begin by choosing the time zone and the threshold under Payroll, Settings.

## What's proved
`stet prove` shows that what follows holds for every input, and `stet prove --list-claims` gives the exact claims. Here "payroll" includes admins, and "lead" includes a project's deputy.

No request to the server can break these rules:
- Only the engineer changes or submits their hours, or starts or discards their amendment.
- Only a project's lead approves or returns its slices, though payroll may decide on the lead's own. No account decides on its own hours, or on hours that haven't been submitted.
- An approval ends if its slice's entries change or its charge rises, and changed entries have to be submitted again. Otherwise it stands, unless the slice is returned or its amendment is discarded.
- Only payroll closes a week or an amendment, and only when all of its slices are approved. What was saved then never changes.
- A week that was submitted to this release only closes with exactly the entries that were last submitted.
- An amendment begins as its week was last closed, and keeps that threshold. When it closes, each project that has hours in it has the entries that were last closed or last approved, at no higher a charge.
- Only payroll changes the projects, the time zone or a threshold. No change gives an open week any threshold but the firm's.
- A history only gains steps at its end, in the name of whoever made the change. Unless its amendment is discarded, it only loses a project's oldest step once that project has 500, and the same goes for the steps about the whole week.

These are proved of the functions that do the work:
- A shift that's accepted is cut into entries with no gap or overlap. Their minutes are the time that passed, taking a repeated hour as the first.
- Adding, correcting or deleting an entry keeps the week's other entries.
- Each minute counts once, and the earliest are the regular ones. A project's charge is the overtime that was worked on it, and the charges add up to just what's past the threshold.
- A week's figures plus its adjustments equal a fresh count of its latest closed entries.
- A lead only approves the hours and the charge that they confirmed, and payroll only closes an amendment with the adjustments that they confirmed.
- Only a project's lead or payroll can read one of its slices. A slice has no other project's entries or steps, and nothing of an amendment's reason. Reading it gives no sign of an amendment that leaves it alone.
- Nobody else's hours affect the week that an engineer is shown, or the night shifts that they're warned of.

The proofs take the store's word for how its tables behave, and the zone library's for when clocks change. They say nothing of how long a reply takes, or of a call that panics, which saves nothing.

## What's checked on every save
These aren't proved for every request, but a change that breaks one isn't saved:
- A week's entries are in order and don't overlap. Each has its own id and a project that exists, and a new or corrected one has the right minutes.
- A timesheet is filed under a Monday and its engineer. Each amendment follows a closed version of its week, so only one is open at a time.
- A closed amendment's own history has an approval for each project with changed hours or a higher charge, unless it has no hours left.
- A history gains one step for each thing that happened, and no others.
- Only payroll sets someone else's name.

## What's only tested
`stet test --thorough --scripts` runs the tests, which need Node 22.15 and Python 3.9, or later versions. They show the following, none of which is proved:
- The page has the right figures, reminders, notices and warnings, and the example above works (src/readme.tests).
- People can be invited and sign in, and have the roles that they were given.
- Today's date is found in the firm's zone. That decides when a week is over, which days take time, and which week pays an amendment.
- A valid shift is accepted, each half of a night shift reaches its week, and an archived project is refused.
- Both exports, payroll's lists, a lead's list and a project's report have the right rows.
- No list, count, report, earlier version or refusal shows someone hours that they may not see.
- Out-of-date screens, races, lost replies and restarts do no harm, and data that an earlier release saved still works.

The tests print a few "Not tested" notes about src/access.tests. Its general test can't judge `approvals.waiting_count`, which the leak tests beside it do. Those can't get `amending.start` to work for an outsider, who has no closed week. Its request search doesn't reach amendments, so src/adjustments_export.tests generates those requests.

## Limits to know if you run the firm
- **Payroll officers are trusted, with their own pay too.** One can invite a second address of their own, make it a lead, lower the threshold, and approve and close their own week. One can also take over a project, or become its deputy, and approve others' hours on it.
- **Disabling an admin doesn't cancel the invitations that they sent,** so they could come back by one. Look under People, and withdraw those. Any admin can demote or disable the others.
- **A deputy's own hours on their project wait for its lead,** since nobody approves their own. If the lead is away, name another deputy. A disabled deputy is still shown as someone who may decide, until you replace them.
- **Taking away all of a project's hours needs no approval,** even in an amendment that takes back pay. In an open week, its lead then loses sight of the slice and its history.
- **An engineer can get rid of a return's record, and so of its notice,** by discarding the amendment that it was in, or by editing and submitting the slice some 250 times.
- **"Close all that are ready" includes the rows that a search or a filter hides,** and closing can't be undone.
- **People who share a name look the same on cards and in lists, and nobody can be renamed.** Invite them under names that differ. The exports have their addresses. Everyone who is added by ADMIN_EMAIL is called Admin.
- **Payroll can't discard the amendment of someone who has left.** Only its engineer can discard, correct or submit it. So unless it can be approved and closed as it is, it stays in payroll's list until you enable their account and they see to it.
- **A repeated hour means the first.** When the clocks go back, a shift that starts in the second of the two counts an hour too much, and one that stops in it an hour too little. One from the first 01:30 to the second 01:15 can't be entered, and ticking "Ends the next day" would add a day to it.
- **A corrected entry is counted in the present time zone,** even if only its note changed. After a change of zone, that can move a clock-change night by an hour.
- **A closed week shows present names beside fixed codes.** Rename a project, and old weeks and their exports have the new name.
- **Late time has no cut-off, and each export lists the whole week's closed timesheets again.** Time can be entered back to 2000, even in a week that's been exported for others, so take care not to pay a row twice. One account can also store about 100 MB in under a minute, and a threshold that's backdated over that many weeks holds up every save for seconds.
- **An amendment is paid from the adjustments of the week during which it was closed,** and not those of the week that it amends. Wait until that week is over before you pay from the file. Moving the time zone west just after a week ends makes it the current one again, and it can then gain rows.
- **A spreadsheet may misread a code such as MAR12 or 007.** It may take the first for a date, and the second is exported with a ' before it. A code can't be corrected, even for a stray space.

## Reading the code
Start at src/sheet.stet, which is one week as a plain value. AGENTS.md says where everything else is. While you edit, `stet run --watch` keeps the page at http://127.0.0.1:8081 up to date.

The page uses Stet's look, data tables, dialogs, menus, tabs, comboboxes, toasts and tooltips. It leaves these:
- extra/data_table, for a week's entries and a slice's. Their order is the point, so they're lists that can't be sorted.
- The combobox, for an entry's project. A plain select is quicker on a phone.
- extra/diff_view, for an amendment's entries beside those last closed. It compares text, and these are rows with figures.
- Shortcuts. Each screen has few commands.

## Putting it online
Stet's pages are experimental, and `stet doc KNOWN.pages` lists their known bugs.

Take a backup before you upgrade. A release that couldn't withdraw a project can't start on this one's data, and nor can one from before amendments or deputies, once there's been one.

For a hosting service, run `stet release --verify --target x86_64-linux-gnu` and then `stet deploy docker`, which adds a Dockerfile and out/backup. Ship everything in out/, and give it these settings. `stet doc DEPLOY BACKUPS` has the rest.
- HOST=0.0.0.0 serves other machines, and PORT is 8080 by default. HOSTS lists the names that people call it by, separated by commas, such as notes.example.com or a router's nas.lan or nas.fritz.box. The server refuses any other, apart from an address or a local name such as localhost.
- STET_BEHIND_PROXY=https says that a proxy in front of it handles TLS. With no proxy, as on a local network, set it to `none`. Passwords and cookies then travel unencrypted.
- DATA is the folder that it saves in, which has to be on a disk that lasts. After the first start, set DATA_THERE=1, so that it won't start empty if that disk is missing. Back it up with `out/backup --from FOLDER --to NEW_FOLDER`, and never with cp.
- ADMIN_EMAIL and ADMIN_PASSWORD add an admin. Use an address that's yours, since its mail can reset the password. If no admin can sign in, a new address adds another.
- SMTP is the mail relay's HOST:PORT, and SMTP_LOGIN is user:password@HOST if it needs a login. MAIL_FROM is the sender's address, and SITE_URL is where a mail's links lead.
