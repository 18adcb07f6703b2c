# Timesheets

A weekly timesheet in which each project lead approves their own slice, and overtime is worked out across the whole week.

- **Engineers** enter start and stop times, see where their week crossed the overtime threshold, and submit it.
- **Leads** approve or return their project's hours and its charge, which is the overtime that was worked on it. A slice comes back to them if its charge rises.
- **Payroll** invites people, sets up projects, closes fully approved weeks, and exports them.

NOTES.md has the rules, and the questions that the brief leaves open.

## Starting it
It's written in Stet, and its tests and `stet run --watch` need Node 22.15 or later.

    ADMIN_EMAIL=you@example.com ADMIN_PASSWORD=a-long-password stet run --watch

Sign in at http://127.0.0.1:8081. Choose your time zone and threshold under Payroll, Settings. Then invite people, whose links are printed in the terminal, and add a project. Nobody approves their own hours, so it takes two people to try it all. Any admin can demote or disable the others.

## What's proved
`stet prove` shows that no mutation can break these rules. They're in src/state.stet, and are checked on every save too.
- A closed timesheet never changes.
- Only payroll closes a week, and only when all of its slices are approved.
- An approval doesn't outlast a change to its slice's entries, or a rise in its charge.
- Only a project's lead approves or returns its slices, except that payroll does the lead's own. Nobody does their own.
- Only the engineer changes or submits their hours.
- Only payroll changes the projects and the firm's settings, and a project is never removed or given another code.

These are proved of the functions that do the work.
- Given entries in order, each minute counts once, the earliest minutes are the regular ones, and the overtime adds up to just what's past the threshold (src/overtime.stet).
- A correction leaves an approval standing if its entries are the same and its charge hasn't risen (src/sheet.stet).
- A slice is only read for its lead or for payroll, and has no other project's entries (src/access.stet).

The compiler checks that only the functions listed in src/main.stet open a saved timesheet. That a week's entries are in order with no overlap, and that a week is over before it's closed, are checked on every change, but not proved.

## What's only tested
`stet test --thorough --scripts` covers the rest.
- Putting an entry into a week, and adding up each project's charge, are compared with plain models. The proofs about approvals take that sum as it comes.
- Turning typed times into minutes, across midnight and clock changes, and finding a week's threshold.
- That a decision from an out-of-date screen is refused, and what happens with races, lost replies and restarts.
- That the changes which the rules allow do go through.
- That no route shows someone hours that they may not see.
- The export, and the figures, lists and bars on the screens. Nothing about the page is proved.

## Reading the code
Start at src/sheet.stet, which is one week as a plain value. src/state.stet saves those under the rules, and src/access.stet says who sees what. my_week, approvals and payroll in src/ are what each kind of person calls from the screens in site/src/.

The page uses Stet's look, data tables, dialogs, menus, comboboxes, toasts and tooltips. It leaves these:
- extra/data_table, for a week's entries and a slice's. Their order is the point, so they're lists that can't be sorted.
- The combobox, for an entry's project. A plain select is quicker on a phone.
- Tabs and shortcuts. Each screen has its own address, and few commands.

## Putting it online
Stet's pages are experimental, and `stet doc KNOWN.pages` lists their known bugs.

For a hosting service, run `stet release --verify --target x86_64-linux-gnu` and then `stet deploy docker`, which adds a Dockerfile and out/backup. Ship everything in out/, and give it these settings. `stet doc DEPLOY BACKUPS` has the rest.
- HOST=0.0.0.0 serves other machines, and PORT is 8080 by default. HOSTS lists the names that people call it by, separated by commas, such as notes.example.com or a router's nas.lan or nas.fritz.box. The server refuses any other, apart from an address or a local name such as localhost.
- STET_BEHIND_PROXY=https says that a proxy in front of it handles TLS. With no proxy, as on a local network, set it to `none`. Passwords and cookies then travel unencrypted.
- DATA is the folder that it saves in, which has to be on a disk that lasts. After the first start, set DATA_THERE=1, so that it won't start empty if that disk is missing. Back it up with `out/backup --from FOLDER --to NEW_FOLDER`, and never with cp.
- ADMIN_EMAIL and ADMIN_PASSWORD add an admin. Use an address that's yours, since its mail can reset the password. If no admin can sign in, a new address adds another.
- SMTP is the mail relay's HOST:PORT, and SMTP_LOGIN is user:password@HOST if it needs a login. MAIL_FROM is the sender's address, and SITE_URL is where a mail's links lead.
