# Tight Across Every Size

Firefighters report where a trial jacket binds or hangs loose, and the app tells the pattern cutter whether the flaw is in the basic pattern, in the grading or in one size.

1. A cutter starts a trial, lists its first revision's sizes and areas, opens it and prints hang tags.
2. A firefighter joins with the code on the tag, and rates each area while standing, reaching and crawling.
3. The cutter gets a colored jacket, a verdict and a chart for each area, and can compare revisions to see whether an alteration worked.

NOTES.md has the rules, and the questions that the brief left open.

## Running it
    ADMIN_EMAIL=you@example.com ADMIN_PASSWORD=… stet run --watch    # serves it at http://127.0.0.1:8081
    stet prove
    stet test --scripts

The server starts with no settings, but those two add the first admin, who is a cutter too and can appoint others on the People screen. Admins can demote or disable each other. `stet run` prints the mail that it would send, such as the code to sign up. It needs Node 22.15 or later, and some tests need Chromium.

## What's proved
For every change to the saved data (src/state.stet):
- Only a cutter changes a trial or a revision, or sets a fitting aside.
- Nobody is put on a trial by someone else.
- Only its wearer saves or withdraws a fitting, and only on an open revision of a trial that they've joined.
- No change removes one fitting and adds another, as moving it to another revision would.
- A revision that has a fitting keeps its trial, number, sizes and areas, and isn't deleted.
- No fitting is saved without passing the check against its revision's sizes and areas. That check itself is only tested.

For the functions that count and judge (share/fit.stet, tally.stet and verdict.stet):
- Each fitting counts once per area, in its own size, and as tight exactly when some movement was.
- Nothing that's said in a size with fewer than three wearers changes a verdict.
- An area is flawed exactly when, in some size with three wearers or more, at least half count as tight or at least half as loose.
- A complaint that all the sizes have is put down to the basic pattern, and one that a size with enough wearers is free of never is.
- A single size is blamed only when no other size with enough wearers has that complaint.

For privacy (src/access.stet and main.stet): queries and mutations can look inside a saved fitting only through one function, which shows it just to its wearer and to cutters.

The proofs take Stet's store on trust.

## What's only tested
- Telling a trend toward one end from a single size, from no trend, and from too little to go on.
- Gathering a revision's fittings to be counted, without those that are set aside, and splitting those that aren't tight into right and loose.
- That a wearer can't learn of another's fitting from a count or a refusal, and that drafts, results and other trials are hidden from them.
- Screens that are out of date, people acting at once, lost replies and crashes.
- Accounts, and all of the page: its diagram, charts, wording, tables and forms.

Nothing stops one person who has a trial's code from joining under two email addresses. A cutter sees who has joined, and can set a fitting aside.

## The code
src/ is the server, site/ is the page, and share/ has what both use. Start at share/verdict.stet and src/state.stet.

The page uses Stet's look, data_table, sortable, dialog, tabs, menus, toasts, tooltips and icons. It leaves out combobox's MultiSelect for a revision's sizes, since their order matters and its chips can't be dragged. The charts and the jacket are drawn by hand, as there's no part for either.

## Putting it online
Stet's pages are experimental, and `stet doc KNOWN.pages` lists their known bugs.

For a hosting service, run `stet release --verify --target x86_64-linux-gnu` and then `stet deploy docker`, which adds a Dockerfile and out/backup. Ship everything in out/, and give it these settings. `stet doc DEPLOY BACKUPS` has the rest.
- HOST=0.0.0.0 serves other machines, and PORT is 8080 by default. HOSTS lists the names that people call it by, separated by commas, such as notes.example.com or a router's nas.lan or nas.fritz.box. The server refuses any other, apart from an address or a local name such as localhost.
- STET_BEHIND_PROXY=https says that a proxy in front of it handles TLS. With no proxy, as on a local network, set it to `none`. Passwords and cookies then travel unencrypted.
- DATA is the folder that it saves in, which has to be on a disk that lasts. After the first start, set DATA_THERE=1, so that it won't start empty if that disk is missing. Back it up with `out/backup --from FOLDER --to NEW_FOLDER`, and never with cp.
- ADMIN_EMAIL and ADMIN_PASSWORD add an admin. Use an address that's yours, since its mail can reset the password. If no admin can sign in, a new address adds another.
- SMTP is the mail relay's HOST:PORT, and SMTP_LOGIN is user:password@HOST if it needs a login. MAIL_FROM is the sender's address, and SITE_URL is where a mail's links lead.
