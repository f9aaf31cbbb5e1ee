# Tight Across Every Size

Firefighters report where a trial jacket binds or hangs loose, and the app tells the pattern cutter whether the flaw is in the basic pattern, in the grading or in one size.

1. A cutter starts a trial, lists its first revision's sizes and areas, adds a size chart if they have one, opens it and prints hang tags.
2. A firefighter joins with the code on the tag, gives their measurements if there's a chart, and rates each area while standing, reaching and crawling.
3. The cutter gets a colored jacket, a chart for each area and a verdict that says in which movement it binds or hangs loose, and can compare revisions to see whether an alteration worked. Wearers whose size doesn't suit them are left out, unless the cutter counts them anyway.

NOTES.md has the rules.

## Running it
    ADMIN_EMAIL=you@example.com ADMIN_PASSWORD=… stet run --watch    # serves it at http://127.0.0.1:8081
    stet prove
    stet test --scripts

The server starts with no settings, but those two add the first admin, who is a cutter too and can appoint others on the People screen. Admins can demote or disable each other. `stet run` prints the mail that it would send, such as the code to sign up. It needs Node 22.15 or later, and some tests need Chromium.

## What's proved
For every change to the saved data, whichever route makes it (src/state.stet):
- Only a cutter changes a trial or a revision, sets a fitting aside, counts it again, counts it anyway or takes that back.
- A set-aside mark outlasts any correction or withdrawal of its fitting.
- A choice to count a fitting anyway goes when its size or a measurement changes or it's withdrawn, and outlasts any other correction.
- Nobody is put on a trial by someone else, a cutter doesn't join one, and a wearer stays on until it's deleted.
- Only its wearer saves or withdraws a fitting, and only on an open revision of a trial that they've joined.
- No change removes one fitting and adds another, as moving it to another revision would.
- A revision starts as a draft, never becomes one again, and keeps its trial and number. A trial never gets a second draft while it has one.
- Only a draft is deleted, or a trial that has nothing but a draft.
- A revision that has a fitting keeps its sizes, its areas and its chart, or its lack of one.
- Every saved fitting names one of its revision's sizes, rates each of its areas once, in their order, and has just its chart's measurements, in the chart's unit. A new release also checks this of the rows that it starts with.

A complete fitting from a wearer on an open revision is accepted and saved as sent, unless their earlier one has changed meanwhile (src/fittings.stet). Counting a fitting anyway only succeeds if it's as the cutter was shown it (src/review.stet). That other valid requests are accepted is only tested.

For the results that the server sends (src/results.stet, and share/fit.stet, size_chart.stet, inclusion.stet, tally.stet and verdict.stet):
- They count every fitting of that revision once, in its own size, apart from those that are set aside, and those that are off the chart and not counted anyway. So do the charts by movement.
- A size suits a wearer just when each of their measurements lies in its range, ends included. Nobody with a measurement outside the range of the size that they wore is in any count that a verdict rests on, unless a cutter chose to count them.
- The numbers in the wrong size and with no size are just those whom the chart leaves out, by whether any size suits them. Neither has a fitting that's set aside or counted anyway.
- A wearer counts as tight if any movement was, as right if all three were, and otherwise as loose.
- Nothing that's said in a size with fewer than three wearers changes a verdict, the movements that it names, or which sizes are split or have a complaint.
- A complaint gets exactly one finding if, in some size with three wearers or more, at least half make it. That holds for both complaints of an area that's tight and loose. An area with neither is never called flawed.
- An area with no finding has the verdict that wearers disagree just when some size is split, as NOTES.md defines that. No area is said to fit while fewer than half count as right in a size with three wearers or more.
- Each finding is the basic pattern, the large end, the small end, a single size, no trend or too early to place just as NOTES.md says. `spread_by_the_rules` is that wording as a formula, so it's worth reading beside it.
- Whatever that formula says, the basic pattern is never blamed while a judged size is free of the complaint, nor a single size while another has it, or while there are sizes on one side of it and none of them has three wearers.
- Nor is an end blamed while a judged size nearer that end is free of the complaint, or while no size on its side of the middle has it. Nor is it if, among the sizes that have the complaint, its share falls more than once toward that end and never rises.
- Each finding names the movements in which its complaint is made most, in their order, just as NOTES.md says. `movements_by_the_rules` is that wording as a formula.
- Whatever that formula says, a finding names at least one movement, and only those in which some wearer of a judged size made that complaint. If one size or one end is blamed, that wearer's size has the complaint.
- As long as each size has the same numbers of tight, right and loose wearers, the movements that they complained in make no difference to which findings an area has, or where they place the flaw.

These stop at the server's reply. Of the page, it's only proved that an area's summary has the color for "fits", "wearers disagree" or "no verdict" just when that's its verdict, that a verdict's summary says "provisional" while any size has too few wearers, and that the marks for one size have the colors that its counts call for, and are never green where fewer than half count as right (site/src/wording.stet). It's also proved that the marks in one lane of a plot are a given width apart (site/src/body_plot.stet), but that this width clears a mark on the screen was only seen in pictures. Putting a finding's movements into words, naming the split sizes, alone or after an area's findings, and what's listed under "No flaw found" are only tested.

For privacy (src/privacy.stet, access.stet and main.stet):
- Whatever other people's fittings and measurements are, whichever of those are set aside, and whichever fittings are counted anyway, their own included, a firefighter gets the same reply or refusal when they read their name, their trials or a jacket, join a trial, or save or withdraw a fitting. That covers the exports that privacy.stet lists, so add any new one there. It says nothing of how long a reply takes.
- Queries and mutations can look inside a saved fitting only through one function, which shows it just to its wearer and to cutters.
- The functions that find a firefighter's trials and revisions give only trials that they've joined, and no drafts.

The proofs take on trust Stet's store, and that its sign-in tells each export who is calling and keeps firefighters out of those that take `Staff`.

## What's checked as it runs
- Only a cutter sets someone else's name.
- The limits on names, sizes, areas, measurements and their numbers, and that no two trials share a code.
- That a chart has a range for each of its revision's sizes, with the lower end first.

## What's only tested
- That a wearer's replies don't depend on who else has joined, on a draft, on what the cutter changed or on anyone's email address, and that only cutters reach the results. These tests find new routes by themselves. They note that `trials/list` shows a firefighter nothing, which is as it should be.
- That a new revision copies the latest, the order of revisions, and that setting aside, counting again, taking back "Count anyway" and replacing a code do what was asked.
- The list of fittings, a fitting's screen, an area's notes, who is in its plots and where, the comparison of revisions, the hang tags and the CSV.
- That the form asks for measurements first, names the sizes that suit, warns of one that doesn't, and asks again if the chart changes. That a chart's ranges move with their size, and that saved numbers come back with no trailing zeros.
- That a wearer's unsent answers and a cutter's unsaved sizes, areas and chart come back, and that agreeing to delete, withdraw or replace something does nothing if it has changed meanwhile.
- Screens that are out of date, people acting at once, lost replies and crashes.
- Accounts, and the rest of the page: its diagram, charts, wording, tables and forms.

"Each wearer" in all of this means each account. Nothing stops one person who has a trial's code from joining under several email addresses, and making a size's verdict alone. Measurements are whatever a wearer types.

## The code
src/ is the server, site/ is the page, and share/ has what both use. Start at share/verdict.stet and src/state.stet.

The page uses Stet's look, data_table, sortable, dialog, tabs, menus, toasts, tooltips and icons. It leaves out combobox's MultiSelect for a revision's sizes, since their order matters and its chips can't be dragged. The charts, the plots and the jacket are drawn by hand, as there's no part for them.

## Putting it online
Stet's pages are experimental, and `stet doc KNOWN.pages` lists their known bugs.

For a hosting service, run `stet release --verify --target x86_64-linux-gnu` and then `stet deploy docker`, which adds a Dockerfile and out/backup. Ship everything in out/, and give it these settings. `stet doc DEPLOY BACKUPS` has the rest.
- HOST=0.0.0.0 serves other machines, and PORT is 8080 by default. HOSTS lists the names that people call it by, separated by commas, such as notes.example.com or a router's nas.lan or nas.fritz.box. The server refuses any other, apart from an address or a local name such as localhost.
- STET_BEHIND_PROXY=https says that a proxy in front of it handles TLS. With no proxy, as on a local network, set it to `none`. Passwords and cookies then travel unencrypted.
- DATA is the folder that it saves in, which has to be on a disk that lasts. After the first start, set DATA_THERE=1, so that it won't start empty if that disk is missing. Back it up with `out/backup --from FOLDER --to NEW_FOLDER`, and never with cp. A release from before size charts can't read what a later one has saved, so going back to one takes a backup.
- ADMIN_EMAIL and ADMIN_PASSWORD add an admin. Use an address that's yours, since its mail can reset the password. If no admin can sign in, a new address adds another.
- SMTP is the mail relay's HOST:PORT, and SMTP_LOGIN is user:password@HOST if it needs a login. MAIL_FROM is the sender's address, and SITE_URL is where a mail's links lead.
