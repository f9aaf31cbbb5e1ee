# Tight Across Every Size

Firefighters report where a trial jacket binds or hangs loose, and the app tells the pattern cutter whether the flaw is in the basic pattern, in the grading or in one size.

1. A cutter starts a trial, lists its first revision's sizes and areas, adds a size chart if they have one, opens it and prints hang tags.
2. A firefighter joins with the code on the tag, gives their measurements if there's a chart, and rates each area while standing, reaching and crawling.
3. The cutter gets a colored jacket, a chart for each area and a verdict that says in which movement it binds or hangs loose, and can compare revisions to see whether an alteration worked. Wearers whose size doesn't suit them are left out, unless the cutter counts them anyway.

Anyone can create an account, and starts as a firefighter. A trial's code puts them on it at once, with no step to admit them. NOTES.md has the rules.

## Running it
    ADMIN_EMAIL=you@example.com ADMIN_PASSWORD=… stet run --watch    # serves it at http://127.0.0.1:8081
    stet prove
    stet test --scripts

The server starts with no settings, but those two add the first admin, who is a cutter too and can appoint others on the People screen. Admins can demote or disable each other. `stet run` prints the mail that it would send, such as the code to sign up. It needs Node 22.15 or later, and some tests need Chromium.

## What's proved
The proofs are about the server, apart from the few under "The page". That a form sends what was typed, and that a screen shows what the server sent, is only tested. The proofs take on trust Stet's store, and that its sign-in says who is calling and keeps firefighters out of the cutters' calls. An admin counts as a cutter throughout.

**Saved data,** whichever request changes it (src/state.stet):
- Only a cutter changes a trial or a revision, sets a fitting aside, counts it again, counts it anyway or takes that back.
- A fitting that's set aside stays so, even if its wearer corrects it, or withdraws it and sends another.
- "Count anyway" ends when the wearer changes their size or a measurement, or withdraws. No other correction ends it.
- Nobody is put on a trial by someone else, and a cutter doesn't join one. A wearer stays on a trial until it's deleted.
- Only its wearer saves or withdraws a fitting, and only on an open revision of a trial that they've joined.
- No request moves a fitting to another revision.
- A revision starts as a draft, never becomes one again, and keeps its trial and number. A trial has one draft at a time.
- Only a draft is deleted, or a trial that has nothing but a draft.
- While a revision has a fitting, its sizes and areas can't change, and a chart can't be added, changed or removed.
- Every fitting names one of its revision's sizes, rates each of its areas once, and has just the chart's measurements, in the chart's unit. A new release also checks this of the fittings that it starts with.

**Requests** (src/fittings.stet, review.stet and wearing.stet):
- A wearer's complete fitting of an open revision is accepted and saved as sent, unless their earlier one has changed meanwhile.
- Someone who is on a trial isn't refused its current code, even once they're a cutter, and entering it again changes nothing. That other valid requests are accepted is only tested.
- "Count anyway" is refused if the fitting has changed since the cutter's page was sent it.

**Who is counted** in one revision's results (src/results.stet, and share/fit.stet, size_chart.stet, inclusion.stet and tally.stet):
- Each fitting of that revision counts once, in the size that was worn, and so it does in the counts by movement. The only ones left out are those that are set aside, and those whose size doesn't suit their wearer and that aren't counted anyway.
- A size suits a wearer just when each of their measurements lies in its range, ends included.
- Each fitting that the chart leaves out is reported as in the wrong size if another size suits its wearer, and otherwise as having no size. Neither number includes one that's set aside or counted anyway.
- A wearer counts as tight if any movement was, as right if all three were, and otherwise as loose.

**Verdicts** (share/verdict.stet). A size is *judged* once three of its wearers are counted, and *has a complaint* if at least half of them then make it.
- Nothing that's said in a size that isn't judged changes a verdict, or the sizes and movements that it names.
- An area gets one finding if some size has the complaint "tight", one if some size has "loose", and no others.
- An area with no finding gets "Wearers disagree" just when fewer than half count as right in some judged size. So it's never said to fit then.
- Each finding is placed, and its movements are named, by the rules in NOTES.md under "Placing a complaint" and "Naming the movement". What's proved is those rules written as formulas, `spread_by_the_rules` and `movements_by_the_rules`.

In case those formulas have a mistake, these are proved separately:
- The basic pattern is never blamed while a judged size is free of the complaint.
- A single size is never blamed while another has the complaint, or while there are sizes on one side of it and none of them is judged.
- An end of the range is only blamed if a size on its side of the middle has the complaint, and every judged size from the first that has it to that end has it too.
- Nor is an end blamed if the complaint fades toward it: that is, among the sizes that have it, the share of wearers who make it falls more than once and never rises.
- A finding names at least one movement, and only those in which some wearer of a judged size made that complaint. If one size or one end is blamed, that wearer's size has the complaint.
- While each size has the same numbers of tight, right and loose wearers, the movements never change which findings an area has, or where they place the flaw.

**The page** (site/src/wording.stet and body_plot.stet):
- The color that's chosen for an area is the one for "fits", "wearers disagree" or "no verdict" just when that's its verdict.
- The words on an area's card end with "(provisional)" if it has a verdict while some size isn't judged. The list "What the fittings say" leaves that to a banner, which is only tested.
- The colors that are chosen for one size's jacket follow that size's counts, and are never green where fewer than half count as right.
- Marks that are side by side in a plot are kept a set distance apart. That this clears them on the screen was only seen in pictures.

The rest of what a cutter reads is only tested. That includes a finding's words, the sizes and movements in them, its advice, whether it's colored tight or loose, what's listed under "No flaw found", and that a trial's screen puts each verdict under the right revision.

**Privacy** (src/privacy.stet, access.stet and main.stet):
- Nothing that a firefighter is told depends on other people's fittings or measurements, on which of those are set aside, or on whether any fitting is counted anyway, even their own. That covers reading their name, their trials or a jacket, asking whether they're on a trial, joining a trial, and saving or withdrawing a fitting, with any refusal. It doesn't cover how long a reply takes, or a new kind of request until that's added to privacy.stet.
- A request can only read a saved fitting through one check, which lets in just its wearer and the cutters.
- Looking up a firefighter's trials finds only those that they've joined, and looking up a revision for them never finds a draft. That every reply uses those lookups is only tested.

## What's checked as it runs
- Only a cutter sets someone else's name.
- The limits on names, sizes, areas, measurements and their numbers, and that no two trials share a code.
- That a chart has a range for each of its revision's sizes, with the lower end first.

## What's only tested
- That a wearer's replies don't depend on who else has joined, on a draft, on what the cutter changed or on anyone's email address, and that only cutters reach the results. These tests find new routes by themselves. They note that `trials/list` shows a firefighter nothing, which is as it should be.
- That a new revision copies the latest, the order of revisions, and that setting aside, counting again, taking back "Count anyway" and replacing a code do what was asked.
- The list of fittings and its search, a fitting's screen, an area's notes, who is in its plots and where, the comparison of revisions, the hang tags and the CSV.
- That the form asks for measurements first, names the sizes that suit, warns of one that doesn't, and asks again if the chart changes. That a chart's ranges move with their size, and that saved numbers come back with no trailing zeros.
- That no click or key among one area's choices changes the answer for another.
- That a wearer who is made a cutter can still reach their fittings, from their home screen and their trial's hang tag.
- That each chart shows every size and count, and that no name on a hang tag is squeezed. Those are measured in Chromium, at the widths of a desktop, of paper and of a phone. How a printout breaks into sheets was only seen in pictures.
- That a wearer's unsent answers and a cutter's unsaved sizes, areas and chart come back, and that agreeing to delete, withdraw or replace something does nothing if it has changed meanwhile.
- Screens that are out of date, people acting at once, lost replies and crashes.
- Accounts, and the rest of the page: its diagram, charts, wording, tables and forms.

"Each wearer" in all of this means each account. Nothing stops one person who has a trial's code from joining under several email addresses, and making a size's verdict alone. Measurements are whatever a wearer types.

## The code
src/ is the server, site/ is the page, and share/ has what both use. Start at share/verdict.stet and src/state.stet.

The page uses Stet's look, data_table, sortable, dialog, tabs, menus, toasts, tooltips and icons. It leaves out combobox's MultiSelect for a revision's sizes, since their order matters and its chips can't be dragged. The list of fittings narrows its rows before data_table's search does, since that takes any part of a number. The charts, the plots and the jacket are drawn by hand, as there's no part for them.

## Putting it online
Stet's pages are experimental, and `stet doc KNOWN.pages` lists their known bugs.

For a hosting service, run `stet release --verify --target x86_64-linux-gnu` and then `stet deploy docker`, which adds a Dockerfile and out/backup. Ship everything in out/, and give it these settings. `stet doc DEPLOY BACKUPS` has the rest.
- HOST=0.0.0.0 serves other machines, and PORT is 8080 by default. HOSTS lists the names that people call it by, separated by commas, such as notes.example.com or a router's nas.lan or nas.fritz.box. The server refuses any other, apart from an address or a local name such as localhost.
- STET_BEHIND_PROXY=https says that a proxy in front of it handles TLS. With no proxy, as on a local network, set it to `none`. Passwords and cookies then travel unencrypted.
- DATA is the folder that it saves in, which has to be on a disk that lasts. After the first start, set DATA_THERE=1, so that it won't start empty if that disk is missing. Back it up with `out/backup --from FOLDER --to NEW_FOLDER`, and never with cp. A release from before size charts can't read what a later one has saved, so going back to one takes a backup.
- ADMIN_EMAIL and ADMIN_PASSWORD add an admin. Use an address that's yours, since its mail can reset the password. If no admin can sign in, a new address adds another.
- SMTP is the mail relay's HOST:PORT, and SMTP_LOGIN is user:password@HOST if it needs a login. MAIL_FROM is the sender's address, and SITE_URL is where a mail's links lead.
