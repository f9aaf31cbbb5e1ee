# Tight Across Every Size

This is a web app for a clothing maker who is trying out a jacket on firefighters. Each firefighter wears one size, and rates each area of it as tight, right or loose while standing, reaching and crawling. The pattern cutter gets a colored jacket, a chart for each area, and a verdict that says whether a flaw is in the basic pattern, grows toward one end of the range or belongs to one size. After an alteration, the cutter opens a new revision and compares the two. A revision can also have a size chart, which leaves out the wearers whose size doesn't suit them.

SPEC.md is the owner's brief, and NOTES.md has the rules.

## From starting the server to a verdict
You need Stet, and Node 22.15 or later. Start the server from this folder, and leave it running:

    ADMIN_EMAIL=cutter@example.com ADMIN_PASSWORD=try-a-jacket stet run

Those two settings add the first admin, who is a pattern cutter too. The server saves its data in data/, and prints its mail in the terminal instead of sending it.

1. Open http://127.0.0.1:8080, and sign in with that address and password.
2. Press "New trial", enter "Turnout coat" as the jacket, and press "Start the trial". Its first revision has the sizes S to 2XL and eight areas, which will do here.
3. Press "Open it for fittings", and then "Copy link". In a real trial you'd press "Hang tags", and tie that link and the trial's code to each jacket.
4. Wearers make their own accounts, and anyone who does starts as a firefighter. Open the link in a private window, and press "Create an account". Enter ann@example.com, the name Ann and the password try-a-jacket, and press "Join". Find "Your code to join" in the terminal, among the requests that it logs, enter the code from the next line, and press "Join" again.
5. Press "Join the trial", which needs nobody's approval, and then "Start a fitting". Choose M and press "Next".
6. There's a step for each movement. On each, press "Everything else feels right" and then "Next", but on the one for reaching, first choose Tight for Shoulders. Press "Send my fitting", and then "Sign out".
7. A size needs three wearers, so repeat steps 4 to 6 for bo@example.com and cy@example.com.
8. In the cutter's window, press "See results". Under "What the fittings say" you'll read:

       Shoulders: Tight in M so far, most often when reaching

It says "so far" because one size can't show where a flaw lies. If three wearers of S and three of XL say the same, it becomes "Tight across every size judged", and the advice is to add ease to the basic pattern. If they find the shoulders right, it becomes "Tight in M only".

A cutter can also invite wearers by mail, on the People screen. That's where an admin appoints more cutters and admins too.

## What's proved
These hold for every input. The proofs trust Stet's store, and trust its sign-in to say who is calling and to keep firefighters out of the cutters' calls. A size is *judged* once three of its wearers are counted, and it *has a complaint* if at least half of them then make it.

- **Only the right people change things** (src/state.stet). Only a cutter changes a trial or a revision, sets a fitting aside or counts one anyway. Only its wearer saves or withdraws a fitting, and only on an open revision of a trial that they joined themselves. A cutter can't join a trial.
- **A fitting stays as it was worn** (src/state.stet and fittings.stet). It has one of its revision's sizes, each of its areas and just its chart's measurements, and the revision can't then change those. A complete fitting of an open revision is saved as it was sent, unless its wearer's earlier one has changed meanwhile. No request moves it to another revision.
- **The right fittings are counted** (src/results.stet and state.stet). In a revision's results, each counts once, in the size that was worn, and as tight if any movement was. The only ones left out are those that are set aside, and those whose size doesn't suit their wearer and that aren't counted anyway. One that's set aside stays so until a cutter counts it again, and one is no longer counted anyway once its size or a measurement changes.
- **A verdict follows the rules** (share/verdict.stet). An area has a finding for each complaint that some size has, and no others. Each is placed, and its movements are named, by formulas that were written from NOTES.md. Nothing that's said in a size that isn't judged changes a verdict.
- **A verdict doesn't mislead in these ways,** even if those formulas have a mistake. The basic pattern isn't blamed while a judged size is free of the complaint, nor one size while another has it, nor an end of the range unless a size on that side has it. An area isn't said to fit while fewer than half of a judged size count as right. A movement is only named if someone made the complaint in it.
- **Fittings are private** (src/privacy.stet). No reply to a firefighter about their trials or fittings depends on anyone else's fitting, or on whether any fitting is counted anyway. That doesn't cover how long a reply takes, or a new kind of request until it's added to that file.

The code has smaller claims too, such as those on a revision's drafts and on which color a verdict gets.

## What's only tested
- The screens are only tested. That includes that a form sends what was entered and keeps it while it's unsent, and that the words, charts, plots, search, hang tags and CSV show what the server sent. Charts and tags are measured in Chromium, but how a printout breaks into sheets was only seen in pictures.
- So is the rest of privacy: that only cutters reach the results, and that a wearer learns nothing of who else has joined, of drafts, of what the cutter changed or of anyone's address.
- So are accounts, the list of fittings, an area's notes, who is in its plots and the comparison of revisions, and that a cutter's requests and a wearer's other ones are carried out.
- So is what happens with screens that are out of date, people who act at once, lost replies and crashes.

The limits on names and numbers, that a chart has a range for every size, that no two trials share a code, and that only a cutter sets someone else's name are checked on every call.

A wearer is an account, so nothing stops one person with a trial's code from joining three times and making a size's verdict alone. Measurements are whatever a wearer types.

## Working on it
The server is in src/, the page is in site/, and share/ has what both use. Start with share/verdict.stet, which judges an area, and src/state.stet, which says what's saved and how it may change. A .tests file is beside the code that it tests, or is named for a rule that spans several files. The tests share src/helpers.tests and site/src/tab_helpers.tests.

These two commands check a change, and some of the tests need Chromium:

    stet prove
    stet test --scripts

The tests note that `trials/list` shows a firefighter nothing, which is as it should be.

The page uses Stet's look, data_table, sortable, dialog, tabs, menus, toasts, tooltips and icons. It leaves out combobox's MultiSelect for a revision's sizes, since their order matters and its chips can't be dragged. The list of fittings narrows its rows before data_table's search does, since that takes any part of a number. The charts, the plots and the jacket are drawn by hand, as there's no part for them.

## Putting it online
Stet's pages are experimental, and `stet doc KNOWN.pages` lists their known bugs.

For a hosting service, run `stet release --verify --target x86_64-linux-gnu` and then `stet deploy docker`, which adds a Dockerfile and out/backup. Ship everything in out/, and give it these settings. `stet doc DEPLOY BACKUPS` has the rest.
- HOST=0.0.0.0 serves other machines, and PORT is 8080 by default. HOSTS lists the names that people call it by, separated by commas, such as notes.example.com or a router's nas.lan or nas.fritz.box. The server refuses any other, apart from an address or a local name such as localhost.
- STET_BEHIND_PROXY=https says that a proxy in front of it handles TLS. With no proxy, as on a local network, set it to `none`. Passwords and cookies then travel unencrypted.
- DATA is the folder that it saves in, which has to be on a disk that lasts. After the first start, set DATA_THERE=1, so that it won't start empty if that disk is missing. Back it up with `out/backup --from FOLDER --to NEW_FOLDER`, and never with cp. A release from before size charts can't read what a later one has saved, so going back to one takes a backup.
- ADMIN_EMAIL and ADMIN_PASSWORD add an admin. Use an address that's yours, since its mail can reset the password. If no admin can sign in, a new address adds another.
- SMTP is the mail relay's HOST:PORT, and SMTP_LOGIN is user:password@HOST if it needs a login. MAIL_FROM is the sender's address, and SITE_URL is where a mail's links lead.
