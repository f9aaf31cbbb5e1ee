# Reviews

## 2027-01-09, at 1ec6fa6
I found two bugs, both on the page, and no wrong verdict, leak or loss of saved data.

I tried these in scenes, some of them in Chromium:
- Verdicts with ties, thin sizes, two sizes and both complaints, and the ticket's cases 5 and 7.
- Odd names for sizes, areas and measurements, through the form, the list and the CSV. Decimal commas, and a browser in German.
- Forty random runs of the chart's editor against a model, with reloads. Two cutters editing at once, double clicks, and random steps from three screens.
- A stranger and another wearer at each of the cutter's addresses, and two wearers on one device.
- A correction that's left unsent and then withdrawn, areas that change twice under a form, and a lost reply followed by a crash.
- The largest sheet with the longest notes and 241 wearers, through a restart, and a comparison of 48 areas.

### Bugs
**1. A wearer who is made a cutter has no way to their fittings.**
- Input: Ann joins a trial and sends a fitting of revision 1. An admin chooses "Make pattern cutter" for her, and opens revision 2. She signs in.
- Right answer: she can correct or withdraw her fitting, and start one of revision 2. NOTES.md says that a new cutter "stays on the trials that they had joined and may go on reporting there", and the owner confirmed that in an earlier ticket.
- What it did: "My fittings" is gone, and nothing links to her fitting or its form from the home screen, the trial, the results, the list of fittings or her own fitting's screen there. The hang tag's link refuses her with "You're signed in as a pattern cutter, and only firefighters join trials." The form only opens if she types /fittings/ID/edit by hand. Her old fitting goes on counting.

**2. Searching the list of fittings finds the wrong rows.**
- Input: the sizes are 2, 4, 6 and so on up to 28. Ann wears 12 and Bo wears 26, and both say that the shoulders are tight. The cutter searches for `12`, and then for `tight`.
- Right answer: Ann alone, and then both, since that's what their rows show.
- What it did: `12` gave Ann and Bo, though Bo's row has no 12 in it. `tight` gave no rows. On a revision with a chart, `108` gave no rows either, though five showed a Chest of 108.

### For the owner to decide
I saw each of these. They follow NOTES.md or look deliberate, but could hurt someone.
1. **The first fitting erases a cutter's unsaved sizes and chart.** A cutter adds XL and its ranges to an open revision, and a wearer sends its first fitting before they save. The edits go, and don't come back if that fitting is withdrawn. A notice quotes only "112 120 96 108", until a reload. NOTES.md says that such changes stay "until they save or cancel".
2. **A finding can name a movement in which nobody in its sizes complained.** S and L each have TRR, TRR and RRR. M has three RRT among seven wearers, XL has two among five, and the rest are RRR. It's "Tight in S and L, with no trend, most often when crawling", though S and L only bind when standing. That's the ticket's rule.
3. **Thin sizes have no say in the movement,** which is NOTES.md's open question. S and M each have RTR, RTR and RRT, L has RTR, RRT and RRT, and XL has RRT twice. It's "most often when reaching", though the area's charts add up to six for crawling and five for reaching.
4. **A complaint that falls is said to grow.** With S, M and L at 0%, 100% and 50% tight, it's "Grows tight toward the large end", with the advice to add more at each step up. The owner has accepted the like for four sizes.
5. **"What the fittings say" doesn't mark its lines as provisional.** Only the banner above it does. With only M worn, the cuffs are listed under "No flaw found". With only L, XL and 2XL worn, out of XS to 4XL, it says "Add ease to the basic pattern, and grade it again."
6. **Two cutters can overwrite each other's ranges.** One changes M's Chest, while the other saves a new size XL with its ranges. The first then sees XL's Chest as blank, and Save says "This is required." Only after they've filled it in are they told of the other's change. "Keep mine" then replaces the saved range, which they were never shown, and "Use theirs" drops their change to M.
7. **Withdrawing leaves an unsent correction on the device.** The dialog says "Your answers will be deleted", but the next form quotes the unsent measurement or note. Another account on that device isn't shown a wearer's unsent answers.
8. **One person can make a size's verdict alone,** as README.md says. Three accounts with the trial's code were enough for "Tight in M so far".

## 2027-01-09, a second review, at 33dc7e2
I found three more bugs, all on the page. The first saves answers that a wearer never gave. The code hasn't changed since the review above, so its two bugs stand.

That review worked in scenes, so I ran the built server, and drove Chromium against it with key presses, clicks and printing to PDF. I found no wrong verdict, leak or loss of saved data in these:
- An upgrade from the release before size charts, with old pages open and unsent answers in them. That release refuses the upgraded data, as README.md says.
- Four kills while ten wearers were saving, with over 2,000 saves before each. A second server on the same data, DATA_THERE with none, and a changed ADMIN_EMAIL.
- Plain HTTP under a local name, sending while offline, and a revision that closes, an account that's disabled and a fitting that's withdrawn under an open form.
- Signing up from a hang tag's link, inviting an address that has an account, demoting a cutter who is reading a fitting, and Back after signing out.
- Numbers typed a key at a time and through a reload, an unsaved sheet that another cutter changes meanwhile, the list's filters, the CSV's download and a home screen with 200 trials.

`stet release` passes. This machine lacks the tools for `--verify` and `stet deploy docker`, so I didn't try those, or a backup.

### Bugs
**1. The arrow keys change the answers for other areas.**
- Input: on a revision with the usual areas, a wearer on the Stand step presses "Everything else feels right", and clicks Loose for Shoulders. They press the down arrow four times, as if to scroll, and finish and send the form.
- Right answer: no other area changes. Each area's three choices are one group, and the arrow keys stay within it. README.md has the wearer rate each area, and any tight movement makes an area tight for them.
- What it did: it saved Chest as loose and Upper back as tight, in place of right, and both count. The keys run on from one area's choices into the next's, choosing as they go, and only the changed marks show it. One press is enough: the left arrow on the first area's Tight made the last area loose. Going back doesn't undo it, since right and then left on Shoulders' Loose left the next area tight.

**2. A printed chart leaves out the largest sizes.**
- Input: the twelve sizes are 34, 36 and so on up to 56, each with three wearers. Those in 52, 54 and 56 say that the shoulders are tight when reaching. The cutter prints the results on Letter paper.
- Right answer: a bar for each size, with the last three red. SPEC.md says that the app "charts every area across the sizes", and NOTES.md allows 24.
- What it did: each chart stopped at 52, above a printed scroll bar. So Shoulders has one red bar, under which it says "Grows tight toward the large end, in 52, 54, and 56".

**3. A long size name garbles its hang tag.**
- Input: the trial is "Structural turnout coat", and its sizes include "Medium Short" and "MEDIUM LONG", which are within the limit of 12 characters. The cutter prints the hang tags.
- Right answer: the jacket's name and "Revision 1" can be read, since the form tells a wearer to check the revision on the tag.
- What it did: the first tag reads "Str / uct / ura / l / tur / no / ut / coa / t" and "Revi / sion / 1", with a line for each piece. The second has one letter to a line.

### For the owner to decide
1. **On a desktop screen, a chart shows only its first seven or eight sizes,** however wide the window is. With bug 2's input, every bar in view was green, on the results and in all four charts on the area's screen. Each chart has to be scrolled sideways by itself.
2. **A size that's added in the wrong place spoils the verdicts for good.** Adding XS to the usual sizes puts it after 2XL, and Save and "Open it for fittings" don't question that. With XS and S tight, it's then "Tight in S and XS, with no trend", where the right order would blame the small end. The editor does say "Smallest first", but the order can't be mended once there's a fitting, short of starting a new revision and asking everyone again.
3. **Someone who has been invited can't create an account from a hang tag.** They're mailed a code, and only after entering it are told to use their invitation. If that has expired, they have to ask to be invited again. NOTES.md says that "anyone can create an account".
