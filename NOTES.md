# Notes

## Open questions
The brief leaves these open. Each has the answer that the app gives today.

- **How many wearers make a complaint?** At least half of a size's wearers. So two of four is a complaint, and a size that's split evenly between tight and loose has both.
- **What if a wearer says loose in one movement, and right in the others?** They count as loose. Tight in any movement still wins over loose.
- **May a firefighter try two sizes of one revision?** No, since they'd then count twice for each area. They have one fitting of each revision, and can correct its size.
- **Can a complaint run "through all the sizes" while some sizes have too few wearers?** Yes, if at least three sizes have enough, and they lie on both sides of the middle of the range. The verdict is then marked as provisional.
- **When does a complaint "grow toward one end"?** When it begins at some size and holds in each judged size from there to that end, unless it fades: its share falls steadily over the last three, or falls more than once among the sizes that have it and never rises. So a share needn't rise at all: 0%, 100%, 100%, 50% counts as growing. If only the end size has it, the share has to rise steadily over those three, or else it belongs to that single size. Any other set of sizes is reported as having no trend.
- **Where is "the end" while the sizes there have too few wearers?** At the last size that has enough, if that lies on the end's side of the middle, and the verdict is then marked as provisional. So if S fits, M and L are tight and nobody has worn XL or 2XL, the complaint is too early to place. Once XL is tight too, it grows toward the large end.
- **What if a complaint is in every size, and is also worse at one end?** It's put down to the basic pattern, which has to be mended first. The chart still shows the slope.
- **Does a size fit if most of its wearers complain, but they disagree?** Yes, while neither tight nor loose reaches half. With one tight, one loose and one right in each size, the area is green and "fits in every size". The alternative is a finding of its own when fewer than half say right.
- **Who counts as one wearer?** An account. Someone with the code can sign up as ann@, ann+1@ and ann+2@, and make a size's verdict alone. A trial shows the cutter only the names that people chose, with their addresses on the People screen, and the cutter can set fittings aside. The alternative is to have a cutter admit each wearer, or to let only invited people in (share/joining.stet).
- **May a wearer who is made a cutter go on reporting?** Yes, on the trials that they had joined, though they now see the results and what changed, and can count their own set-aside fitting again. The alternative is to freeze their fittings.

## Rules that always hold
Who may see and do what:
- A visitor sees nothing but the forms for signing in.
- A firefighter sees the trials whose code they've entered, without their drafts.
- A firefighter sees only their own fittings. They see no results, counts or names of other wearers.
- Only a pattern cutter changes a trial or a revision, or sees the results. Every cutter sees every trial, and each fitting with its wearer's name. An admin is a cutter who also gives out roles.
- Nobody is put on a trial by someone else.
- Nobody writes, changes or withdraws someone else's fitting, not even an admin.

Fittings:
- A fitting stays attached to the revision that was worn.
- Once a revision has a fitting, its sizes and areas can't change, and it can't be deleted.
- A fitting is only saved, changed or withdrawn while its revision is open, by someone on that trial.
- A fitting names one of its revision's sizes, and rates each of its areas once for standing, reaching and crawling.

Verdicts:
- Each wearer counts once per area.
- Any tight movement makes the area tight for that wearer.
- A size with fewer than three wearers supports no verdict, for or against.
- The basic pattern is never blamed while a size with enough wearers is free of the complaint.
- An end of the range is never blamed unless a size on its side of the middle has the complaint.
- An area is never said to fit while a size with enough wearers has a complaint there.

## Other rules
- Anyone can create an account, and starts as a firefighter.
- A revision lists 2 to 24 sizes and 1 to 24 areas. Names that differ only in case are the same, and two areas can't share a part of the diagram.
- A revision starts as a draft, copied from the one before, and a trial has one draft at a time. Several revisions may be open at once, and a closed one can be opened again, but none goes back to being a draft.
- A cutter's unsaved changes to a revision's sizes and areas stay on their device until they save or cancel. Save waits while a size or an area is entered and not yet added.
- Only a draft can be deleted, or a trial that has nothing but a draft. A first revision only goes with its trial.
- A cutter or an admin can't join a trial as a wearer. Nobody leaves a trial, or is taken off it, unless it's deleted.
- Replacing a trial's code stops the old one working. Those who have joined stay on. A cutter is stopped once if someone else has replaced it since they were asked.
- If the cutter changes the areas before the first fitting, a wearer's unsent form starts over, and offers to bring back their answers. Those go by each area's name, and any new area is still to be rated.
- Wearers aren't told what changed in a revision, since that could sway their ratings.
- A cutter can set a fitting aside, even after its revision closes, with a reason that its wearer sees. It stays out of the results, however its wearer changes or resends it, until a cutter counts it again.
- The fittings of someone who is disabled, or is made a cutter, still count. A new cutter stays on the trials that they had joined.
- Until three sizes have enough wearers, or both sizes of a range of two, a complaint is reported as too early to place. So is one in every judged size, until those lie on both sides of the middle.
- An area is followed from one revision to the next by its name.
- In the CSV, a cell that a spreadsheet would run or change, such as the size 10-12, starts with an apostrophe.
