# Notes

## Rules that always hold
Who may see and do what:
- A visitor sees nothing but the forms for signing in.
- A firefighter sees the trials whose code they've entered, without their drafts.
- A firefighter sees only their own fittings. They see no results, counts or names of other wearers.
- Only a pattern cutter changes a trial or a revision, or sees the results. Every cutter sees every trial, and each fitting with its wearer's name. An admin is a cutter who also gives out roles.
- Nobody is put on a trial by someone else.
- Nobody writes, changes or withdraws someone else's fitting, not even an admin.

Fittings:
- A fitting stays attached to the revision that was worn.
- Once a revision has a fitting, its sizes and areas can't change, and it can't be deleted.
- A fitting is only saved, changed or withdrawn while its revision is open, by someone on that trial.
- A fitting names one of its revision's sizes, and rates each of its areas once for standing, reaching and crawling.

Verdicts:
- Each wearer counts once per area.
- Any tight movement makes the area tight for that wearer.
- A size with fewer than three wearers supports no verdict, for or against. Nothing that's said in it changes one.
- The basic pattern is never blamed while a size with enough wearers is free of the complaint.
- An end of the range is never blamed unless a size on its side of the middle has the complaint.
- One size is never blamed while there are sizes on one side of it and none of them has three wearers.
- An area is never said to fit while a size with enough wearers has a complaint there, or while fewer than half count as right in such a size.

## Other rules
Trials and fittings:
- Anyone can create an account, and starts as a firefighter.
- A wearer is an account, and joins with a trial's code, with no step to admit them. A trial shows the cutter the names that people chose, and their addresses are on the People screen.
- A firefighter has one fitting of each revision, and can correct its size. They can't try a second size, since they'd then count twice for each area.
- A revision lists 2 to 24 sizes and 1 to 24 areas. Names that differ only in case are the same, and two areas can't share a part of the diagram.
- A revision starts as a draft, copied from the one before, and a trial has one draft at a time. Several revisions may be open at once, and a closed one can be opened again, but none goes back to being a draft.
- A cutter's unsaved changes to a revision's sizes and areas stay on their device until they save or cancel. Save waits while a size or an area is entered and not yet added.
- Only a draft can be deleted, or a trial that has nothing but a draft. A first revision only goes with its trial.
- A cutter or an admin can't join a trial as a wearer. Nobody leaves a trial, or is taken off it, unless it's deleted.
- Replacing a trial's code stops the old one working. Those who have joined stay on. A cutter is stopped once if someone else has replaced it since they were asked.
- If the cutter changes the areas before the first fitting, a wearer's unsent form starts over, and offers to bring back their answers. Those go by each area's name, and any new area is still to be rated.
- Wearers aren't told what changed in a revision, since that could sway their ratings.
- A cutter can set a fitting aside, even after its revision closes, with a reason that its wearer sees. It stays out of the results, however its wearer changes or resends it, until a cutter counts it again.
- The fittings of someone who is disabled, or is made a cutter, still count. A new cutter stays on the trials that they had joined and may go on reporting there, though they now see the results and what changed, and can count their own set-aside fitting again.
- An area is followed from one revision to the next by its name.
- In the CSV, a cell that a spreadsheet would run or change, such as the size 10-12, starts with an apostrophe.

Placing a complaint:
- A wearer who says loose in one movement, and tight in none, counts as loose.
- A size is judged once it has three wearers, and has a complaint if at least half of them make it. So two of four is a complaint, and a size with two tight and two loose has both.
- A verdict is marked as provisional while any size has too few wearers.
- Until three sizes are judged, or both sizes of a range of two, a complaint is too early to place.
- A complaint in every judged size is put down to the basic pattern, even if it's worse at one end. It's too early to place until those sizes lie on both sides of the middle of the range.
- A complaint grows toward an end when it begins at some size and holds in each judged size from there to that end, unless it fades: its share falls steadily over the last three, or falls more than once among the sizes that have it and never rises. So a share needn't rise at all: 0%, 100%, 100%, 50% counts as growing. If only the end size has it, the share has to rise steadily over those three.
- While the sizes at an end have too few wearers, the end is the last judged size, if that lies on the end's side of the middle. So if S fits, M and L are tight and nobody has worn XL or 2XL, the complaint is too early to place. Once XL is tight too, it grows toward the large end.
- Any other complaint in just one size belongs to that single size if, on each side of it where the range goes on, some size is judged. That needn't be the next size. Otherwise it's too early to place.
- Any other complaint in several sizes has no trend.

When wearers disagree:
- A size is split when it has three wearers or more, neither complaint reaches half, and fewer than half count as right.
- An area with a split size is never shown green or listed under "No flaw found". With no finding, its verdict is "Wearers disagree in M", naming each split size, smallest first. That has a color and a mark of its own, on the jacket and in the legend.
- A split size is free of each complaint, so an area that has findings keeps them and their color. The same words follow theirs, wherever its verdict is shown.
- The list of what the fittings say gives those words after all the findings, with the advice "Check that they wore the right size before you change the pattern."
- On the jacket for one size, an area that's split in that size has that color and mark.
