# Notes

## Rules that always hold
Who may see and do what:
- A visitor sees nothing but the forms for signing in.
- A firefighter sees the trials whose code they've entered, without their drafts.
- A firefighter sees only their own fittings. They see no results, counts or names of other wearers.
- A firefighter learns nothing of anyone else's measurements, and isn't shown whether a cutter chose to count their own fitting anyway.
- Only a pattern cutter changes a trial or a revision, or sees the results. Every cutter sees every trial, and each fitting with its wearer's name. An admin is a cutter who also gives out roles.
- Nobody is put on a trial by someone else, and a cutter or an admin can't join one.
- Nobody writes, changes or withdraws someone else's fitting, not even an admin.

Fittings:
- A fitting stays attached to the revision that was worn.
- Once a revision has a fitting, its sizes and areas can't change, its size chart can't be added, changed or removed, and it can't be deleted.
- A fitting is only saved, changed or withdrawn while its revision is open, by someone on that trial.
- A fitting names one of its revision's sizes, and rates each of its areas once for standing, reaching and crawling.
- A fitting has each measurement on its revision's chart, in the chart's unit, and no others.
- Nothing that a wearer does among one area's choices changes their answer for another. The arrow keys stay among its three, and Tab goes on to the next area without choosing anything.

Verdicts:
- Each wearer counts once per area.
- Nothing said by a wearer whose size doesn't suit them changes a verdict, unless a cutter chose to count them in that size with those measurements.
- Any tight movement makes the area tight for that wearer.
- A size with fewer than three wearers supports no verdict, for or against. Nothing that's said in it changes one.
- The basic pattern is never blamed while a size with enough wearers is free of the complaint.
- An end of the range is never blamed unless a size on its side of the middle has the complaint.
- One size is never blamed while there are sizes on one side of it and none of them has three wearers.
- An area is never said to fit while a size with enough wearers has a complaint there, or while fewer than half count as right in such a size.
- A movement is only named if some wearer made that complaint in it.
- Naming a movement never changes which findings an area has, or where they place the flaw.
- On paper or a desktop screen, a chart never leaves out a size.

## Other rules
Trials and fittings:
- Anyone can create an account, and starts as a firefighter.
- A wearer is an account, and joins with a trial's code, with no step to admit them. A trial shows the cutter the names that people chose, and their addresses are on the People screen.
- A firefighter has one fitting of each revision, and can correct its size. They can't try a second size, since they'd then count twice for each area.
- A revision lists 2 to 24 sizes and 1 to 24 areas. Names that differ only in case are the same, and two areas can't share a part of the diagram.
- A revision starts as a draft, copied from the one before, and a trial has one draft at a time. Several revisions may be open at once, and a closed one can be opened again, but none goes back to being a draft.
- A cutter's unsaved changes to a revision's sizes, areas and chart stay on their device until they save or cancel, or until the revision's first fitting arrives, which ends them. Save waits while a size, an area or a measurement is entered and not yet added.
- Only a draft can be deleted, or a trial that has nothing but a draft. A first revision only goes with its trial.
- Nobody leaves a trial, or is taken off it, unless it's deleted.
- On a hang tag, a size's name that doesn't fit beside the trial's goes below it, in smaller letters if it needs them. No word is split unless it's wider than the tag.
- Replacing a trial's code stops the old one working. Those who have joined stay on. A cutter is stopped once if someone else has replaced it since they were asked.
- If the cutter changes the areas before the first fitting, a wearer's unsent form starts over, and offers to bring back their answers. Those go by each area's name, and any new area is still to be rated.
- Wearers aren't told what changed in a revision, since that could sway their ratings.
- A cutter can set a fitting aside, even after its revision closes, with a reason that its wearer sees. It stays out of the results, however its wearer changes or resends it, until a cutter counts it again.
- The fittings of someone who is disabled, or is made a cutter, still count. A new cutter stays on the trials that they had joined and may go on reporting there, though they now see the results and what changed, and decide whether their own fitting counts.
- A cutter who is on a trial has "My fittings" beside "Trials", where they correct, withdraw or start a fitting as any wearer does. It has no form for a code. That trial's hang tag takes them straight there, and any other's refuses them. A cutter who is on no trial has no "My fittings".
- An area is followed from one revision to the next by its name.
- A search of the list of fittings finds the rows that show each of its words, in any column that isn't hidden, whatever their case. A number or a word of a size's name has to be whole, so 2 doesn't find 12 or 2027, nor L find XL. Any other word may be part of a longer one, as a half-typed name is.
- A search of the people finds the words "Invited" and "Disabled" too.
- In the CSV, a cell that a spreadsheet would run or change, such as the size 10-12, starts with an apostrophe.

Charts:
- In a window 1280 pixels wide or more, and on upright Letter or A4 paper, a chart has all its sizes in one row, with their names and counts readable. Names that wouldn't fit side by side on paper are turned to run down the page, on screen too.
- Where the row doesn't fit, as on a phone, it goes on in a second one, and doesn't scroll.

The size chart:
- A revision may have a chart, which a new revision copies. It has one unit, centimeters or inches, and 1 to 4 measurements, whose names follow the rules for areas' names. Changing the unit doesn't convert the numbers.
- Every size has a range for every measurement, with both ends included and the lower first. Ranges may overlap or leave gaps, and move with their size. A hang tag gives its size's ranges.
- Each number, on a chart or from a wearer, is above 0 and at most 300, with two decimals at most. A third decimal is refused, and not rounded. A saved number is shown with no trailing zeros, as 88 or 86.5, in the chart's editor and the wearer's form too.
- A size suits a wearer if all their measurements lie in its ranges.
- The form requires every measurement before it asks for the size. It names the sizes that suit the wearer, or says that none does. It warns if their choice doesn't suit them, but lets them send it.
- Measurements are part of one fitting, and are kept unsent, corrected and withdrawn with it. They aren't carried over to another revision.
- If the chart's unit or its list of measurements changes before a wearer sends, they're asked for all their measurements again, and keep their size and ratings. If only its ranges change, they keep their measurements too.

Who is counted:
- A fitting is off the chart if the size worn doesn't suit its wearer. It's left out of the results as a set-aside one is, notes included. Wherever these rules speak of a size's wearers, they mean those who are counted.
- A cutter can choose "Count anyway" for a fitting that's off the chart, and take that back, even after the revision closes.
- That choice ends for good when the wearer changes their size or a measurement, or withdraws. Changing ratings or notes doesn't end it, and nor does setting the fitting aside.
- A set-aside fitting stays out, whatever the chart or that choice says.
- Beside the number counted, the results say how many are left out for wearing the wrong size, when another suits them, and how many because no size suits them. Neither includes fittings that are set aside or counted anyway, and a zero isn't shown.
- With a chart, the list of fittings and the CSV give each wearer's measurements, and whether the fitting is counted, or why not. The CSV's new columns come last. A fitting's screen also tells the cutter which measurements are above or below the range, and which sizes suit.
- For each measurement, an area's screen plots the wearers along it, in a row for the size that they wore, with its range drawn. Each is marked tight, right or loose by a letter as well as a color, and marks that would touch are stacked. Those left out by the chart are hollow, those counted anyway look like the rest, and those set aside aren't drawn.

Placing a complaint:
- A wearer who says loose in one movement, and tight in none, counts as loose.
- A size is judged once it has three wearers, and has a complaint if at least half of them make it. So two of four is a complaint, and a size with two tight and two loose has both.
- A verdict is marked as provisional while any size has too few wearers.
- Until three sizes are judged, or both sizes of a range of two, a complaint is too early to place.
- A complaint in every judged size is put down to the basic pattern, even if it's worse at one end. It's too early to place until those sizes lie on both sides of the middle of the range.
- A complaint grows toward an end when it begins at some size and holds in each judged size from there to that end, unless it fades: its share falls steadily over the last three, or falls more than once among the sizes that have it and never rises. So a share needn't rise at all: 0%, 100%, 100%, 50% counts as growing. If only the end size has it, the share has to rise steadily over those three.
- While the sizes at an end have too few wearers, the end is the last judged size, if that lies on the end's side of the middle. So if S fits, M and L are tight and nobody has worn XL or 2XL, the complaint is too early to place. Once XL is tight too, it grows toward the large end.
- Any other complaint in just one size belongs to that single size if, on each side of it where the range goes on, some size is judged. That needn't be the next size. Otherwise it's too early to place.
- Any other complaint in several sizes has no trend.

Naming the movement:
- Each finding ends with the movement in which its complaint is made most, as in "Tight in M only, most often when reaching". That's part of the verdict wherever it's shown, and comes before "Wearers disagree in M" and "(provisional)". An area with two findings has a movement for each.
- For a single size, it's looked for in that size. For an end of the range, it's looked for from the first size that has the complaint to that end. For any other finding, it's looked for across the range. Only judged sizes are looked in, so a size with fewer than three wearers has no say in which movement is named.
- Each wearer there who counts as making the complaint adds one to every movement in which they made it. So the loose answers of a wearer who counts as tight play no part.
- Two movements that tie for most are both named, in the order standing, reaching, crawling. If all three tie, the words are "in all three movements alike".

When wearers disagree:
- A size is split when it has three wearers or more, neither complaint reaches half, and fewer than half count as right.
- An area with a split size is never shown green or listed under "No flaw found". With no finding, its verdict is "Wearers disagree in M", naming each split size, smallest first. That has a color and a mark of its own, on the jacket and in the legend.
- A split size is free of each complaint, so an area that has findings keeps them and their color. The same words follow theirs, wherever its verdict is shown.
- The list of what the fittings say gives those words after all the findings, with the advice "Check that they wore the right size before you change the pattern." With a chart, the advice is "See whether that size's range is too wide before you change the pattern."
- On the jacket for one size, an area that's split in that size has that color and mark.
