# Notes

## Rules that always hold
Who may see and do what:
- A visitor sees nothing but the forms for signing in.
- A firefighter sees the trials whose code they've entered, without their drafts, and only their own fittings. They learn nothing of the results, of other wearers or their measurements, or of whether their own fitting is counted anyway.
- Only a pattern cutter changes a trial or a revision, or sees the results. Every cutter sees every trial, and each fitting with its wearer's name. An admin is a cutter who also gives out roles.
- Nobody is put on a trial by someone else, and a cutter can't join one.
- Nobody writes, changes or withdraws someone else's fitting, not even an admin.

Fittings:
- A fitting stays attached to the revision that was worn.
- Once a revision has a fitting, its sizes and areas can't change, its size chart can't be added, changed or removed, and it can't be deleted.
- A fitting is only saved, changed or withdrawn while its revision is open, by someone on that trial.
- A fitting names one of its revision's sizes, and rates each of its areas once for standing, reaching and crawling. It has each measurement on the revision's chart, in the chart's unit, and no others.
- Nothing that a wearer does among one area's choices changes their answer for another. The arrow keys stay among its three, and Tab goes on to the next area without choosing anything.

Verdicts:
- Each wearer counts once per area, and any tight movement makes it tight for them.
- Nothing said by a wearer whose size doesn't suit them changes a verdict, unless a cutter chose to count them in that size with those measurements.
- A size is *judged* once three of its wearers are counted. Until then, nothing that's said in it changes a verdict, for or against, or the movement that a verdict names.
- The basic pattern is never blamed while a judged size is free of the complaint.
- An end of the range is never blamed unless a size on its side of the middle has the complaint.
- One size is never blamed while there are sizes on one side of it and none of them is judged.
- An area is never said to fit while a judged size has a complaint there, or fewer than half of its wearers count as right.
- A movement is only named if some wearer made that complaint in it. Movements have no say in which findings an area has, or where they place the flaw.
- On paper or a desktop screen, a chart never leaves out a size.

## Other rules
Trials and revisions:
- A trial shows the cutter the names that its wearers chose, and their addresses are on the People screen.
- Nobody leaves a trial, or is taken off it, unless it's deleted.
- Replacing a trial's code stops the old one working. A cutter is stopped once if someone else has replaced it since they were asked.
- A revision lists 2 to 24 sizes and 1 to 24 areas. Names that differ only in case are the same, and two areas can't share a part of the diagram. An area is followed from one revision to the next by its name.
- A revision starts as a draft, with the sizes, areas and chart of the one before, and a trial has one draft at a time. Several revisions may be open at once, and a closed one can be opened again, but none goes back to being a draft.
- Only a draft can be deleted, or a trial that has nothing but a draft. A first revision only goes with its trial.
- A cutter's unsaved changes to a revision's sizes, areas and chart stay on their device until they save or cancel, or until the revision's first fitting arrives. Save waits while a size, an area or a measurement is entered and not yet added.
- On a hang tag, a size's name that doesn't fit beside the trial's goes below it, in smaller letters if it needs them. No word is split unless it's wider than the tag.

Wearers:
- A wearer has one fitting of each revision, and can correct its size. They can't try a second size, since they'd then count twice for each area.
- Wearers aren't told what changed in a revision, since that could sway their ratings.
- If the cutter changes the areas before the first fitting, a wearer's unsent form starts over, and offers to bring back their answers. Those go by each area's name, and any new area is still to be rated.
- A wearer who is made a cutter stays on their trials, and their fittings still count. They have every right of a cutter, even over whether their own fitting counts. Beside "Trials" they have "My fittings", with no form for a code, where they report as any wearer does. Their own trials' hang tags lead straight there, and any other's refuses them. A cutter who is on no trial has no "My fittings".

The size chart:
- A chart has one unit, centimeters or inches, and 1 to 4 measurements, whose names follow the rules for areas' names. Changing the unit doesn't convert the numbers.
- Every size has a range for every measurement, with both ends included and the lower first. Ranges may overlap or leave gaps, and move with their size. A hang tag gives its size's ranges.
- Each number, on a chart or from a wearer, is above 0 and at most 300. A third decimal is refused, and not rounded. A saved number is shown everywhere with no trailing zeros, as 88 or 86.5.
- The form requires every measurement before it asks for the size. It names the sizes that suit the wearer, or says that none does. It warns if their choice doesn't suit them, but lets them send it.
- Measurements are part of one fitting, and are kept unsent, corrected and withdrawn with it. They aren't carried over to another revision.
- If the chart's unit or its list of measurements changes before a wearer sends, they're asked for all their measurements again, and keep their size and ratings. If only its ranges change, they keep their measurements too.

Who is counted:
- A fitting that's left out has no part in the results, notes included. Wherever these rules speak of a size's wearers, they mean those who are counted. Disabling an account doesn't leave its fittings out.
- A cutter can set a fitting aside, even after its revision closes, with a reason that its wearer sees. Until a cutter counts it again, it's left out and isn't plotted, whatever the chart or "Count anyway" says, and however its wearer changes or resends it.
- A size suits a wearer if all their measurements lie in its ranges. A fitting in a size that doesn't is *off the chart*, and is left out.
- A cutter can choose "Count anyway" for a fitting that's off the chart, and take that back, even while it's set aside or after the revision closes. Nothing else ends that choice but its wearer changing their size or a measurement, or withdrawing, which ends it for good.
- Beside the number counted, the results say how many the chart alone leaves out: those in the wrong size, when another suits them, and those whom no size suits. A zero isn't shown.

Placing a complaint:
- A wearer who says loose in one movement, and tight in none, counts as loose.
- A judged size has a complaint if at least half of its wearers make it. So two of four is a complaint, and a size with two tight and two loose has both.
- A verdict is marked as provisional until every size is judged.
- Until three sizes are judged, or both sizes of a range of two, a complaint is too early to place.
- A complaint in every judged size is put down to the basic pattern, even if it's worse at one end. It's too early to place until those sizes lie on both sides of the middle of the range.
- A complaint grows toward an end when it begins at some size and holds in each judged size from there to that end, unless it fades: its share falls steadily over the last three, or falls more than once among the sizes that have it and never rises. So a share needn't rise at all: 0%, 100%, 100%, 50% counts as growing. If only the end size has it, the share has to rise steadily over those three.
- While the sizes at an end aren't judged, the end is the last judged size, if that lies on the end's side of the middle. So if S fits, M and L are tight and nobody has worn XL or 2XL, the complaint is too early to place. Once XL is tight too, it grows toward the large end.
- Any other complaint in just one size belongs to that single size if, on each side of it where the range goes on, some size is judged. That needn't be the next size. Otherwise it's too early to place.
- Any other complaint in several sizes has no trend.

Naming the movement:
- Wherever it's shown, each finding ends with the movement in which its complaint is made most, as in "Tight in M only, most often when reaching". That comes before "Wearers disagree in M" and "(provisional)".
- For a single size, it's looked for in that size. For an end of the range, it's looked for in the judged sizes from the first that has the complaint to that end. For any other finding, it's looked for in every judged size.
- Each wearer there who counts as making the complaint adds one to every movement in which they made it. So the loose answers of a wearer who counts as tight play no part.
- Two movements that tie for most are both named, in the order standing, reaching, crawling. If all three tie, the words are "in all three movements alike".

When wearers disagree:
- A judged size is *split* when neither complaint reaches half, and fewer than half count as right. It's free of each complaint.
- An area with no finding but a split size has the verdict "Wearers disagree in M", naming each split size, smallest first. That has a color and a mark of its own, which an area also gets on the jacket for a size where it's split. So it's never shown green, or listed under "No flaw found".
- An area with findings takes its color from them, and the same words follow theirs.
- The list of what the fittings say gives those words after all the findings, with the advice "Check that they wore the right size before you change the pattern." With a chart, the advice is "See whether that size's range is too wide before you change the pattern."

Charts and plots:
- In a window 1280 pixels wide or more, and on upright Letter or A4 paper, a chart has all its sizes in one row, with their names and counts readable. Names that wouldn't fit side by side on paper are turned to run down the page, on screen too. Where the row doesn't fit, as on a phone, it goes on in a second one, and doesn't scroll.
- For each measurement, an area's screen plots the wearers along it, in a row for the size that they wore, with its range drawn. Each is marked tight, right or loose by a letter as well as a color, and marks that would touch are stacked. Those left out by the chart are hollow, and those counted anyway look like the rest.

Lists and the CSV:
- With a chart, the list of fittings and the CSV's last columns give each wearer's measurements, and whether the fitting is counted, or why not. A fitting's screen also tells the cutter which measurements are above or below the range, and which sizes suit.
- A search of the list of fittings finds the rows that show each of its words, in any column that isn't hidden, whatever their case. A number or a word of a size's name has to match whole, so 2 doesn't find 12 or 2027, nor L find XL. Any other word may be part of a longer one, as a half-typed name is.
- The CSV has every fitting, whatever the search. A cell that a spreadsheet would run or change, such as the size 10-12, starts with an apostrophe.
- A search of the people reads the words "Invited" and "Disabled".
