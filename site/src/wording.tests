// The cutter alters the pattern by these words, so each finding's are written out in full.
import messages
import /share/jacket { Area }

with Intl = messages.English {}

// Returns the headline, the cause, the advice and the color, for a complaint in M and L.
fn said_of(spread: Spread, complaint: Complaint) -> Text {
  (free, flawed) = (Tally { right: 3 }, Tally { tight: 2, loose: 2 })
  sizes = ["S", "M", "L"].map(name => SizeCount { name, wearers: 3 })
  words = headline(Finding { complaint, spread }, [free, flawed, flawed], sizes)
  "{words}. {cause(spread)}: {advice(spread, complaint)} ({finding_tone(spread, complaint).name})"
}

test "a flaw in the basic pattern is mended the right way, and gets the full color" {
  expect said_of(:every_size, :tight)
    == "Tight across every size judged. Basic pattern: Add ease to the basic pattern, and grade it again. (tight)"
  expect said_of(:every_size, :loose)
    == "Loose across every size judged. Basic pattern: Take ease out of the basic pattern, and grade it again. (loose)"
}

test "a flaw in the grading is mended the right way, at the right end" {
  expect said_of(:large_end, :tight)
    == "Grows tight toward the large end, in M and L. Grading: Add more with each step up in size. (partly_tight)"
  expect said_of(:large_end, :loose)
    == "Grows loose toward the large end, in M and L. Grading: Add less with each step up in size. (partly_loose)"
  expect said_of(:small_end, :tight)
    == "Grows tight toward the small end, in M and L. Grading: Take off less with each step down in size. (partly_tight)"
  expect said_of(:small_end, :loose)
    == "Grows loose toward the small end, in M and L. Grading: Take off more with each step down in size. (partly_loose)"
}

test "no other flaw sends the cutter to the basic pattern or the grading" {
  expect said_of(:one_size, :loose)
    == "Loose in M and L only. Single size: Check that size's pieces, and measure its sample. (partly_loose)"
  expect said_of(:scattered, :tight)
    == "Tight in M and L, with no trend. Several sizes: Measure those samples before you change the pattern. (partly_tight)"
  expect said_of(:undecided, :loose)
    == "Loose in M and L so far. Too early to place: Find wearers for more of the range before you change anything. (partly_loose)"
}

// The words under an area's chart, for as many of the sizes S to 2XL as there are tallies.
fn words_for(tallies: [Tally]) -> Text {
  names = ["S", "M", "L", "XL", "2XL"]
  sizes =
    List.filled_by(tallies.size, i => SizeCount { name: names[i], wearers: tallies[i].wearers() })
  area = Area { name: "Waist", zone: :waist }
  summary(AreaResult { area, tallies, verdict: verdict.judge(tallies) }, sizes).1
}

fn words_on(wearers: Str) -> Text { words_for(verdict.sizes(wearers)) }

test "a complaint is too early to place while it may go on into sizes that aren't judged" {
  expect words_on("rrr rrr TTT TT TT") == "Tight in L so far (provisional)"
  expect words_on("rrr rrr TTT TTT TT")
    == "Grows tight toward the large end, in L and XL (provisional)"
  expect words_on(". LLL rrr rrr") == "Loose in M so far (provisional)"
  expect words_on("rrr LLL rrr rrr") == "Loose in M only"
}

test "unworn sizes don't hold back a single size that's hemmed in, or a steady rise" {
  expect words_on("rrr . TTT . rrr") == "Tight in L only (provisional)"
  expect words_on("TTT rrr rrr . .") == "Tight in S only (provisional)"
  expect words_on("rrr rrT TTT .") == "Grows tight toward the large end, in L (provisional)"
}
