// The cutter alters the pattern by these words, so each finding's are written out in full.
import messages
import /share/fit { Rating }
import /share/jacket { Area }

with Intl = messages.English {}

// Returns the headline, the cause, the advice and the color, for a complaint in M and L.
fn said_of(spread: Spread, complaint: Complaint) -> Text {
  (free, flawed) = (Tally { right: 3 }, Tally { tight: 2, loose: 2 })
  sizes = ["S", "M", "L"].map(name => SizeCount { name, wearers: 3 })
  words =
    headline(Finding { complaint, spread, movements: [:reaching] }, [free, flawed, flawed], sizes)
  "{words}. {cause(spread)}: {advice(spread, complaint)} ({finding_tone(spread, complaint).name})"
}

test "a flaw in the basic pattern is mended the right way, and gets the full color" {
  expect said_of(:every_size, :tight)
    == "Tight across every size judged, most often when reaching. Basic pattern: Add ease to the basic pattern, and grade it again. (tight)"
  expect said_of(:every_size, :loose)
    == "Loose across every size judged, most often when reaching. Basic pattern: Take ease out of the basic pattern, and grade it again. (loose)"
}

test "a flaw in the grading is mended the right way, at the right end" {
  expect said_of(:large_end, :tight)
    == "Grows tight toward the large end, in M and L, most often when reaching. Grading: Add more with each step up in size. (partly_tight)"
  expect said_of(:large_end, :loose)
    == "Grows loose toward the large end, in M and L, most often when reaching. Grading: Add less with each step up in size. (partly_loose)"
  expect said_of(:small_end, :tight)
    == "Grows tight toward the small end, in M and L, most often when reaching. Grading: Take off less with each step down in size. (partly_tight)"
  expect said_of(:small_end, :loose)
    == "Grows loose toward the small end, in M and L, most often when reaching. Grading: Take off more with each step down in size. (partly_loose)"
}

test "no other flaw sends the cutter to the basic pattern or the grading" {
  expect said_of(:one_size, :loose)
    == "Loose in M and L only, most often when reaching. Single size: Check that size's pieces, and measure its sample. (partly_loose)"
  expect said_of(:scattered, :tight)
    == "Tight in M and L, with no trend, most often when reaching. Several sizes: Measure those samples before you change the pattern. (partly_tight)"
  expect said_of(:undecided, :loose)
    == "Loose in M and L so far, most often when reaching. Too early to place: Find wearers for more of the range before you change anything. (partly_loose)"
}

// The color and words under an area's chart, for as many of the sizes S to 2XL as are given.
fn summary_of(said: [List<Rating>]) -> (Tone, Text) {
  names = ["S", "M", "L", "XL", "2XL"]
  sizes = List.filled_by(said.size, i => SizeCount { name: names[i], wearers: said[i].size })
  area = Area { name: "Waist", zone: :waist }
  summary(AreaResult { area, tallies: tally.tallies_of(said), verdict: verdict.judge(said) }, sizes)
}

fn words_on(wearers: Str) -> Text { summary_of(verdict.sizes(wearers)).1 }
fn tone_on(wearers: Str) -> Tone { summary_of(verdict.sizes(wearers)).0 }

test "a complaint is too early to place while it may go on into sizes that aren't judged" {
  expect words_on("rrr rrr TTT TT TT")
    == "Tight in L so far, most often when crawling (provisional)"
  expect words_on("rrr rrr TTT TTT TT")
    == "Grows tight toward the large end, in L and XL, most often when crawling (provisional)"
  expect words_on(". LLL rrr rrr") == "Loose in M so far, most often when crawling (provisional)"
  expect words_on("rrr LLL rrr rrr") == "Loose in M only, most often when crawling"
}

test "unworn sizes don't hold back a single size that's hemmed in, or a steady rise" {
  expect words_on("rrr . TTT . rrr") == "Tight in L only, most often when crawling (provisional)"
  expect words_on("TTT rrr rrr . .") == "Tight in S only, most often when crawling (provisional)"
  expect words_on("rrr rrT TTT .")
    == "Grows tight toward the large end, in L, most often when crawling (provisional)"
}

test "an area with no finding names each size where the wearers disagree" {
  expect words_on("TrL TrL TrL") == "Wearers disagree in S, M, and L"
  expect words_on("rrr TTrLL TL") == "Wearers disagree in M (provisional)"
  expect tone_on(each("TrL TrL TrL", "rrr TTrLL TL")) == :split
}

test "wearers don't disagree in a size where half of them say the same" {
  expect words_on("rrr TrrL rrr") == "Fits in every size"
  expect words_on("rrr TTLL rrr")
    == "Tight in M only, most often when crawling. Loose in M only, most often when crawling"
}

test "an area with findings keeps their color, and its split sizes follow them" {
  expect words_on("TrL rrr TTT TTT")
    == "Grows tight toward the large end, in L and XL, most often when crawling. Wearers disagree in S"
  expect tone_on("TrL rrr TTT TTT") == :partly_tight
  expect words_on("TrL TTLL TrL .")
    == "Tight in M only, most often when crawling. Loose in M only, most often when crawling. Wearers disagree in S and L (provisional)"
  expect tone_on("TrL TTLL TrL .") == :mixed
}

fn words_for(answers: Str) -> Text { summary_of(verdict.answers(answers)).1 }

fn in_each_size(answers: Str) -> Text { words_for(List.filled(4, answers).join("|")) }

test "a finding ends with the movement in which its complaint is made most" {
  expect words_for("RTR RRR RRR | RTR RRR RRR | RRT RRT RRR | RTT RTT RTR")
    == "Grows tight toward the large end, in L and XL, most often when crawling"
  expect words_for("RTR RTR RRR | RRT RRR RRR | RTT RRT RRR | RRT RRR RRR")
    == "Tight in S and L, with no trend, most often when crawling"
}

test "an area with two findings has a movement for each" {
  expect in_each_size("LRR LLR RLT RLT")
    == "Tight across every size, most often when crawling. Loose across every size, most often when standing"
}

test "three movements that tie are alike, but an area with no finding has no movement" {
  expect in_each_size("TTT TTT RRR") == "Tight across every size, in all three movements alike"
  expect in_each_size("RRT RRR RRR") == "Fits in every size"
}

test "the movement comes before any split sizes, and before the word provisional" {
  expect words_for("TRR LRR RRR | RRR RRR RRR | RTR RTR RTR |")
    == "Tight in L so far, most often when reaching. Wearers disagree in S (provisional)"
}

type Few = Int where 0 <= it <= 3
type Counts = List<(Few, Few, Few)> where it.size <= 5

test "a summary tells of any split size, and is the same without the unjudged sizes' wearers" (
  counts: Counts,
) {
  // Each size binds and hangs in movements of its own, so that an unjudged one could tip the count.
  worn = List.filled_by(counts.size, i => {
    (binding, hanging) = [("TRR", "RLL"), ("RTL", "LRR"), ("RTT", "RRL")][i % 3]
    (tight, right, loose) = counts[i]
    letters = List.filled(tight, binding) + List.filled(right, "RRR") + List.filled(loose, hanging)
    letters.map(it => fit.rating("Waist", it))
  })

  said = summary_of(worn)
  lacks_half = counts.any(((t, r, l)) => t + r + l >= 3 and 2 * max(t, max(r, l)) < t + r + l)
  expect said.1.contains("Wearers disagree in") == lacks_half
  expect said == summary_of(worn.map(size => size.filter(_ => size.size >= 3)))
}
