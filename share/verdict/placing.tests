import ../tally { tallies_of }
import ../verdict { sizes }

fn tight(text: Str) -> Spread? { spread_of(tallies_of(sizes(text)), :tight) }

test "a complaint in every size is the basic pattern's, even with a slope or a gap" {
  expect tight(each("TTT TTr TTrr", "TTrr TTr TTT", "TTT rr TTT . TTT", "TTT TTT")) == :every_size
}

test "a complaint that holds from some size onward grows toward that end" {
  expect tight(each("rrr Trr TTr TTT", "rrr rrr TTT TTr", "rrr TTT . TTT r")) == :large_end
  expect tight("TTT TTr rrr rrr") == :small_end
}

test "an end size is only part of a trend if the share rises steadily toward it" {
  expect tight("rrr rrr Trr TTT") == :large_end
  expect tight(each("rrr rrr rrr TTT", "rrr Trr Trr TTT", "TTT rrr rrr", "rrr TTT")) == :one_size

  // More wearers complain in the middle size, but they're a smaller share of it.
  expect tight("Trr TTrrrrr TTT") == :one_size
}

test "a complaint in one size belongs to that size" {
  expect tight(each("rrr TTr Trr rrr", "rrr TTT TT rrr")) == :one_size
}

test "one size isn't blamed until each side of it has a size with three wearers" {
  expect tight(each("rrr rrr TTT . . . .", "rrr rrr TTT TT TT . .", "rrr rrr rrr TTT rr"))
    == :undecided
  expect tight(each(". . . . TTT rrr rrr", "rr TTT rrr rrr rrr")) == :undecided

  // That needn't be the next size, and the range's end has only one side.
  expect tight(each("rrr . TTT . rrr", "TTT rrr rrr . .", ". . rrr rrr TTT")) == :one_size
}

test "a complaint that skips sizes, or fades toward the end, follows no trend" {
  expect tight(each("TTT rrr TTT", "rrr TTT TTT rrr", "rrr TTT TTTr TTrr", "TTT rrr TTT TTT"))
    == :scattered
}

test "a complaint that fades and then levels off doesn't grow toward that end" {
  expect tight(each("rrr TTT TTTr TTrr TTrr", "rrr TTT TTTr TTTr TTrr", "TTrr TTrr TTTr TTT rrr"))
    == :scattered
  expect tight("rrr TTT TTr TTT TTr") == :large_end
}

test "too few sizes, or only half of the range, can't place a complaint" {
  expect tight(each("rr TTT rr", "TTT . TTT", "rrr TTT .", ". rr TTT TTT TTT", "TTT TTT TTT . ."))
    == :undecided
}

test "an end isn't blamed until a size on its side of the middle has three wearers" {
  expect tight(each("rrr TTT TTT . . . .", "rrr Trr TTr TT TT", ". . TTT TTT rrr")) == :undecided
  expect tight("rrr . TTT TTT .") == :large_end and tight(". TTT TTT rrr") == :small_end
}

test "a split size is free of each complaint" {
  expect tight(each("TrL TTT TTT", "TTrLL TTT TTT TTT")) == :large_end
  expect tight("TrL TTT TrL") == :one_size
}

test "equal shares neither rise nor fall, however many wearers each size has" {
  expect tight("Trr TTrrrr TTT") == :one_size
  expect tight("rrr TTT TTr TTTTrr") == :large_end
  expect tight("TTTTrr TTr TTT rrr") == :small_end
}

type Few = Int where 0 <= it <= 4

test "reversing the range swaps the ends, and loose is judged as tight is" (
  counts: List<(Few, Few, Few)>,
) {
  tallies = counts.map(it => Tally { tight: it.0, right: it.1, loose: it.2 })
  mirrored = counts.reversed().map(it => Tally { loose: it.0, right: it.1, tight: it.2 })
  found = spread_of(tallies, :tight)
  expected: Spread? = match found {
    some(:large_end) => :small_end
    some(:small_end) => :large_end
    else => found
  }

  expect spread_of(mirrored, :loose) == expected
}
