// Each word is a size, with a letter for what each wearer says of crawling. A dot is a size that
// nobody has worn.
pub fn sizes(text: Str) -> List<List<Rating>> {
  text.words().list().map(word => {
    word.bytes.filter(it => it != '.').map(letter => fit.rating("Waist", "RR{Char(letter)}"))
  })
}

// Bars divide the sizes, and each word is one wearer's answers for the three movements.
pub fn answers(text: Str) -> List<List<Rating>> {
  text.split('|').list().map(size => size.words().list().map(it => fit.rating("Waist", it)))
}

fn tight(text: Str) -> Spread? { spread_of(tallies_of(sizes(text)), :tight) }

test "a complaint in every size is the basic pattern's, even with a slope or a gap" {
  expect tight(each("TTT TTr TTrr", "TTrr TTr TTT", "TTT rr TTT . TTT", "TTT TTT")) == :every_size
}

test "a complaint that holds from some size onward grows toward that end" {
  expect tight(each("rrr Trr TTr TTT", "rrr rrr TTT TTr", "rrr TTT . TTT r")) == :large_end
  expect tight("TTT TTr rrr rrr") == :small_end
}

test "an end size is only part of a trend if the share rises steadily toward it" {
  expect tight("rrr rrr Trr TTT") == :large_end
  expect tight(each("rrr rrr rrr TTT", "rrr Trr Trr TTT", "TTT rrr rrr", "rrr TTT")) == :one_size

  // More wearers complain in the middle size, but they're a smaller share of it.
  expect tight("Trr TTrrrrr TTT") == :one_size
}

test "a complaint in one size belongs to that size" {
  expect tight(each("rrr TTr Trr rrr", "rrr TTT TT rrr")) == :one_size
}

test "one size isn't blamed until each side of it has a size with three wearers" {
  expect tight(each("rrr rrr TTT . . . .", "rrr rrr TTT TT TT . .", "rrr rrr rrr TTT rr"))
    == :undecided
  expect tight(each(". . . . TTT rrr rrr", "rr TTT rrr rrr rrr")) == :undecided

  // That needn't be the next size, and the range's end has only one side.
  expect tight(each("rrr . TTT . rrr", "TTT rrr rrr . .", ". . rrr rrr TTT")) == :one_size
}

test "a complaint that skips sizes, or fades toward the end, follows no trend" {
  expect tight(each("TTT rrr TTT", "rrr TTT TTT rrr", "rrr TTT TTTr TTrr", "TTT rrr TTT TTT"))
    == :scattered
}

test "a complaint that fades and then levels off doesn't grow toward that end" {
  expect tight(each("rrr TTT TTTr TTrr TTrr", "rrr TTT TTTr TTTr TTrr", "TTrr TTrr TTTr TTT rrr"))
    == :scattered
  expect tight("rrr TTT TTr TTT TTr") == :large_end
}

test "too few sizes, or only half of the range, can't place a complaint" {
  expect tight(each("rr TTT rr", "TTT . TTT", "rrr TTT .", ". rr TTT TTT TTT", "TTT TTT TTT . ."))
    == :undecided
}

test "an end isn't blamed until a size on its side of the middle has three wearers" {
  expect tight(each("rrr TTT TTT . . . .", "rrr Trr TTr TT TT", ". . TTT TTT rrr")) == :undecided
  expect tight("rrr . TTT TTT .") == :large_end and tight(". TTT TTT rrr") == :small_end
}

test "sizes with fewer than three wearers neither make a complaint nor clear one" {
  expect judge(sizes(each("", ". .", "TT TT TT", "rr rr rr"))) == :too_few_wearers
  expect judge(sizes("rrr TTrrr TT")) == :fits
}

test "an area can be loose at one end and tight at the other" {
  expect judge(sizes("LLL LLr rrr TTr TTT")) == :flawed([
    Finding { complaint: :tight, spread: :large_end, movements: [:crawling] },
    Finding { complaint: :loose, spread: :small_end, movements: [:crawling] },
  ])
}

test "sizes that are half tight and half loose have both complaints" {
  expect judge(sizes("TTLL TTLL TTLL")) == :flawed([
    Finding { complaint: :tight, spread: :every_size, movements: [:crawling] },
    Finding { complaint: :loose, spread: :every_size, movements: [:crawling] },
  ])
}

test "an area doesn't fit if fewer than half of a judged size count as right" {
  expect judge(sizes(each("TrL TrL TrL", "rrr TTrLL rrr", ". TTrrrLL"))) == :split
  expect judge(sizes(each("rrr TrrL rrr", "rrr TL rrr", "TTrrrL ."))) == :fits
}

test "a split size is free of each complaint" {
  expect tight(each("TrL TTT TTT", "TTrLL TTT TTT TTT")) == :large_end
  expect tight("TrL TTT TrL") == :one_size
}

test "equal shares neither rise nor fall, however many wearers each size has" {
  expect tight("Trr TTrrrr TTT") == :one_size
  expect tight("rrr TTT TTr TTTTrr") == :large_end
  expect tight("TTTTrr TTr TTT rrr") == :small_end
}

// Where an area's only finding is placed, and its movements.
fn finding(text: Str) -> (Spread, List<Movement>) {
  :flawed([only]) = judge(answers(text)) else panic("it has one finding")
  (only.spread, only.movements)
}

test "a single size's movement is looked for in that size alone" {
  expect finding("RRT RRR RRR | RTR RTR RRR | RRT RRT RRR RRR RRR") == (:one_size, [:reaching])
}

test "an end's movement is looked for from the size where the complaint begins" {
  expect finding("RTR RRR RRR | RTR RRR RRR | RRT RRT RRR | RTT RTT RTR")
    == (:large_end, [:crawling])
  expect finding("RLL RLL RLR | RRL RRL RRR | RLR RRR RRR | RLR RRR RRR")
    == (:small_end, [:crawling])

  // A share that rises toward the end isn't yet a complaint.
  expect finding("RRR RRR RRR | RTR RRR RRR | RTT RRT RRR") == (:large_end, [:crawling])
}

test "any other finding's movement is looked for in the sizes that are free of it too" {
  expect finding("RTR RTR RRR | RRT RRR RRR | RTT RRT RRR | RRT RRR RRR")
    == (:scattered, [:crawling])
  expect finding("TRR RRR RRR | TRR RRR RRR | RTR TTR RRR |") == (:undecided, [:standing])
}

test "a size with fewer than three wearers has no say in the movement" {
  expect finding("RTR RTT RRR | TRT TRT | RTR RTT RRR | RTT RTT RRR") == (:every_size, [:reaching])
  expect finding("RRR RRR RRR | RTR RTT RRR | TRT TRT | RTT RTT RRR | RRT")
    == (:large_end, [:reaching])
  expect finding("TRR TRR | RTR TTR RRR | TRR") == (:undecided, [:reaching])
}

test "a loose answer plays no part if its wearer counts as tight" {
  expect judge(answers("LRR LLR RLT RLT | LRR LLR RLT RLT")) == :flawed([
    Finding { complaint: :tight, spread: :every_size, movements: [:crawling] },
    Finding { complaint: :loose, spread: :every_size, movements: [:standing] },
  ])
}

test "movements that tie for most are all named, in their order" {
  expect finding("RRT TRR RRR | RRR RRR RRR") == (:one_size, [:standing, :crawling])
  expect finding("RRL RLR LRR | RRR RRR RRR") == (:one_size, [:standing, :reaching, :crawling])
}

type Few = Int where 0 <= it <= 4

test "reversing the range swaps the ends, and loose is judged as tight is" (
  counts: List<(Few, Few, Few)>,
) {
  tallies = counts.map(it => Tally { tight: it.0, right: it.1, loose: it.2 })
  mirrored = counts.reversed().map(it => Tally { loose: it.0, right: it.1, tight: it.2 })
  found = spread_of(tallies, :tight)
  expected: Spread? = match found {
    some(:large_end) => :small_end
    some(:small_end) => :large_end
    else => found
  }

  expect spread_of(mirrored, :loose) == expected
}
