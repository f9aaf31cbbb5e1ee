// Placing a complaint: whether it runs through every size, grows toward an end or is in one size.
// `tallies` has each size's counts for one area, from the smallest size to the largest.
import ../tally { Complaint, Tally }
import ./placing_rules {
  climbs, differ_only_in_unjudged_sizes, drops, ends_mirror_each_other, has_unjudged_side,
  is_confined_to_large_end, is_confined_to_small_end, is_free_of, is_judged_above_middle,
  is_judged_below_middle, is_judged_on_both_sides, is_large_end_trend, is_seen_to_stop,
  is_small_end_trend, is_worse, spread_by_the_rules, trends_are_confined,
}

// How a complaint lies across the sizes. It's `undecided` if too few sizes are judged.
pub type Spread = every_size | large_end | small_end | one_size | scattered | undecided

// It takes this many sizes to tell a trend from a single size, unless the range has fewer.
const sizes_to_compare = 3

// Returns none if no size has the complaint.
pub fn spread_of(tallies: [Tally], complaint: Complaint) -> Spread? {
  claim (result is none) == every tally in tallies { not tally.has(complaint) }

  // The cutter is never sent to alter the basic pattern when that would spoil a size that fits.
  claim if result == :every_size {
    every tally in tallies { tally.wearers() < 3 or tally.has(complaint) }
  }

  // Nor to alter one size when another has the same complaint.
  claim if result == :one_size { tallies.count(tally => tally.has(complaint)) == 1 }

  // Nor when the complaint may run on into the sizes on one side of it, none of which is judged.
  claim if result == :one_size {
    every i, tally in tallies {
      if tally.has(complaint) { is_seen_to_stop(tallies, complaint, i) }
    }
  }

  // Nor to alter the grading at one end when a size nearer that end is free of the complaint.
  claim if result == :large_end { is_confined_to_large_end(tallies, complaint) }
  claim if result == :small_end { is_confined_to_small_end(tallies, complaint) }

  // Nor to regrade an end of the range unless a size on that side of the middle has the complaint.
  claim if result == :large_end {
    any i, tally in tallies { 2 * i > tallies.size - 1 and tally.has(complaint) }
  }

  claim if result == :small_end {
    any i, tally in tallies { 2 * i < tallies.size - 1 and tally.has(complaint) }
  }

  // Nor told that it grows toward an end if, among the sizes that have it, its share drops more
  // than once on the way there and never climbs.
  spec flawed = tallies.filter(tally => tally.has(complaint))
  claim if result == :large_end {
    drops(flawed, complaint) <= 1 or climbs(flawed, complaint) > 0
  }

  claim if result == :small_end {
    climbs(flawed, complaint) <= 1 or drops(flawed, complaint) > 0
  }

  // A complaint that all the sizes have is always put down to the basic pattern.
  claim if tallies.size >= 2 and tallies.all(tally => tally.has(complaint)) {
    result == :every_size
  }

  // This says which spread it is in every case.
  claim result == spread_by_the_rules(tallies, complaint)

  judged = judged_among(tallies)
  complaining = judged.count(tally => tally.has(complaint))

  // These two steps match the code's terms to those of the rules.
  prove identical(judged, tallies.filter(tally => tally.wearers() >= 3))
  prove judged.all(tally => tally.has(complaint)) == (complaining == judged.size)
  if complaining == 0 { return none }

  if judged.size < min(sizes_to_compare, tallies.size) { return :undecided }

  // With only the large sizes worn, a flaw in all sizes looks just like one in the large ones, and
  // nothing is known of the small end.
  (knows_small, knows_large) = judged_halves(tallies)
  if judged.all(tally => tally.has(complaint)) {
    return if knows_small and knows_large { :every_size } else { :undecided }
  }

  proof trends_are_confined(tallies, complaint)
  proof ends_mirror_each_other(judged, complaint)
  prove grows_toward_last(judged.reversed(), complaint) == is_small_end_trend(judged, complaint)

  // A share that falls more than once on the way to an end, and never rises, is fading there.
  (ups, downs) = count_steps(tallies.filter(tally => tally.has(complaint)), complaint)
  if grows_toward_last(judged, complaint) and (downs <= 1 or ups > 0) {
    return if knows_large { :large_end } else { :undecided }
  }

  if grows_toward_last(judged.reversed(), complaint) and (ups <= 1 or downs > 0) {
    return if knows_small { :small_end } else { :undecided }
  }

  if complaining > 1 { return :scattered }
  if is_judged_around(tallies, complaint) { :one_size } else { :undecided }
}

pub fn judged_among(tallies: [Tally]) -> List<Tally> { tallies.filter(tally => tally.is_judged()) }

// Whether the first size with the complaint has a judged size on each side of it where the range
// goes on. If it hasn't, the complaint may only begin there.
fn is_judged_around(tallies: [Tally], complaint: Complaint) -> Bool {
  claim if tallies.count(tally => tally.has(complaint)) == 1 {
    result == not has_unjudged_side(tallies, complaint)
  }

  at = tallies.find_where(tally => tally.has(complaint)) else return false
  (smaller, larger) = (tallies[..at], tallies[at + 1..])
  (smaller.is_empty() or smaller.any(tally => tally.is_judged()))
    and (larger.is_empty() or larger.any(tally => tally.is_judged()))
}

// Whether the small half of the range has a judged size, and whether the large half has. The middle
// size of an odd number is in neither half.
fn judged_halves(tallies: [Tally]) -> (Bool, Bool) {
  claim result == (is_judged_below_middle(tallies), is_judged_above_middle(tallies))
  claim if tallies.size >= 2 and tallies.all(tally => tally.wearers() >= 3) {
    result == (true, true)
  }

  half = tallies.size / 2
  (
    tallies[..half].any(tally => tally.is_judged()),
    tallies[tallies.size - half..].any(tally => tally.is_judged()),
  )
}

// Whether the complaint begins at some size and holds from there to the last. One wearer moves a
// share a long way, so a single dip is allowed, but a steady fall isn't. If only the last size has
// the complaint, it takes a steady rise to tell that from a flaw in that one size.
fn grows_toward_last(judged: [Tally], complaint: Complaint) -> Bool {
  claim if not judged.all(tally => tally.has(complaint)) {
    result == is_large_end_trend(judged, complaint)
  }

  first = judged.find_where(tally => tally.has(complaint)) else return false
  if judged.size < 3 or not judged[first..].all(tally => tally.has(complaint)) { return false }

  last = judged.size - 1
  (a, b, c) = (judged[last - 2], judged[last - 1], judged[last])
  if first == last { rises(a, b, c, complaint) } else { not rises(c, b, a, complaint) }
}

// How often the share goes up from one size to the next, and how often down.
fn count_steps(tallies: [Tally], complaint: Complaint) -> (Int, Int) {
  claim result == (climbs(tallies, complaint), drops(tallies, complaint))

  var ups = 0, downs = 0
  for i in 1..tallies.size {
    invariant ups == range_list(1, i).count(j => is_worse(tallies[j], tallies[j - 1], complaint))
    invariant downs == range_list(1, i).count(j => is_worse(tallies[j - 1], tallies[j], complaint))

    if has_smaller_share(tallies[i - 1], tallies[i], complaint) { ups += 1 }
    if has_smaller_share(tallies[i], tallies[i - 1], complaint) { downs += 1 }
  }

  (ups, downs)
}

fn rises(a: Tally, b: Tally, c: Tally, complaint: Complaint) -> Bool {
  has_smaller_share(a, b, complaint) and has_smaller_share(b, c, complaint)
}

fn has_smaller_share(a: Tally, b: Tally, complaint: Complaint) -> Bool {
  i128(a.count(complaint)) * b.wearers() < i128(b.count(complaint)) * a.wearers()
}

// ## Proofs

// While some size isn't judged, the basic pattern is blamed just when three sizes have the
// complaint, on both sides of the middle, and none is free of it.
pub proof fn provisional_basic_pattern(tallies: [Tally], complaint: Complaint) {
  require tallies.any(tally => tally.wearers() < 3)

  spec is_widespread = tallies.count(tally => tally.has(complaint)) >= 3
    and is_judged_on_both_sides(tallies)
    and not tallies.any(tally => is_free_of(tally, complaint))
  claim (spread_of(tallies, complaint) == :every_size) == is_widespread
}

// Sizes that aren't judged change neither where a complaint is placed, nor which sizes a verdict
// names. Tallies have no movements, so this says nothing of those.
pub proof fn unjudged_sizes_change_no_placing(these: [Tally], those: [Tally]) {
  require differ_only_in_unjudged_sizes(these, those)
  claim every complaint: Complaint { spread_of(these, complaint) == spread_of(those, complaint) }
  claim every i, tally in these {
    tally.is_split() == those[i].is_split()
      and every complaint: Complaint { tally.has(complaint) == those[i].has(complaint) }
  }

  same_sizes_are_judged(these, those)
  prove judged_halves(these) == judged_halves(those)
  prove has_unjudged_side(these, :tight) == has_unjudged_side(those, :tight)
  prove has_unjudged_side(these, :loose) == has_unjudged_side(those, :loose)
  prove spread_of(these, :tight) == spread_of(those, :tight)
  prove spread_of(these, :loose) == spread_of(those, :loose)
}

proof fn same_sizes_are_judged(these: [Tally], those: [Tally]) {
  require differ_only_in_unjudged_sizes(these, those)
  claim identical(judged_among(these), judged_among(those))
  claim identical(
    these.filter(tally => tally.has(:tight)),
    those.filter(tally => tally.has(:tight)),
  )
  claim identical(
    these.filter(tally => tally.has(:loose)),
    those.filter(tally => tally.has(:loose)),
  )

  if these.size > 0 {
    same_sizes_are_judged(these[..these.size - 1], those[..those.size - 1])
  }
}
