// Telling a flaw in the basic pattern from a flaw in certain sizes, for one area. `by_size` has
// each size's ratings, one from each of its wearers, and `tallies` has each size's counts. Both run
// from the smallest size to the largest.
import ./fit { Movement, Rating }
import ./tally { Complaint, Tally }

// It takes this many sizes to tell a trend from a single size, unless the range has fewer.
const sizes_to_compare = 3

// How a complaint lies across the sizes. It's `undecided` if too few sizes are judged.
pub type Spread = every_size | large_end | small_end | one_size | scattered | undecided

// `movements` are those in which the complaint is made most, so there are several if they tie.
pub data Finding { complaint: Complaint, spread: Spread, movements: List<Movement> }

// An area can have two findings, as when it's loose in the small sizes and tight in the large ones.
// It's `split` if it has none, but some size is split. A flawed area may have split sizes too.
pub type Verdict = too_few_wearers | fits | split | flawed(List<Finding>)

pub fn judge(by_size: [List<Rating>]) -> Verdict {
  spec tallies = tallies_of(by_size)
  claim (result is :too_few_wearers) == every tally in tallies { tally.wearers() < 3 }

  // A jacket that binds or hangs loose in some size is never passed as fitting.
  claim (result is :flawed(_)) == any tally in tallies { tally.has(:tight) or tally.has(:loose) }

  // Nor is one that most of a judged size's wearers found wrong, whichever way.
  claim if result is :fits {
    every tally in tallies {
      tally.wearers() < 3 or tally.right >= tally.tight + tally.loose
    }
  }

  claim (result is :split)
    == (result is not :flawed(_) and any tally in tallies { tally.is_split() })

  // This makes what's claimed of `spread_of` true of each finding.
  claim if result is :flawed(found) {
    every finding in found { spread_of(tallies, finding.complaint) == finding.spread }
  }

  // Each complaint that some size has gets one finding, even if the area has both.
  claim if result is :flawed(found) {
    every complaint: Complaint {
      found.count(it => it.complaint == complaint)
        == Int(tallies.any(tally => tally.has(complaint)))
    }
  }

  // This says which movements a finding names in every case.
  claim if result is :flawed(found) {
    every finding in found {
      finding.movements == movements_by_the_rules(by_size, finding.complaint, finding.spread)
    }
  }

  // The cutter is always given a movement, and never sent to alter for one in which nobody made
  // that complaint.
  claim if result is :flawed(found) {
    every finding in found {
      not finding.movements.is_empty() and every movement in finding.movements {
        is_felt(by_size, finding.complaint, finding.spread, movement)
      }
    }
  }

  counted = tallies_of(by_size)
  if judged_among(counted).is_empty() { return :too_few_wearers }
  var findings = List<Finding>()
  if spread_of(counted, :tight) is some(spread) {
    movements = most_often(by_size, :tight, spread)
    findings.push(Finding { complaint: :tight, spread, movements })
  }

  if spread_of(counted, :loose) is some(spread) {
    movements = most_often(by_size, :loose, spread)
    findings.push(Finding { complaint: :loose, spread, movements })
  }

  if not findings.is_empty() { return :flawed(findings) }
  if counted.any(tally => tally.is_split()) { :split } else { :fits }
}

pub fn tallies_of(by_size: [List<Rating>]) -> List<Tally> {
  by_size.map(ratings => tally.overall(ratings))
}

// The movements in which a finding's complaint is made most, in the order of `Movement`.
fn most_often(by_size: [List<Rating>], complaint: Complaint, spread: Spread) -> List<Movement> {
  proved require spread_of(tallies_of(by_size), complaint) == spread
  claim result == movements_by_the_rules(by_size, complaint, spread)
  claim not result.is_empty()
  claim every movement in result { is_felt(by_size, complaint, spread, movement) }

  standing = times_made(by_size, complaint, spread, :standing)
  reaching = times_made(by_size, complaint, spread, :reaching)
  crawling = times_made(by_size, complaint, spread, :crawling)
  most = max(standing, max(reaching, crawling))

  // Some size has the complaint, so the movements can't all tie at nothing.
  prove any ratings in by_size { tally.overall(ratings).has(complaint) }
  prove any movement: Movement { is_felt(by_size, complaint, spread, movement) }
  Movement.all.filter(movement => [standing, reaching, crawling][Int(movement)] == most)
}

// How many of the wearers who count as making a finding's complaint made it in this movement.
fn times_made(
  by_size: [List<Rating>],
  complaint: Complaint,
  spread: Spread,
  movement: Movement,
) -> Int {
  proved require spread_of(tallies_of(by_size), complaint) == spread
  claim result == times_by_the_rules(by_size, complaint, spread, movement)
  claim result >= 0 and (result > 0) == is_felt(by_size, complaint, spread, movement)

  var times = 0
  for i, ratings in by_size {
    invariant times == range_list(0, i).sum(j => times_in(by_size, j, complaint, spread, movement))
    invariant times >= 0 and (times > 0) == is_felt(by_size[..i], complaint, spread, movement)

    prove is_looked_in(tally.overall(ratings), complaint, spread)
      == is_where_to_look(tallies_of(by_size), i, complaint, spread)
    if not is_looked_in(tally.overall(ratings), complaint, spread) { continue }
    times += ratings.count(
      it => it.overall() == complaint.fit and it.during(movement) == complaint.fit
    )
  }

  times
}

// A complaint that grows toward an end is in each judged size from where it begins, and no other.
fn is_looked_in(tally: Tally, complaint: Complaint, spread: Spread) -> Bool {
  match spread {
    :one_size | :large_end | :small_end => tally.has(complaint)
    :every_size | :scattered | :undecided => tally.is_judged()
  }
}

fn judged_among(tallies: [Tally]) -> List<Tally> { tallies.filter(tally => tally.is_judged()) }

// Returns none if no size has the complaint.
fn spread_of(tallies: [Tally], complaint: Complaint) -> Spread? {
  claim (result is none) == every tally in tallies { not tally.has(complaint) }

  // The cutter is never sent to alter the basic pattern when that would spoil a size that fits.
  claim if result == :every_size {
    every tally in tallies { tally.wearers() < 3 or tally.has(complaint) }
  }

  // Nor to alter one size when another has the same complaint.
  claim if result == :one_size { tallies.count(tally => tally.has(complaint)) == 1 }

  // Nor when the complaint may run on into the sizes on one side of it, none of which is judged.
  claim if result == :one_size {
    every i, tally in tallies {
      if tally.has(complaint) { is_seen_to_stop(tallies, complaint, i) }
    }
  }

  // Nor to alter the grading at one end when a size nearer that end is free of the complaint.
  claim if result == :large_end { is_confined_to_large_end(tallies, complaint) }
  claim if result == :small_end { is_confined_to_small_end(tallies, complaint) }

  // Nor to regrade an end of the range unless a size on that side of the middle has the complaint.
  claim if result == :large_end {
    any i, tally in tallies { 2 * i > tallies.size - 1 and tally.has(complaint) }
  }

  claim if result == :small_end {
    any i, tally in tallies { 2 * i < tallies.size - 1 and tally.has(complaint) }
  }

  // Nor told that it grows toward an end if, among the sizes that have it, its share drops more
  // than once on the way there and never climbs.
  spec flawed = tallies.filter(tally => tally.has(complaint))
  claim if result == :large_end {
    drops(flawed, complaint) <= 1 or climbs(flawed, complaint) > 0
  }

  claim if result == :small_end {
    climbs(flawed, complaint) <= 1 or drops(flawed, complaint) > 0
  }

  // A complaint that all the sizes have is always put down to the basic pattern.
  claim if tallies.size >= 2 and tallies.all(tally => tally.has(complaint)) {
    result == :every_size
  }

  // This says which spread it is in every case.
  claim result == spread_by_the_rules(tallies, complaint)

  judged = judged_among(tallies)
  complaining = judged.count(tally => tally.has(complaint))

  // These two steps match the code's terms to those of the rules.
  prove identical(judged, tallies.filter(tally => tally.wearers() >= 3))
  prove judged.all(tally => tally.has(complaint)) == (complaining == judged.size)
  if complaining == 0 { return none }

  if judged.size < min(sizes_to_compare, tallies.size) { return :undecided }

  // With only the large sizes worn, a flaw in all sizes looks just like one in the large ones, and
  // nothing is known of the small end.
  (knows_small, knows_large) = judged_halves(tallies)
  if judged.all(tally => tally.has(complaint)) {
    return if knows_small and knows_large { :every_size } else { :undecided }
  }

  proof trends_are_confined(tallies, complaint)
  proof ends_mirror_each_other(judged, complaint)
  prove grows_toward_last(judged.reversed(), complaint) == is_small_end_trend(judged, complaint)

  // A share that falls more than once on the way to an end, and never rises, is fading there.
  (ups, downs) = count_steps(tallies.filter(tally => tally.has(complaint)), complaint)
  if grows_toward_last(judged, complaint) and (downs <= 1 or ups > 0) {
    return if knows_large { :large_end } else { :undecided }
  }

  if grows_toward_last(judged.reversed(), complaint) and (ups <= 1 or downs > 0) {
    return if knows_small { :small_end } else { :undecided }
  }

  if complaining > 1 { return :scattered }
  if is_judged_around(tallies, complaint) { :one_size } else { :undecided }
}

// Whether the first size with the complaint has a judged size on each side of it where the range
// goes on. If it hasn't, the complaint may only begin there.
fn is_judged_around(tallies: [Tally], complaint: Complaint) -> Bool {
  claim if tallies.count(tally => tally.has(complaint)) == 1 {
    result == not has_unjudged_side(tallies, complaint)
  }

  at = tallies.find_where(tally => tally.has(complaint)) else return false
  (smaller, larger) = (tallies[..at], tallies[at + 1..])
  (smaller.is_empty() or smaller.any(tally => tally.is_judged()))
    and (larger.is_empty() or larger.any(tally => tally.is_judged()))
}

// Whether the small half of the range has a judged size, and whether the large half has. The middle
// size of an odd number is in neither half.
fn judged_halves(tallies: [Tally]) -> (Bool, Bool) {
  claim result == (is_judged_below_middle(tallies), is_judged_above_middle(tallies))
  claim if tallies.size >= 2 and tallies.all(tally => tally.wearers() >= 3) {
    result == (true, true)
  }

  half = tallies.size / 2
  (
    tallies[..half].any(tally => tally.is_judged()),
    tallies[tallies.size - half..].any(tally => tally.is_judged()),
  )
}

// Whether the complaint begins at some size and holds from there to the last. One wearer moves a
// share a long way, so a single dip is allowed, but a steady fall isn't. If only the last size has
// the complaint, it takes a steady rise to tell that from a flaw in that one size.
fn grows_toward_last(judged: [Tally], complaint: Complaint) -> Bool {
  claim if not judged.all(tally => tally.has(complaint)) {
    result == is_large_end_trend(judged, complaint)
  }

  first = judged.find_where(tally => tally.has(complaint)) else return false
  if judged.size < 3 or not judged[first..].all(tally => tally.has(complaint)) { return false }

  last = judged.size - 1
  (a, b, c) = (judged[last - 2], judged[last - 1], judged[last])
  if first == last { rises(a, b, c, complaint) } else { not rises(c, b, a, complaint) }
}

// How often the share goes up from one size to the next, and how often down.
fn count_steps(tallies: [Tally], complaint: Complaint) -> (Int, Int) {
  claim result == (climbs(tallies, complaint), drops(tallies, complaint))

  var ups = 0, downs = 0
  for i in 1..tallies.size {
    invariant ups == range_list(1, i).count(j => is_worse(tallies[j], tallies[j - 1], complaint))
    invariant downs == range_list(1, i).count(j => is_worse(tallies[j - 1], tallies[j], complaint))

    if has_smaller_share(tallies[i - 1], tallies[i], complaint) { ups += 1 }
    if has_smaller_share(tallies[i], tallies[i - 1], complaint) { downs += 1 }
  }

  (ups, downs)
}

fn rises(a: Tally, b: Tally, c: Tally, complaint: Complaint) -> Bool {
  has_smaller_share(a, b, complaint) and has_smaller_share(b, c, complaint)
}

fn has_smaller_share(a: Tally, b: Tally, complaint: Complaint) -> Bool {
  i128(a.count(complaint)) * b.wearers() < i128(b.count(complaint)) * a.wearers()
}

// ## The rules
// These follow NOTES.md, and use none of the code above, so that a slip there can't change them.

spec fn spread_by_the_rules(tallies: [Tally], complaint: Complaint) -> Spread? {
  judged = tallies.filter(tally => tally.wearers() >= 3)
  complaining = judged.count(tally => tally.has(complaint))
  if complaining == 0 { return none }
  if judged.size < 3 and judged.size < tallies.size { return :undecided }
  if complaining == judged.size {
    return if is_judged_on_both_sides(tallies) { :every_size } else { :undecided }
  }

  flawed = tallies.filter(tally => tally.has(complaint))
  fades_upward = drops(flawed, complaint) >= 2 and climbs(flawed, complaint) == 0
  fades_downward = climbs(flawed, complaint) >= 2 and drops(flawed, complaint) == 0
  if is_large_end_trend(judged, complaint) and not fades_upward {
    return if is_judged_above_middle(tallies) { :large_end } else { :undecided }
  }

  if is_small_end_trend(judged, complaint) and not fades_downward {
    return if is_judged_below_middle(tallies) { :small_end } else { :undecided }
  }

  if complaining > 1 { return :scattered }
  if has_unjudged_side(tallies, complaint) { :undecided } else { :one_size }
}

// There are sizes on one side of a size that has the complaint, and none of them is judged.
spec fn has_unjudged_side(tallies: [Tally], complaint: Complaint) -> Bool {
  opaque

  any i, flawed in tallies {
    flawed.has(complaint)
      and ((i > 0 and every j in 0..i { tallies[j].wearers() < 3 })
        or (i < tallies.size - 1 and every j in i + 1..tallies.size { tallies[j].wearers() < 3 }))
  }
}

spec fn is_judged_on_both_sides(tallies: [Tally]) -> Bool {
  is_judged_below_middle(tallies) and is_judged_above_middle(tallies)
}

// The middle of the range is at position `(size - 1) / 2`, which may lie between two sizes.
spec fn is_judged_below_middle(tallies: [Tally]) -> Bool {
  opaque

  any i, tally in tallies { 2 * i < tallies.size - 1 and tally.wearers() >= 3 }
}

spec fn is_judged_above_middle(tallies: [Tally]) -> Bool {
  opaque

  any i, tally in tallies { 2 * i > tallies.size - 1 and tally.wearers() >= 3 }
}

spec fn is_large_end_trend(judged: [Tally], complaint: Complaint) -> Bool {
  opaque

  n = judged.size
  n >= 3
    and (any first in 1..n { begins_at(judged, complaint, first) })
    and ends_as_a_trend(judged[n - 3], judged[n - 2], judged[n - 1], complaint)
}

spec fn is_small_end_trend(judged: [Tally], complaint: Complaint) -> Bool {
  opaque

  n = judged.size
  n >= 3
    and (any last in 0..n - 1 { ends_at(judged, complaint, last) })
    and ends_as_a_trend(judged[2], judged[1], judged[0], complaint)
}

spec fn begins_at(judged: [Tally], complaint: Complaint, first: Int) -> Bool {
  every i, tally in judged { tally.has(complaint) == (i >= first) }
}

spec fn ends_at(judged: [Tally], complaint: Complaint, last: Int) -> Bool {
  every i, tally in judged { tally.has(complaint) == (i <= last) }
}

// If only the end size has the complaint, its share has to rise steadily over the three sizes at
// that end. Otherwise it just mustn't fall steadily.
spec fn ends_as_a_trend(inner: Tally, middle: Tally, end: Tally, complaint: Complaint) -> Bool {
  if middle.has(complaint) {
    not (is_worse(inner, middle, complaint) and is_worse(middle, end, complaint))
  } else {
    is_worse(middle, inner, complaint) and is_worse(end, middle, complaint)
  }
}

// Whether a greater share of this size's wearers make the complaint than of that one's.
spec fn is_worse(this: Tally, that: Tally, complaint: Complaint) -> Bool {
  this.count(complaint) * that.wearers() > that.count(complaint) * this.wearers()
}

// How many steps up in size raise the complaint's share, and how many lower it.
spec fn climbs(tallies: [Tally], complaint: Complaint) -> Int {
  range_list(1, tallies.size).count(i => is_worse(tallies[i], tallies[i - 1], complaint))
}

spec fn drops(tallies: [Tally], complaint: Complaint) -> Int {
  range_list(1, tallies.size).count(i => is_worse(tallies[i - 1], tallies[i], complaint))
}

// Some size is free of the complaint, and each one that is is smaller than all those that have it.
spec fn is_confined_to_large_end(tallies: [Tally], complaint: Complaint) -> Bool {
  opaque

  (any tally in tallies { is_free_of(tally, complaint) }) and every i, free in tallies {
    every j, flawed in tallies {
      if is_free_of(free, complaint) and flawed.has(complaint) { i < j }
    }
  }
}

spec fn is_confined_to_small_end(tallies: [Tally], complaint: Complaint) -> Bool {
  opaque

  (any tally in tallies { is_free_of(tally, complaint) }) and every i, free in tallies {
    every j, flawed in tallies {
      if is_free_of(free, complaint) and flawed.has(complaint) { i > j }
    }
  }
}

// On each side of this position, the range ends or has a size that's free of the complaint.
spec fn is_seen_to_stop(tallies: [Tally], complaint: Complaint, position: Int) -> Bool {
  (position == 0 or any i, tally in tallies { i < position and is_free_of(tally, complaint) })
    and (position == tallies.size - 1
      or any i, tally in tallies { i > position and is_free_of(tally, complaint) })
}

spec fn is_free_of(tally: Tally, complaint: Complaint) -> Bool {
  tally.wearers() >= 3 and not tally.has(complaint)
}

spec fn movements_by_the_rules(
  by_size: [List<Rating>],
  complaint: Complaint,
  spread: Spread,
) -> [Movement] {
  [Movement.standing, :reaching, :crawling].filter(movement => every other: Movement {
    times_by_the_rules(by_size, complaint, spread, movement)
      >= times_by_the_rules(by_size, complaint, spread, other)
  })
}

spec fn times_by_the_rules(
  by_size: [List<Rating>],
  complaint: Complaint,
  spread: Spread,
  movement: Movement,
) -> Int {
  range_list(0, by_size.size).sum(i => times_in(by_size, i, complaint, spread, movement))
}

spec fn times_in(
  by_size: [List<Rating>],
  position: Int,
  complaint: Complaint,
  spread: Spread,
  movement: Movement,
) -> Int {
  ratings = by_size.get(position) else return 0
  if not is_where_to_look(tallies_of(by_size), position, complaint, spread) { return 0 }
  ratings.count(rating => complains(rating, complaint, movement))
}

spec fn is_where_to_look(
  tallies: [Tally],
  position: Int,
  complaint: Complaint,
  spread: Spread,
) -> Bool {
  tallies.get(position) is some(here) and here.wearers() >= 3 and match spread {
    :one_size => here.has(complaint)
    :large_end => any i, tally in tallies { i <= position and tally.has(complaint) }
    :small_end => any i, tally in tallies { i >= position and tally.has(complaint) }
    else => true
  }
}

// This wearer counts as making the complaint, and made it in this movement.
spec fn complains(rating: Rating, complaint: Complaint, movement: Movement) -> Bool {
  answer = match movement {
    :standing => rating.standing
    :reaching => rating.reaching
    :crawling => rating.crawling
  }

  binds = rating.standing == :tight or rating.reaching == :tight or rating.crawling == :tight
  if complaint == :tight { answer == :tight } else { answer == :loose and not binds }
}

// Some wearer of a judged size made the complaint in this movement. If one size or one end is
// blamed, it's a size that has the complaint.
spec fn is_felt(
  by_size: [List<Rating>],
  complaint: Complaint,
  spread: Spread,
  movement: Movement,
) -> Bool {
  any ratings in by_size {
    ratings.size >= 3
      and (if spread is :one_size | :large_end | :small_end {
        tally.overall(ratings).has(complaint)
      })
      and any rating in ratings { complains(rating, complaint, movement) }
  }
}

// ## Proofs

// Whichever movements its wearers complain in, an area has the same findings, in the same places.
pub proof fn movements_change_no_finding(these: [List<Rating>], those: [List<Rating>]) {
  require tallies_of(these) == tallies_of(those)
  claim match (judge(these), judge(those)) {
    (:flawed(ours), :flawed(theirs)) =>
      ours.map(it => (it.complaint, it.spread)) == theirs.map(it => (it.complaint, it.spread))
    (ours, theirs) => ours == theirs
  }
}

// While some size isn't judged, the basic pattern is blamed just when three sizes have the
// complaint, on both sides of the middle, and none is free of it.
pub proof fn provisional_basic_pattern(tallies: [Tally], complaint: Complaint) {
  require tallies.any(tally => tally.wearers() < 3)

  spec is_widespread = tallies.count(tally => tally.has(complaint)) >= 3
    and is_judged_on_both_sides(tallies)
    and not tallies.any(tally => is_free_of(tally, complaint))
  claim (spread_of(tallies, complaint) == :every_size) == is_widespread
}

proof fn trends_are_confined(tallies: [Tally], complaint: Complaint) {
  spec judged = tallies.filter(tally => tally.wearers() >= 3)
  claim if is_large_end_trend(judged, complaint) { is_confined_to_large_end(tallies, complaint) }
  claim if is_small_end_trend(judged, complaint) { is_confined_to_small_end(tallies, complaint) }
}

proof fn ends_mirror_each_other(judged: [Tally], complaint: Complaint) {
  claim is_large_end_trend(judged.reversed(), complaint) == is_small_end_trend(judged, complaint)

  // A complaint that begins at a size in one order ends at that size in the other.
  (n, mirrored) = (judged.size, judged.reversed())
  prove every i in 0..n { judged[i] == mirrored[n - 1 - i] }
  prove every first in 1..n {
    begins_at(mirrored, complaint, first) == ends_at(judged, complaint, n - 1 - first)
  }

  prove every last in 0..n - 1 {
    ends_at(judged, complaint, last) == begins_at(mirrored, complaint, n - 1 - last)
  }
}

spec fn differ_only_in_unjudged_sizes(these: [Tally], those: [Tally]) -> Bool {
  these.size == those.size and every i in 0..these.size {
    these[i] == those[i] or (these[i].wearers() < 3 and those[i].wearers() < 3)
  }
}

spec fn agree_in_judged_sizes(these: [List<Rating>], those: [List<Rating>]) -> Bool {
  these.size == those.size and every i, ratings in these {
    ratings == those[i] or (ratings.size < 3 and those[i].size < 3)
  }
}

// Whatever is said in the sizes that aren't judged, the verdict is the same, with the movements
// that it names.
pub proof fn unjudged_sizes_change_no_verdict(these: [List<Rating>], those: [List<Rating>]) {
  require agree_in_judged_sizes(these, those)
  claim judge(these) == judge(those)

  unjudged_sizes_change_no_placing(tallies_of(these), tallies_of(those))
  if spread_of(tallies_of(these), :tight) is some(spread) {
    unjudged_sizes_name_no_movement(these, those, :tight, spread)
  }

  if spread_of(tallies_of(these), :loose) is some(spread) {
    unjudged_sizes_name_no_movement(these, those, :loose, spread)
  }
}

proof fn unjudged_sizes_name_no_movement(
  these: [List<Rating>],
  those: [List<Rating>],
  complaint: Complaint,
  spread: Spread,
) {
  require agree_in_judged_sizes(these, those)
  claim movements_by_the_rules(these, complaint, spread)
    == movements_by_the_rules(those, complaint, spread)

  prove every i in 0..these.size {
    tallies_of(these)[i].has(complaint) == tallies_of(those)[i].has(complaint)
  }

  prove every i in 0..these.size {
    is_where_to_look(tallies_of(these), i, complaint, spread)
      == is_where_to_look(tallies_of(those), i, complaint, spread)
  }

  prove every movement: Movement {
    every i in 0..these.size {
      times_in(these, i, complaint, spread, movement)
        == times_in(those, i, complaint, spread, movement)
    }
  }

  prove every movement: Movement {
    times_by_the_rules(these, complaint, spread, movement)
      == times_by_the_rules(those, complaint, spread, movement)
  }
}

// Sizes that aren't judged change neither where a complaint is placed, nor which sizes a verdict
// names. Tallies have no movements, so this says nothing of those.
pub proof fn unjudged_sizes_change_no_placing(these: [Tally], those: [Tally]) {
  require differ_only_in_unjudged_sizes(these, those)
  claim every complaint: Complaint { spread_of(these, complaint) == spread_of(those, complaint) }
  claim every i, tally in these {
    tally.is_split() == those[i].is_split()
      and every complaint: Complaint { tally.has(complaint) == those[i].has(complaint) }
  }

  same_sizes_are_judged(these, those)
  prove judged_halves(these) == judged_halves(those)
  prove has_unjudged_side(these, :tight) == has_unjudged_side(those, :tight)
  prove has_unjudged_side(these, :loose) == has_unjudged_side(those, :loose)
  prove spread_of(these, :tight) == spread_of(those, :tight)
  prove spread_of(these, :loose) == spread_of(those, :loose)
}

proof fn same_sizes_are_judged(these: [Tally], those: [Tally]) {
  require differ_only_in_unjudged_sizes(these, those)
  claim identical(judged_among(these), judged_among(those))
  claim identical(
    these.filter(tally => tally.has(:tight)),
    those.filter(tally => tally.has(:tight)),
  )
  claim identical(
    these.filter(tally => tally.has(:loose)),
    those.filter(tally => tally.has(:loose)),
  )

  if these.size > 0 {
    same_sizes_are_judged(these[..these.size - 1], those[..those.size - 1])
  }
}
