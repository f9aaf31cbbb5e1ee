// The rules in NOTES.md under "Placing a complaint", as formulas for the claims in placing.stet.
// They call none of its code, even where that looks the same, so a slip there can't change them.
import ../tally { Complaint, Tally }
import ./placing { Spread }

pub spec fn spread_by_the_rules(tallies: [Tally], complaint: Complaint) -> Spread? {
  judged = tallies.filter(tally => tally.wearers() >= 3)
  complaining = judged.count(tally => tally.has(complaint))
  if complaining == 0 { return none }
  if judged.size < 3 and judged.size < tallies.size { return :undecided }
  if complaining == judged.size {
    return if is_judged_on_both_sides(tallies) { :every_size } else { :undecided }
  }

  flawed = tallies.filter(tally => tally.has(complaint))
  fades_upward = drops(flawed, complaint) >= 2 and climbs(flawed, complaint) == 0
  fades_downward = climbs(flawed, complaint) >= 2 and drops(flawed, complaint) == 0
  if is_large_end_trend(judged, complaint) and not fades_upward {
    return if is_judged_above_middle(tallies) { :large_end } else { :undecided }
  }

  if is_small_end_trend(judged, complaint) and not fades_downward {
    return if is_judged_below_middle(tallies) { :small_end } else { :undecided }
  }

  if complaining > 1 { return :scattered }
  if has_unjudged_side(tallies, complaint) { :undecided } else { :one_size }
}

// There are sizes on one side of a size that has the complaint, and none of them is judged.
pub spec fn has_unjudged_side(tallies: [Tally], complaint: Complaint) -> Bool {
  opaque

  any i, flawed in tallies {
    flawed.has(complaint)
      and ((i > 0 and every j in 0..i { tallies[j].wearers() < 3 })
        or (i < tallies.size - 1 and every j in i + 1..tallies.size { tallies[j].wearers() < 3 }))
  }
}

pub spec fn is_judged_on_both_sides(tallies: [Tally]) -> Bool {
  is_judged_below_middle(tallies) and is_judged_above_middle(tallies)
}

// The middle of the range is at position `(size - 1) / 2`, which may lie between two sizes.
pub spec fn is_judged_below_middle(tallies: [Tally]) -> Bool {
  opaque

  any i, tally in tallies { 2 * i < tallies.size - 1 and tally.wearers() >= 3 }
}

pub spec fn is_judged_above_middle(tallies: [Tally]) -> Bool {
  opaque

  any i, tally in tallies { 2 * i > tallies.size - 1 and tally.wearers() >= 3 }
}

pub spec fn is_large_end_trend(judged: [Tally], complaint: Complaint) -> Bool {
  opaque

  n = judged.size
  n >= 3
    and (any first in 1..n { begins_at(judged, complaint, first) })
    and ends_as_a_trend(judged[n - 3], judged[n - 2], judged[n - 1], complaint)
}

pub spec fn is_small_end_trend(judged: [Tally], complaint: Complaint) -> Bool {
  opaque

  n = judged.size
  n >= 3
    and (any last in 0..n - 1 { ends_at(judged, complaint, last) })
    and ends_as_a_trend(judged[2], judged[1], judged[0], complaint)
}

spec fn begins_at(judged: [Tally], complaint: Complaint, first: Int) -> Bool {
  every i, tally in judged { tally.has(complaint) == (i >= first) }
}

spec fn ends_at(judged: [Tally], complaint: Complaint, last: Int) -> Bool {
  every i, tally in judged { tally.has(complaint) == (i <= last) }
}

// If only the end size has the complaint, its share has to rise steadily over the three sizes at
// that end. Otherwise it just mustn't fall steadily.
spec fn ends_as_a_trend(inner: Tally, middle: Tally, end: Tally, complaint: Complaint) -> Bool {
  if middle.has(complaint) {
    not (is_worse(inner, middle, complaint) and is_worse(middle, end, complaint))
  } else {
    is_worse(middle, inner, complaint) and is_worse(end, middle, complaint)
  }
}

// Whether a greater share of this size's wearers make the complaint than of that one's.
pub spec fn is_worse(this: Tally, that: Tally, complaint: Complaint) -> Bool {
  this.count(complaint) * that.wearers() > that.count(complaint) * this.wearers()
}

// How many steps up in size raise the complaint's share, and how many lower it.
pub spec fn climbs(tallies: [Tally], complaint: Complaint) -> Int {
  range_list(1, tallies.size).count(i => is_worse(tallies[i], tallies[i - 1], complaint))
}

pub spec fn drops(tallies: [Tally], complaint: Complaint) -> Int {
  range_list(1, tallies.size).count(i => is_worse(tallies[i - 1], tallies[i], complaint))
}

// ## For the claims that stand beside those rules

// Some size is free of the complaint, and each one that is is smaller than all those that have it.
pub spec fn is_confined_to_large_end(tallies: [Tally], complaint: Complaint) -> Bool {
  opaque

  (any tally in tallies { is_free_of(tally, complaint) }) and every i, free in tallies {
    every j, flawed in tallies {
      if is_free_of(free, complaint) and flawed.has(complaint) { i < j }
    }
  }
}

pub spec fn is_confined_to_small_end(tallies: [Tally], complaint: Complaint) -> Bool {
  opaque

  (any tally in tallies { is_free_of(tally, complaint) }) and every i, free in tallies {
    every j, flawed in tallies {
      if is_free_of(free, complaint) and flawed.has(complaint) { i > j }
    }
  }
}

// On each side of this position, the range ends or has a size that's free of the complaint.
pub spec fn is_seen_to_stop(tallies: [Tally], complaint: Complaint, position: Int) -> Bool {
  (position == 0 or any i, tally in tallies { i < position and is_free_of(tally, complaint) })
    and (position == tallies.size - 1
      or any i, tally in tallies { i > position and is_free_of(tally, complaint) })
}

pub spec fn is_free_of(tally: Tally, complaint: Complaint) -> Bool {
  tally.wearers() >= 3 and not tally.has(complaint)
}

pub spec fn differ_only_in_unjudged_sizes(these: [Tally], those: [Tally]) -> Bool {
  these.size == those.size and every i in 0..these.size {
    these[i] == those[i] or (these[i].wearers() < 3 and those[i].wearers() < 3)
  }
}

// ## Lemmas

pub proof fn trends_are_confined(tallies: [Tally], complaint: Complaint) {
  spec judged = tallies.filter(tally => tally.wearers() >= 3)
  claim if is_large_end_trend(judged, complaint) { is_confined_to_large_end(tallies, complaint) }
  claim if is_small_end_trend(judged, complaint) { is_confined_to_small_end(tallies, complaint) }
}

pub proof fn ends_mirror_each_other(judged: [Tally], complaint: Complaint) {
  claim is_large_end_trend(judged.reversed(), complaint) == is_small_end_trend(judged, complaint)

  // A complaint that begins at a size in one order ends at that size in the other.
  (n, mirrored) = (judged.size, judged.reversed())
  prove every i in 0..n { judged[i] == mirrored[n - 1 - i] }
  prove every first in 1..n {
    begins_at(mirrored, complaint, first) == ends_at(judged, complaint, n - 1 - first)
  }

  prove every last in 0..n - 1 {
    ends_at(judged, complaint, last) == begins_at(mirrored, complaint, n - 1 - last)
  }
}
