// Naming the movement in which a complaint is made most, once the complaint has been placed.
// `by_size` has each size's ratings of one area, from the smallest size to the largest.
import ../fit { Movement, Rating }
import ../tally { Complaint, Tally, tallies_of }
import ./naming_rules {
  is_felt, is_where_to_look, movements_by_the_rules, times_by_the_rules, times_in,
}
import ./placing { Spread, spread_of }

// The movements in which a finding's complaint is made most, in the order of `Movement`.
pub fn most_often(by_size: [List<Rating>], complaint: Complaint, spread: Spread) -> List<Movement> {
  proved require spread_of(tallies_of(by_size), complaint) == spread
  claim result == movements_by_the_rules(by_size, complaint, spread)
  claim not result.is_empty()
  claim every movement in result { is_felt(by_size, complaint, spread, movement) }

  standing = times_made(by_size, complaint, spread, :standing)
  reaching = times_made(by_size, complaint, spread, :reaching)
  crawling = times_made(by_size, complaint, spread, :crawling)
  most = max(standing, max(reaching, crawling))

  // Some size has the complaint, so the movements can't all tie at nothing.
  prove any ratings in by_size { tally.overall(ratings).has(complaint) }
  prove any movement: Movement { is_felt(by_size, complaint, spread, movement) }
  Movement.all.filter(movement => [standing, reaching, crawling][Int(movement)] == most)
}

// How many of the wearers who count as making a finding's complaint made it in this movement.
fn times_made(
  by_size: [List<Rating>],
  complaint: Complaint,
  spread: Spread,
  movement: Movement,
) -> Int {
  proved require spread_of(tallies_of(by_size), complaint) == spread
  claim result == times_by_the_rules(by_size, complaint, spread, movement)
  claim result >= 0 and (result > 0) == is_felt(by_size, complaint, spread, movement)

  var times = 0
  for i, ratings in by_size {
    invariant times == range_list(0, i).sum(j => times_in(by_size, j, complaint, spread, movement))
    invariant times >= 0 and (times > 0) == is_felt(by_size[..i], complaint, spread, movement)

    prove is_looked_in(tally.overall(ratings), complaint, spread)
      == is_where_to_look(tallies_of(by_size), i, complaint, spread)
    if not is_looked_in(tally.overall(ratings), complaint, spread) { continue }
    times += ratings.count(
      it => it.overall() == complaint.fit and it.during(movement) == complaint.fit
    )
  }

  times
}

// A complaint that grows toward an end is in each judged size from where it begins, and no other.
fn is_looked_in(tally: Tally, complaint: Complaint, spread: Spread) -> Bool {
  match spread {
    :one_size | :large_end | :small_end => tally.has(complaint)
    :every_size | :scattered | :undecided => tally.is_judged()
  }
}
