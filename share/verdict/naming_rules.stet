// The rules in NOTES.md under "Naming the movement", as formulas for the claims in naming.stet.
// They call none of its code, even where that looks the same, so a slip there can't change them.
import ../fit { Movement, Rating }
import ../tally { Complaint, Tally, tallies_of }
import ./placing { Spread }

pub spec fn movements_by_the_rules(
  by_size: [List<Rating>],
  complaint: Complaint,
  spread: Spread,
) -> [Movement] {
  [Movement.standing, :reaching, :crawling].filter(movement => every other: Movement {
    times_by_the_rules(by_size, complaint, spread, movement)
      >= times_by_the_rules(by_size, complaint, spread, other)
  })
}

pub spec fn times_by_the_rules(
  by_size: [List<Rating>],
  complaint: Complaint,
  spread: Spread,
  movement: Movement,
) -> Int {
  range_list(0, by_size.size).sum(i => times_in(by_size, i, complaint, spread, movement))
}

pub spec fn times_in(
  by_size: [List<Rating>],
  position: Int,
  complaint: Complaint,
  spread: Spread,
  movement: Movement,
) -> Int {
  ratings = by_size.get(position) else return 0
  if not is_where_to_look(tallies_of(by_size), position, complaint, spread) { return 0 }
  ratings.count(rating => complains(rating, complaint, movement))
}

pub spec fn is_where_to_look(
  tallies: [Tally],
  position: Int,
  complaint: Complaint,
  spread: Spread,
) -> Bool {
  tallies.get(position) is some(here) and here.wearers() >= 3 and match spread {
    :one_size => here.has(complaint)
    :large_end => any i, tally in tallies { i <= position and tally.has(complaint) }
    :small_end => any i, tally in tallies { i >= position and tally.has(complaint) }
    else => true
  }
}

// This wearer counts as making the complaint, and made it in this movement.
spec fn complains(rating: Rating, complaint: Complaint, movement: Movement) -> Bool {
  answer = match movement {
    :standing => rating.standing
    :reaching => rating.reaching
    :crawling => rating.crawling
  }

  binds = rating.standing == :tight or rating.reaching == :tight or rating.crawling == :tight
  if complaint == :tight { answer == :tight } else { answer == :loose and not binds }
}

// ## For the claims that stand beside those rules

// Some wearer of a judged size made the complaint in this movement. If one size or one end is
// blamed, it's a size that has the complaint.
pub spec fn is_felt(
  by_size: [List<Rating>],
  complaint: Complaint,
  spread: Spread,
  movement: Movement,
) -> Bool {
  any ratings in by_size {
    ratings.size >= 3
      and (if spread is :one_size | :large_end | :small_end {
        tally.overall(ratings).has(complaint)
      })
      and any rating in ratings { complains(rating, complaint, movement) }
  }
}

pub spec fn agree_in_judged_sizes(these: [List<Rating>], those: [List<Rating>]) -> Bool {
  these.size == those.size and every i, ratings in these {
    ratings == those[i] or (ratings.size < 3 and those[i].size < 3)
  }
}

// ## Lemmas

pub proof fn unjudged_sizes_name_no_movement(
  these: [List<Rating>],
  those: [List<Rating>],
  complaint: Complaint,
  spread: Spread,
) {
  require agree_in_judged_sizes(these, those)
  claim movements_by_the_rules(these, complaint, spread)
    == movements_by_the_rules(those, complaint, spread)

  prove every i in 0..these.size {
    tallies_of(these)[i].has(complaint) == tallies_of(those)[i].has(complaint)
  }

  prove every i in 0..these.size {
    is_where_to_look(tallies_of(these), i, complaint, spread)
      == is_where_to_look(tallies_of(those), i, complaint, spread)
  }

  prove every movement: Movement {
    every i in 0..these.size {
      times_in(these, i, complaint, spread, movement)
        == times_in(those, i, complaint, spread, movement)
    }
  }

  prove every movement: Movement {
    times_by_the_rules(these, complaint, spread, movement)
      == times_by_the_rules(those, complaint, spread, movement)
  }
}
