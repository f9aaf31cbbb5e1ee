// The verdict on one area, which tells a flaw in the basic pattern from a flaw in certain sizes.
// There are three steps, and NOTES.md has the rules for each:
// 1. tally.stet counts each size's wearers, and says whether it's judged and has a complaint.
// 2. verdict/placing.stet says how each complaint lies across the sizes.
// 3. verdict/naming.stet finds the movement in which it's made most.
import ./fit { Movement, Rating }
import ./tally { Complaint, tallies_of }
import ./verdict/naming { most_often }
import ./verdict/naming_rules { agree_in_judged_sizes, is_felt, movements_by_the_rules }
import ./verdict/placing { Spread, judged_among, spread_of }

// `movements` are those in which the complaint is made most, so there are several if they tie.
pub data Finding { complaint: Complaint, spread: Spread, movements: List<Movement> }

// An area can have two findings, as when it's loose in the small sizes and tight in the large ones.
// It's `split` if it has none, but some size is split. A flawed area may have split sizes too.
pub type Verdict = too_few_wearers | fits | split | flawed(List<Finding>)

// `by_size` has each size's ratings, one from each of its wearers, from the smallest size up.
pub fn judge(by_size: [List<Rating>]) -> Verdict {
  spec tallies = tallies_of(by_size)
  claim (result is :too_few_wearers) == every tally in tallies { tally.wearers() < 3 }

  // A jacket that binds or hangs loose in some size is never passed as fitting.
  claim (result is :flawed(_)) == any tally in tallies { tally.has(:tight) or tally.has(:loose) }

  // Nor is one that most of a judged size's wearers found wrong, whichever way.
  claim if result is :fits {
    every tally in tallies {
      tally.wearers() < 3 or tally.right >= tally.tight + tally.loose
    }
  }

  claim (result is :split)
    == (result is not :flawed(_) and any tally in tallies { tally.is_split() })

  // This makes what's claimed of `spread_of` true of each finding.
  claim if result is :flawed(found) {
    every finding in found { spread_of(tallies, finding.complaint) == finding.spread }
  }

  // Each complaint that some size has gets one finding, even if the area has both.
  claim if result is :flawed(found) {
    every complaint: Complaint {
      found.count(it => it.complaint == complaint)
        == Int(tallies.any(tally => tally.has(complaint)))
    }
  }

  // This says which movements a finding names in every case.
  claim if result is :flawed(found) {
    every finding in found {
      finding.movements == movements_by_the_rules(by_size, finding.complaint, finding.spread)
    }
  }

  // The cutter is always given a movement, and never sent to alter for one in which nobody made
  // that complaint.
  claim if result is :flawed(found) {
    every finding in found {
      not finding.movements.is_empty() and every movement in finding.movements {
        is_felt(by_size, finding.complaint, finding.spread, movement)
      }
    }
  }

  counted = tallies_of(by_size)
  if judged_among(counted).is_empty() { return :too_few_wearers }
  var findings = List<Finding>()
  if spread_of(counted, :tight) is some(spread) {
    movements = most_often(by_size, :tight, spread)
    findings.push(Finding { complaint: :tight, spread, movements })
  }

  if spread_of(counted, :loose) is some(spread) {
    movements = most_often(by_size, :loose, spread)
    findings.push(Finding { complaint: :loose, spread, movements })
  }

  if not findings.is_empty() { return :flawed(findings) }
  if counted.any(tally => tally.is_split()) { :split } else { :fits }
}

// ## Proofs

// Whichever movements its wearers complain in, an area has the same findings, in the same places.
pub proof fn movements_change_no_finding(these: [List<Rating>], those: [List<Rating>]) {
  require tallies_of(these) == tallies_of(those)
  claim match (judge(these), judge(those)) {
    (:flawed(ours), :flawed(theirs)) =>
      ours.map(it => (it.complaint, it.spread)) == theirs.map(it => (it.complaint, it.spread))
    (ours, theirs) => ours == theirs
  }
}

// Whatever is said in the sizes that aren't judged, the verdict is the same, with the movements
// that it names.
pub proof fn unjudged_sizes_change_no_verdict(these: [List<Rating>], those: [List<Rating>]) {
  require agree_in_judged_sizes(these, those)
  claim judge(these) == judge(those)

  placing.unjudged_sizes_change_no_placing(tallies_of(these), tallies_of(those))
  if spread_of(tallies_of(these), :tight) is some(spread) {
    naming_rules.unjudged_sizes_name_no_movement(these, those, :tight, spread)
  }

  if spread_of(tallies_of(these), :loose) is some(spread) {
    naming_rules.unjudged_sizes_name_no_movement(these, those, :loose, spread)
  }
}
