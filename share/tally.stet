// Counting wearers, for one area in one size.
import ./fit { Fit, Movement, Rating, Report }

// A size is judged once it has this many wearers. Until then it supports no verdict.
pub const min_wearers = 3

pub table Complaint | label: Str | fit: Fit {
  tight             | "Tight"    | :tight
  loose             | "Loose"    | :loose
}

pub data Tally { tight: Size = 0, right: Size = 0, loose: Size = 0 }

pub fn Tally.new(fits: [Fit]) -> Tally {
  claim result.wearers() == fits.size
  claim result.tight == fits.count(it => it == :tight)
  claim result.right == fits.count(it => it == :right)
  claim result.loose == fits.count(it => it == :loose)

  Tally {
    tight: fits.count(it => it == :tight),
    right: fits.count(it => it == :right),
    loose: fits.count(it => it == :loose),
  }
}

// What each wearer of one size said of the area at this position on the sheet.
pub fn ratings_in(reports: [Report], size: Str, area: Size) -> List<Rating> {
  require reports.all(report => area < report.ratings.size)

  claim identical(result, said_in(reports, size, area))
  claim is_tally_of(overall(result), reports, size, area)

  var said = List<Rating>()
  for i, report in reports {
    invariant identical(said, said_in(reports[..i], size, area))
    invariant is_tally_of(overall(said), reports[..i], size, area)

    if report.size == size { said.push(report.ratings[area]) }
  }

  said
}

pub spec fn said_in(reports: [Report], size: Str, area: Int) -> [Rating] {
  reports.filter(it => it.size == size).filter_map(it => it.ratings.get(area))
}

pub fn overall(ratings: [Rating]) -> Tally {
  claim result.wearers() == ratings.size

  Tally(ratings.map(rating => rating.overall()))
}

pub fn tallies_of(by_size: [List<Rating>]) -> List<Tally> {
  by_size.map(ratings => overall(ratings))
}

// Each wearer of the size counts once: as tight if any movement was, as right if all three were,
// and otherwise as loose.
pub spec fn is_tally_of(counted: Tally, reports: [Report], size: Str, area: Int) -> Bool {
  counted.tight + counted.right + counted.loose == reports.count(it => it.size == size)
    and counted.tight == reports.count(it => it.size == size and binds(it.ratings.get(area)))
    and counted.right == reports.count(it => it.size == size and is_easy(it.ratings.get(area)))
}

spec fn binds(rating: Rating?) -> Bool {
  rating is some(it) and (it.standing == :tight or it.reaching == :tight or it.crawling == :tight)
}

spec fn is_easy(rating: Rating?) -> Bool {
  rating is some(it) and it.standing == :right and it.reaching == :right and it.crawling == :right
}

// Counts an area among the wearers of one size, each as what they said of one movement.
pub fn during(movement: Movement, reports: [Report], size: Str, area: Size) -> Tally {
  require reports.all(report => area < report.ratings.size)

  claim is_tally_during(result, movement, reports, size, area)

  worn = reports.filter(report => report.size == size)
  Tally(worn.map(report => report.ratings[area].during(movement)))
}

pub spec fn is_tally_during(
  counted: Tally,
  movement: Movement,
  reports: [Report],
  size: Str,
  area: Int,
) -> Bool {
  counted.tight == reports.count(it => it.size == size and said(it, area, movement) == :tight)
    and counted.right == reports.count(it => it.size == size and said(it, area, movement) == :right)
    and counted.loose == reports.count(it => it.size == size and said(it, area, movement) == :loose)
}

spec fn said(report: Report, area: Int, movement: Movement) -> Fit? {
  rating = try report.ratings.get(area)
  match movement {
    :standing => rating.standing
    :reaching => rating.reaching
    :crawling => rating.crawling
  }
}

pub fn Tally.wearers(self) -> Int {
  claim result == @tight + @right + @loose

  Int(@tight) + @right + @loose
}

pub fn Tally.is_judged(self) -> Bool {
  claim result == (@tight + @right + @loose >= 3)

  @wearers() >= min_wearers
}

pub fn Tally.count(self, complaint: Complaint) -> Size {
  claim result == if complaint == :tight { @tight } else { @loose }

  match complaint {
    :tight => @tight
    :loose => @loose
  }
}

// A size has a complaint if it's judged, and at least half of its wearers make it.
pub fn Tally.has(self, complaint: Complaint) -> Bool {
  claim if @tight + @right + @loose < 3 {
    not result
  } else if complaint == :tight {
    result == (@tight >= @right + @loose)
  } else {
    result == (@loose >= @right + @tight)
  }

  @is_judged() and 2 * Int(@count(complaint)) >= @wearers()
}

// A size is split if fewer than half of its wearers count as right, and yet it has no complaint.
pub fn Tally.is_split(self) -> Bool {
  claim result
    == (@tight + @right + @loose >= 3
      and @tight < @right + @loose
      and @loose < @right + @tight
      and @right < @tight + @loose)

  @is_judged() and not @has(:tight) and not @has(:loose) and 2 * Int(@right) < @wearers()
}
