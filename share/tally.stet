// Counting wearers, for one area in one size.
import ./fit { Fit, Rating, Report }

// A size with fewer wearers supports no verdict.
pub const min_wearers = 3

pub table Complaint | label: Str {
  tight             | "Tight"
  loose             | "Loose"
}

pub data Tally { tight: Size = 0, right: Size = 0, loose: Size = 0 }

pub fn Tally.new(fits: [Fit]) -> Tally {
  claim result.wearers() == fits.size

  Tally {
    tight: fits.count(it => it == :tight),
    right: fits.count(it => it == :right),
    loose: fits.count(it => it == :loose),
  }
}

// Counts the area at this position on the sheet, among the wearers of one size.
pub fn of_size(reports: [Report], size: Str, area: Size) -> Tally {
  require reports.all(report => area < report.ratings.size)

  // Each wearer counts once, and as tight just if some movement was.
  claim result.wearers() == reports.count(report => report.size == size)
  claim result.tight
    == reports.count(report => report.size == size and binds(report.ratings.get(area)))

  Tally(reports.filter(report => report.size == size).map(report => report.ratings[area].overall()))
}

spec fn binds(rating: Rating?) -> Bool {
  rating is some(it) and (it.standing == :tight or it.reaching == :tight or it.crawling == :tight)
}

pub fn Tally.wearers(self) -> Int { Int(@tight) + @right + @loose }

pub fn Tally.has_enough(self) -> Bool { @wearers() >= min_wearers }

pub fn Tally.count(self, complaint: Complaint) -> Size {
  match complaint {
    :tight => @tight
    :loose => @loose
  }
}

// A size has a complaint if at least half of its wearers make it, and there are enough of them.
pub fn Tally.has(self, complaint: Complaint) -> Bool {
  claim if @tight + @right + @loose < 3 {
    not result
  } else if complaint == :tight {
    result == (@tight >= @right + @loose)
  } else {
    result == (@loose >= @right + @tight)
  }

  @has_enough() and 2 * Int(@count(complaint)) >= @wearers()
}
