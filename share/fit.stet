// What a wearer reports, and how their three movements come down to one answer for an area.
import ./jacket { AreaName, Note, Sheet, SizeName }
import ./size_chart { Measured, SizeChart }

pub table Fit | label: Str {
  tight       | "Tight"
  right       | "Right"
  loose       | "Loose"
}

pub table Movement | label: Str {
  standing         | "Standing"
  reaching         | "Reaching"
  crawling         | "Crawling"
}

pub data Rating { key area: AreaName, standing: Fit, reaching: Fit, crawling: Fit, note: Note = "" }

// `measurements` is empty on a revision that has no size chart.
pub data Report { size: SizeName, ratings: List<Rating>, measurements: List<Measured> = [] }

// Why a cutter has left a fitting out of the results.
pub type Reason = Text
  where not it.is_blank() and it.char_count() <= 200, "Give a reason, in up to 200 characters."

pub fn Rating.during(self, movement: Movement) -> Fit {
  match movement {
    :standing => @standing
    :reaching => @reaching
    :crawling => @crawling
  }
}

// A jacket that binds in any movement is a danger, however loosely it hangs in the others.
pub fn Rating.overall(self) -> Fit {
  claim (result == :tight) == (@standing == :tight or @reaching == :tight or @crawling == :tight)
  claim (result == :right) == (@standing == :right and @reaching == :right and @crawling == :right)

  fits = [@standing, @reaching, @crawling]
  if fits.has(:tight) { :tight } else if fits.has(:loose) { :loose } else { :right }
}

pub fn Report.rating_of(self, area: Str) -> Rating? {
  @ratings.first_where(rating => rating.area == area)
}

// Whether this has just the chart's measurements, in its order and its unit, or none without a
// chart.
pub fn Report.is_measured_for(self, chart: SizeChart?) -> Bool {
  claim result == has_measurements_for(self, chart)

  chart?.asks_for(@measurements.map(it => (Text(it.name), it.unit))) else @measurements.is_empty()
}

spec fn has_measurements_for(report: Report, chart: SizeChart?) -> Bool {
  opaque

  asked = chart else return report.measurements.is_empty()
  report.measurements.size == asked.measurements.size and every i, taken in report.measurements {
    taken.name == asked.measurements[i].name and taken.unit == asked.unit
  }
}

// Whether this names one of the sheet's sizes, rates just its areas, in their order, and has the
// measurements that it asks for.
pub fn Report.follows(self, sheet: Sheet) -> Bool {
  spec has_listed_size = any size in sheet.sizes { size == @size }
  spec has_listed_areas = @ratings.size == sheet.areas.size
    and every i, rating in @ratings { rating.area == sheet.areas[i].name }
  claim result == (has_listed_size and has_listed_areas and has_measurements_for(self, sheet.chart))

  sheet.sizes.has(@size)
    and @ratings.map(rating => rating.area) == sheet.areas.map(area => area.name)
    and @is_measured_for(sheet.chart)
}

// ## Proofs

// A report that's been accepted can't count in two sizes or twice for an area, and an area's
// position finds the same rating as its name does.
pub proof fn counts_once(report: Report, sheet: Sheet, position: Int) {
  require report.follows(sheet) and 0 <= position < sheet.areas.size

  spec area = sheet.areas[position].name
  claim sheet.sizes.count(size => size == report.size) == 1
  claim report.ratings.count(rating => rating.area == area) == 1
  claim report.rating_of(area) == report.ratings[position]
}
