// Whether a fitting is counted in the results, and if not, why.
import ./fit { Report }
import ./jacket { Sheet }
import ./size_chart

pub table Inclusion | label: Str       | is_counted: Bool {
  counted           | "Counted"        | true
  counted_anyway    | "Counted anyway" | true
  wrong_size        | "Wrong size"     | false
  no_size           | "No size suits"  | false
  set_aside         | "Set aside"      | false
}

// `is_chosen` says that a cutter has chosen to count it anyway.
pub fn of(report: Report, sheet: Sheet, is_set_aside: Bool, is_chosen: Bool) -> Inclusion {
  claim (result == :set_aside) == is_set_aside
  claim (result == :counted) == (not is_set_aside and is_suited(report, sheet, report.size))
  claim (result == :counted_anyway)
    == (not is_set_aside and is_chosen and not is_suited(report, sheet, report.size))
  claim if result == :wrong_size {
    any size in sheet.sizes { is_suited(report, sheet, size) }
  }

  claim if result == :no_size {
    every size in sheet.sizes { not is_suited(report, sheet, size) }
  }

  if is_set_aside { return :set_aside }
  if not is_off_chart(report, sheet) { return :counted }
  if is_chosen { return :counted_anyway }
  has_a_size = sheet.chart is some(chart)
    and not chart.sizes_suiting(sheet.sizes, report.measurements).is_empty()
  if has_a_size { :wrong_size } else { :no_size }
}

// Whether the size that was worn doesn't suit its wearer. Only such a fitting can be counted
// anyway. That goes for one that's set aside too, whose Inclusion says nothing of the chart.
pub fn is_off_chart(report: Report, sheet: Sheet) -> Bool {
  claim result == not is_suited(report, sheet, report.size)

  sheet.chart is some(chart) and not chart.suits(report.size, report.measurements)
}

// Without a chart, any size suits anyone.
pub spec fn is_suited(report: Report, sheet: Sheet, size: Str) -> Bool {
  if sheet.chart is some(chart) {
    size_chart.lies_in_ranges(chart, size, report.measurements)
  } else {
    true
  }
}
