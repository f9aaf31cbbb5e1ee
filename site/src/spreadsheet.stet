// A revision's fittings as CSV, with a row for each wearer and area.
import csv
import ../../share/size_chart { SizeChart }
import ../../src/review { ListedFitting }
import ./size_wording

// Excel needs this to read the file as UTF-8.
const byte_order_mark = "\u{feff}"

const headings: List<Text> = [
  "Wearer", "Size", "Area", "Standing", "Reaching", "Crawling", "Counts as", "Note", "Set aside",
]

pub fn of(fittings: [ListedFitting], chart: SizeChart?) -> Text {
  // These columns are marked as words, or a spreadsheet would take a size such as 10-12 for a date.
  // The chart's come after them, so that its numbers stay numbers.
  var sheet = csv.Writer.for_people(',', List.filled(headings.size, csv.ColumnFormat.words))
  sheet.write_row(headings + chart_headings(chart))
  for fitting in fittings {
    var charted =
      fitting.report.measurements.map(it => Text(it.length.text().without_trailing_zeros()))
    if chart is not none { charted.push(fitting.inclusion.label) }
    for rating in fitting.report.ratings {
      var cells: List<Text> = [
        fitting.wearer,
        fitting.report.size,
        rating.area,
        rating.standing.name,
        rating.reaching.name,
        rating.crawling.name,
        rating.overall().name,
        rating.note,
        if fitting.set_aside is some(reason) { Text(reason) } else { "" },
      ]
      cells.extend(charted)
      sheet.write_row(cells)
    }
  }

  "{byte_order_mark}{sheet.take_text()}"
}

fn chart_headings(chart: SizeChart?) -> List<Text> {
  charted = chart else return []
  charted.measurements.map(it => size_wording.heading(it, charted.unit)) + ["In the results"]
}
