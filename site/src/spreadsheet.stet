// A revision's fittings as CSV, with a row for each wearer and area.
import csv
import ../../src/review { ListedFitting }

// Excel needs this to read the file as UTF-8.
const byte_order_mark = "\u{feff}"

const headings: List<Text> = [
  "Wearer", "Size", "Area", "Standing", "Reaching", "Crawling", "Counts as", "Note", "Set aside",
]

pub fn of(fittings: [ListedFitting]) -> Text {
  // Each column is marked as words, or a spreadsheet would take a size such as 10-12 for a date.
  var sheet = csv.Writer.for_people(',', List.filled(headings.size, csv.ColumnFormat.words))
  sheet.write_row(headings)
  for fitting in fittings {
    for rating in fitting.report.ratings {
      sheet.write_row([
        fitting.wearer,
        fitting.report.size,
        rating.area,
        rating.standing.name,
        rating.reaching.name,
        rating.crawling.name,
        rating.overall().name,
        rating.note,
        if fitting.set_aside is some(reason) { Text(reason) } else { "" },
      ])
    }
  }

  "{byte_order_mark}{sheet.take_text()}"
}
