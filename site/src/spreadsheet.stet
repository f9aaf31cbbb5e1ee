// A revision's fittings as CSV, with a row for each wearer and area.
import csv
import ../../src/review { ListedFitting }

// Excel needs this to read the file as UTF-8.
const byte_order_mark = "\u{feff}"

pub fn of(fittings: [ListedFitting]) -> Text {
  var sheet = csv.Writer.for_people(',')
  sheet.write_row([
    "Wearer", "Size", "Area", "Standing", "Reaching", "Crawling", "Counts as", "Note", "Set aside",
  ])
  for fitting in fittings {
    for rating in fitting.report.ratings {
      sheet.write_row([
        fitting.wearer,
        fitting.report.size,
        rating.area,
        rating.standing.name,
        rating.reaching.name,
        rating.crawling.name,
        rating.overall().name,
        rating.note,
        if fitting.set_aside is some(reason) { Text(reason) } else { "" },
      ])
    }
  }

  "{byte_order_mark}{sheet.take_text()}"
}
