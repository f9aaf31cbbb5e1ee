// The columns and rows of the list of fittings, and the text in each cell.
import fields
import locale
import extra/data_table { Column, FilterOption }
import ../../share/fit { Fit, Report }
import ../../share/inclusion { Inclusion }
import ../../share/jacket { Sheet, SizeName }
import ../../src/review { ListedFitting }
import ./size_wording

// What a column shows. A measurement or an area goes by its name.
pub type ColumnKind = wearer | size | measurement(Text) | inclusion | area(Text) | sent

// The columns in their order, each with its kind. A Row has no field for a measurement or an area,
// so those columns just get a name that no other has.
pub fn columns_for(sheet: Sheet) -> List<(ColumnKind, Column)> {
  sizes = sheet.sizes.map(size => FilterOption { value: size_order(size, sheet), label: size })
  var columns: List<(ColumnKind, Column)> = [
    (:wearer, data_table.column("wearer", "Wearer", also_shows: ["search_text"])),
    (:size, data_table.column("size_order", "Size", options: sizes)),
  ]
  if sheet.chart is some(chart) {
    for measurement in chart.measurements {
      heading = size_wording.heading(measurement, chart.unit)
      column =
        data_table.column("measurement {measurement.name}", heading, numeric: true, has_data: false)
      columns.push((:measurement(measurement.name), column))
    }

    choices = Inclusion.all.map(it => FilterOption { value: it.name, label: it.label })
    columns.push((:inclusion, data_table.column("inclusion", "In the results", options: choices)))
  }

  for area in sheet.areas {
    column = data_table.column("area {area.name}", area.name, has_data: false)
    columns.push((:area(area.name), column))
  }

  columns.push((:sent, data_table.column("sent", "Sent")))
  columns
}

// A size's position, as in "03", which sorts from small to large where its name wouldn't.
fn size_order(size: SizeName, sheet: Sheet) -> Text {
  (sheet.sizes.find(size) else sheet.sizes.size).zero_pad(2)
}

// The table sorts and filters by the field that a column names.
pub data Row {
  wearer_id: Text,
  wearer: Text,
  badge: Text?,  // This follows the wearer's name.
  size_order: Text,
  inclusion: Inclusion,
  sent: Moment,
  report: Report,
  search_text: Text = "",  // row_search.stet fills this in.
}

pub Row is fields.Fields

pub fn Row.new(fitting: ListedFitting, sheet: Sheet) -> Row {
  // With a chart, the column "In the results" says this instead.
  has_badge = fitting.inclusion == :set_aside and sheet.chart is none
  Row {
    wearer_id: fitting.wearer_id,
    wearer: fitting.wearer,
    badge: if has_badge { fitting.inclusion.label } else { none },
    size_order: size_order(fitting.report.size, sheet),
    inclusion: fitting.inclusion,
    sent: fitting.saved_at,
    report: fitting.report,
  }
}

// All that a cell shows.
pub fn Row.text_in(self, kind: ColumnKind) -> Text {
  match kind {
    :wearer => "{@wearer} {@badge else ""}"
    :size => @report.size
    :measurement(name) => @report.measurements
        .first_where(it => it.name == name)
        .map(it => locale.number(it.length))
      else ""
    :inclusion => @inclusion.label
    :area(name) => @fit_in(name)?.label else ""
    :sent => locale.moment_date(@sent)
  }
}

pub fn Row.fit_in(self, area: Str) -> Fit? { @report.rating_of(area)?.overall() }
