// Every fitting of one revision, in a table.
import browser
import fields
import icons { Icon }
import locale
import extra/data_table { Column, DataTable, FilterOption }
import ../../share/fit { Report }
import ../../share/inclusion { Inclusion }
import ../../share/jacket { Sheet }
import ../../src/results
import ../../src/review { ListedFitting }
import ./diagram { FitSwatch }
import ./layout { Shell }
import ./results_header { ResultsHeader }
import ./size_wording
import ./spreadsheet

// `size` is the size's position, as in "03", so that the column sorts from small to large.
data Row { id: Text, wearer: Text, size: Text, sent: Moment, inclusion: Inclusion, report: Report }

Row is fields.Fields

fn Row.new(fitting: ListedFitting, sheet: Sheet) -> Row {
  position = sheet.sizes.find(fitting.report.size) else sheet.sizes.size
  Row {
    id: fitting.wearer_id,
    wearer: fitting.wearer,
    size: position.zero_pad(2),
    sent: fitting.saved_at,
    inclusion: fitting.inclusion,
    report: fitting.report,
  }
}

fn columns_for(sheet: Sheet) -> List<Column> {
  sizes = List.filled_by(sheet.sizes.size, i => FilterOption {
    value: i.zero_pad(2),
    label: sheet.sizes[i],
  })

  var columns: List<Column> = [
    data_table.column("wearer", "Wearer"),
    data_table.column("size", "Size", options: sizes),
  ]
  if sheet.chart is some(chart) {
    for measurement in chart.measurements {
      heading = size_wording.heading(measurement, chart.unit)
      columns.push(
        data_table.column("measured:{measurement.name}", heading, numeric: true, has_data: false)
      )
    }

    choices = Inclusion.all.map(it => FilterOption { value: it.name, label: it.label })
    columns.push(data_table.column("inclusion", "In the results", options: choices))
  }

  for area in sheet.areas {
    columns.push(data_table.column("area:{area.name}", area.name, has_data: false))
  }

  columns.push(data_table.column("sent", "Sent"))
  columns
}

view ReviewScreen(id: Text) at "/revisions/{id}/fittings" in Shell {
  live shown = await Server.results.of_revision(id)
  live listed = await Server.review.list(id)
  live rows = @listed.map(fitting => Row(fitting, @shown.revision.sheet))
  live columns = columns_for(@shown.revision.sheet)
  live table = data_table.table(@rows, row => row.id, @columns, default_sort: "size,wearer")
  live file_name = "{@shown.trial_name} revision {@shown.revision.number}.csv"

  <ResultsHeader shown={@shown} is_on_fittings={true}/>
  <DataTable
    table={@table}
    label="Fittings"
    empty="Nobody has sent a fitting yet."
    class="pin-first"
  >
    view buttons() {
      <button
        on.click={Files.download(
          File([spreadsheet.of(@listed, @shown.revision.sheet.chart)], @file_name)
        )}
      >
        <Icon name={icons.download}/>"Download CSV"
      </button>
    }
    view cell(row, field) { <Cell revision_id={id} row={row} field={field}/> }
  </DataTable>
}

view Cell(revision_id: Str, row: Row, field: Str) {
  match field {
    "wearer" => {
      <a class="row-link" href="/revisions/{revision_id}/fittings/{row.id}">{row.wearer}</a>

      // With a chart, a column says this.
      if row.inclusion == :set_aside and row.report.measurements.is_empty() {
        " " <span class="badge warning">"Set aside"</span>
      }
    }
    "inclusion" => <span class="badge" class.warning={not row.inclusion.is_counted}>
      {row.inclusion.label}
    </span>
    "size" => "{row.report.size}"
    "sent" => "{locale.moment_date(row.sent)}"
    else => if field.strip_prefix("measured:") is some(name) {
      taken = row.report.measurements.first_where(it => it.name == name) else return
      "{locale.number(taken.length)}"
    } else {
      area = field.strip_prefix("area:") else return
      if row.report.rating_of(area) is some(rating) { <FitSwatch fit={rating.overall()}/> }
    }
  }
}
