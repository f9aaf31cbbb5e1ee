// Every fitting of one revision, in a table.
import browser
import fields
import icons { Icon }
import locale
import extra/data_table { Column, DataTable, FilterOption, Query }
import ../../share/fit { Fit, Report }
import ../../share/inclusion { Inclusion }
import ../../share/jacket { Sheet }
import ../../src/results
import ../../src/review { ListedFitting }
import ./diagram { FitSwatch }
import ./layout { Shell }
import ./results_header { ResultsHeader }
import ./row_search
import ./size_wording
import ./spreadsheet

// `size` is the size's position, as in "03", so that the column sorts from small to large. `shown`
// has the text of all the row's cells, for a search to read.
data Row {
  id: Text,
  wearer: Text,
  size: Text,
  sent: Moment,
  inclusion: Inclusion,
  report: Report,
  shown: Text,
}

Row is fields.Fields

fn Row.new(fitting: ListedFitting, sheet: Sheet, searched: [Column]) -> Row {
  position = sheet.sizes.find(fitting.report.size) else sheet.sizes.size
  var row = Row {
    id: fitting.wearer_id,
    wearer: fitting.wearer,
    size: position.zero_pad(2),
    sent: fitting.saved_at,
    inclusion: fitting.inclusion,
    report: fitting.report,
    shown: "",
  }

  row.shown = searched.map(column => row.text_in(column.field)).join(" ")
  row
}

// All that a cell shows.
fn Row.text_in(self, field: Str) -> Text {
  match field {
    "wearer" => "{@wearer} {@badge() else ""}"
    "size" => @report.size
    "inclusion" => @inclusion.label
    "sent" => locale.moment_date(@sent)
    else => if field.strip_prefix("measured:") is some(name) {
      @report.measurements.first_where(it => it.name == name).map(it => locale.number(it.length))
        else ""
    } else {
      @fit_in(field)?.label else ""
    }
  }
}

// What follows the wearer's name. With a chart, a column says this instead.
fn Row.badge(self) -> Text? {
  if @inclusion == :set_aside and @report.measurements.is_empty() { @inclusion.label } else { none }
}

fn Row.fit_in(self, field: Str) -> Fit? {
  @report.rating_of(try field.strip_prefix("area:"))?.overall()
}

fn columns_for(sheet: Sheet) -> List<Column> {
  sizes = List.filled_by(sheet.sizes.size, i => FilterOption {
    value: i.zero_pad(2),
    label: sheet.sizes[i],
  })

  var columns: List<Column> = [
    data_table.column("wearer", "Wearer", also_shows: ["shown"]),
    data_table.column("size", "Size", options: sizes),
  ]
  if sheet.chart is some(chart) {
    for measurement in chart.measurements {
      heading = size_wording.heading(measurement, chart.unit)
      columns.push(
        data_table.column("measured:{measurement.name}", heading, numeric: true, has_data: false)
      )
    }

    choices = Inclusion.all.map(it => FilterOption { value: it.name, label: it.label })
    columns.push(data_table.column("inclusion", "In the results", options: choices))
  }

  for area in sheet.areas {
    columns.push(data_table.column("area:{area.name}", area.name, has_data: false))
  }

  columns.push(data_table.column("sent", "Sent"))
  columns
}

view ReviewScreen(id: Text) at "/revisions/{id}/fittings" in Shell {
  live shown = await Server.results.of_revision(id)
  live listed = await Server.review.list(id)
  var query = Query {}
  live words = @query.search_words()
  live columns = columns_for(@shown.revision.sheet)
  live choices = data_table.column_choices()

  // With no search there are none, which saves working out the text of every row.
  live searched = @choices.arrange(@columns).filter(it => not it.hidden and not @words.is_empty())
  live rows = @listed.map(fitting => Row(fitting, @shown.revision.sheet, @searched))
  live size_words = row_search.words_of(@shown.revision.sheet.sizes)

  // The table then searches these again, and keeps them all, since it reads `shown` too.
  live found = @rows.filter(row => row_search.finds(@words, row.shown, @size_words))
  live table = data_table.table(
    @found,
    row => row.id,
    @columns,
    @query,
    default_sort: "size,wearer",
    choices: @choices,
    on.query: @query = value,
  )
  live file_name = "{@shown.trial_name} revision {@shown.revision.number}.csv"

  <ResultsHeader shown={@shown} is_on_fittings={true}/>
  <DataTable
    table={@table}
    label="Fittings"
    empty="Nobody has sent a fitting yet."
    class="pin-first"
  >
    view buttons() {
      <button
        on.click={Files.download(
          File([spreadsheet.of(@listed, @shown.revision.sheet.chart)], @file_name)
        )}
      >
        <Icon name={icons.download}/>"Download CSV"
      </button>
    }
    view cell(row, field) { <Cell revision_id={id} row={row} field={field}/> }
  </DataTable>
}

view Cell(revision_id: Str, row: Row, field: Str) {
  if field == "wearer" {
    <a class="row-link" href="/revisions/{revision_id}/fittings/{row.id}">{row.wearer}</a>
    if row.badge() is some(badge) { " " <span class="badge warning">{badge}</span> }
  } else if field == "inclusion" {
    <span class="badge" class.warning={not row.inclusion.is_counted}>{row.text_in(field)}</span>
  } else if row.fit_in(field) is some(fit) {
    <FitSwatch fit={fit}/>
  } else {
    "{row.text_in(field)}"
  }
}
