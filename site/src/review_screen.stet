// Every fitting of one revision, in a table.
import browser
import icons { Icon }
import extra/data_table { DataTable, Query }
import ../../src/results
import ../../src/review
import ./diagram { FitSwatch }
import ./fitting_rows { ColumnKind, Row }
import ./layout { Shell }
import ./results_header { ResultsHeader }
import ./row_search
import ./spreadsheet

view ReviewScreen(id: Text) at "/revisions/{id}/fittings" in Shell {
  live totals = await Server.results.of_revision(id)
  live listed = await Server.review.list(id)
  live sheet = @totals.revision.sheet
  live rows = @listed.map(fitting => Row(fitting, @sheet))

  live described = fitting_rows.columns_for(@sheet)
  live columns = @described.map(((_, column)) => copy column)
  live kinds = Map.of(@described, ((kind, column)) => (copy column.field, copy kind))
  live choices = data_table.column_choices()
  live visible = @choices.arrange(@columns).filter(it => not it.hidden).map(it => @kinds[it.field])

  // The table's search box changes the query, whose words choose the rows that the table is given.
  var query = Query {}
  live words = @query.search_words()
  live search = row_search.search(@words, @rows, @visible, @sheet.sizes)
  live table = data_table.table(
    @search.found,
    row => row.wearer_id,
    @columns,
    @query,
    default_sort: "size_order,wearer",
    choices: @choices,
    on.query: @query = value,
  )
  live file_name = "{@totals.trial_name} revision {@totals.revision.number}.csv"

  <ResultsHeader shown={@totals} is_on_fittings={true}/>
  <DataTable
    table={@table}
    label="Fittings"
    empty="Nobody has sent a fitting yet."
    class="pin-first"
  >
    view buttons() {
      <button on.click={Files.download(File([spreadsheet.of(@listed, @sheet.chart)], @file_name))}>
        <Icon name={icons.download}/>"Download CSV"
      </button>
    }
    view cell(row, field) {
      if @kinds.get(field) is some(kind) { <Cell revision_id={id} row={row} kind={kind}/> }
    }
  </DataTable>
}

view Cell(revision_id: Str, row: Row, kind: ColumnKind) {
  match kind {
    :wearer => {
      <a class="row-link" href="/revisions/{revision_id}/fittings/{row.wearer_id}">{row.wearer}</a>
      if row.badge is some(badge) { " " <span class="badge warning">{badge}</span> }
    }
    :inclusion => <span class="badge" class.warning={not row.inclusion.is_counted}>
      {row.text_in(kind)}
    </span>
    :area(name) => if row.fit_in(name) is some(fit) { <FitSwatch fit={fit}/> }
    :size | :measurement(_) | :sent => "{row.text_in(kind)}"
  }
}
