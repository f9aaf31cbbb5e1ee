// Each area's verdict from one revision to the next, which shows whether an alteration worked.
import fields
import extra/data_table { Column }
import ../../share/jacket { is_same_name }
import ../../src/results { Results }
import ./diagram { Swatch }
import ./wording

data Row { area: Text }

Row is fields.Fields

// The latest revision's areas come first, and then any that have been dropped.
fn rows_for(history: [Results]) -> List<Row> {
  var rows = List<Row>()
  for shown in reverse history {
    for area in shown.revision.sheet.areas {
      if not rows.any(row => is_same_name(row.area, area.name)) {
        rows.push(Row { area: area.name })
      }
    }
  }

  rows
}

fn columns_for(history: [Results]) -> List<Column> {
  [data_table.column("area", "Area", width: 200)] + history.map(shown => {
    data_table.column(
      shown.revision.id,
      "Revision {shown.revision.number}",
      cell_class: "wrap",
      has_data: false,
    )
  })
}

pub view HistoryTable(history: List<Results>) {
  live rows = rows_for(history)
  live columns = columns_for(history)
  live table = data_table.table(@rows, row => row.area, @columns, is_paged: false)

  <section>
    <h2>"From revision to revision"</h2>
    <data_table.Table table={@table} label="Verdicts by revision">
      view cell(row, field) {
        if history.first_where(it => it.revision.id == field) is some(shown) {
          <VerdictCell shown={shown} area={row.area}/>
        } else {
          <b>{row.area}</b>
        }
      }
    </data_table.Table>
  </section>
}

view VerdictCell(shown: Results, area: Str) {
  if shown.areas.first_where(it => is_same_name(it.area.name, area)) is some(result) {
    (tone, words) = wording.summary(result, shown.sizes)
    <Swatch tone={tone}>{words}</Swatch>
  } else {
    <span class="muted">"Not listed"</span>
  }
}
