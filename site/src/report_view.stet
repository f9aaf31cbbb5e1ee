// One fitting, as its wearer and the cutters see it.
import fields
import extra/data_table
import ../../share/fit { Fit, Movement, Rating, Report }
import ../../share/jacket { Area }
import ./diagram { Diagram, FitSwatch }

data Row { area: Text, overall: Fit, rating: Rating }

Row is fields.Fields

pub view ReportView(report: Report, areas: List<Area>) {
  live rows =
    report.ratings.map(rating => Row { area: rating.area, overall: rating.overall(), rating })
  live columns = [
    data_table.column("area", "Area", cell_class: "wrap"),
    data_table.column("rating.standing", "Standing"),
    data_table.column("rating.reaching", "Reaching"),
    data_table.column("rating.crawling", "Crawling"),
    data_table.column("overall", "Counts as"),
  ]
  live table = data_table.table(@rows, row => row.area, @columns)

  <div class="with-aside">
    <data_table.Table table={@table} label="Ratings">
      view cell(row, field) {
        if field == "area" {
          <div class="area-note">
            <b>{row.area}</b>
            if not row.rating.note.is_blank() { <q class="muted">{row.rating.note}</q> }
          </div>
        } else if Movement.from_name(field.strip_prefix("rating.") else "") is some(movement) {
          <FitSwatch fit={row.rating.during(movement)}/>
        } else {
          <b><FitSwatch fit={row.overall}/></b>
        }
      }
    </data_table.Table>
    <div class="card stack">
      <Diagram marks={diagram.report_marks(report, areas)}/>
      <small class="muted">"An area that's tight in any movement counts as tight."</small>
    </div>
  </div>
}
