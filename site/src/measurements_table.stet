// One wearer's measurements, beside the ranges of the size that they wore.
import fields
import extra/data_table
import ../../share/fit { Report }
import ../../share/size_chart { Side, SizeChart }
import ./size_wording

data Row { name: Text, length: Text, range: Text, side: Side }

Row is fields.Fields

fn rows_for(report: Report, chart: SizeChart) -> List<Row> {
  List.filled_by(chart.measurements.size, i => {
    taken = report.measurements[i]
    range = chart.measurements[i].range_of(report.size) else panic("a chart covers every size")
    Row {
      name: taken.name,
      length: size_wording.length(taken.length, taken.unit),
      range: size_wording.range(range, chart.unit),
      side: range.side_of(taken.length),
    }
  })
}

pub view MeasurementsTable(report: Report, chart: SizeChart) {
  live rows = rows_for(report, chart)
  live columns = [
    data_table.column("name", "Measurement", sortable: false),
    data_table.column("length", "Wearer", sortable: false),
    data_table.column("range", "Size {report.size}", sortable: false),
    data_table.column("side", "Comparison", sortable: false),
  ]
  live table = data_table.table(@rows, row => row.name, @columns)

  <data_table.Table table={@table} label="Measurements">
    view cell(row, field) {
      if field == "side" {
        <span class="badge" class.warning={row.side != :within}>{row.side.label}</span>
      } else {
        "{@table.cell_text(row, field)}"
      }
    }
  </data_table.Table>
}
