// The size chart on a revision's sheet, with a row for each size and a column for each measurement.
import editing { Draft }
import fields
import unicode
import extra/data_table
import ../../share/jacket { AreaName, SizeName, is_same_name }
import ../../share/size_chart {
  Length, Measurement, Measurements, SizeChart, SizeRange, Unit, max_measurements,
}
import ./sheet_lists { RemoveButton }
import ./size_wording { shortened }

// The screen holds `typed`, so that it doesn't save without a measurement that isn't added yet.
pub view SizeChartEditor(sizes: List<SizeName>, edit chart: Draft<SizeChart?>, edit typed: Text) {
  live listed = sizes.map(size => Text(size))
  live is_in_step = @chart.measurements.all(it => sizes_in(it) == @listed)

  // Each range goes with its size, when that's added, moved or removed.
  task follow_sizes {
    restart on (@is_in_step, @chart.is_on())

    if @is_in_step or not @chart.is_on() { return }
    wanted = @listed
    for edit measurement in @chart.measurements { line_up(edit measurement, wanted) }
  }

  <div class="card stack">
    <div class="row">
      <hgroup>
        <h2>"Size chart"</h2>
        <p>
          "With a chart, wearers give their measurements, and those in the wrong size are left out."
        </p>
      </hgroup>
      if @chart.is_on() {
        <button type="button" class="ghost end" on.click={@chart.switch(false)}>
          "Remove the chart"
        </button>
      } else {
        <button
          type="button"
          class="end"
          on.click={
            @chart.switch(true)
            if @chart.unit.value() is none { @chart.unit.set(:centimeters) }
          }
        >
          "Add a size chart"
        </button>
      }
    </div>
    if @chart.is_on() {
      <label class="unit">
        "Unit"
        <select aria-label="Unit" value={edit @chart.unit}>
          for unit in Unit.all { <option value={unit.name}>{unit.label}</option> }
        </select>
        <small>"Changing it doesn't convert the numbers."</small>
      </label>
      <MeasurementList sizes={@listed} measurements={edit @chart.measurements} typed={edit @typed}/>
      if not @chart.measurements.is_empty() {
        <RangeTable sizes={@listed} measurements={edit @chart.measurements}/>
      }
    }
  </div>
}

fn sizes_in(measurement: Draft<Measurement>) -> List<Text> {
  measurement.ranges.map(range => Text(range.size.text()))
}

// Leaves one range for each size, in their order. A new size's is blank.
fn line_up(edit measurement: Draft<Measurement>, sizes: [Text]) {
  drafted = sizes_in(measurement)
  for size in sizes.filter(it => not drafted.has(it)) { measurement.ranges.add().size.set(size) }

  measurement.ranges.retain(range => sizes.has(range.size.text()))
  measurement.ranges.sort_by(
    range => sizes.find(range.size.text()) else panic("unlisted sizes have been removed")
  )
}

view MeasurementList(sizes: List<Text>, edit measurements: Draft<Measurements>, edit typed: Text) {
  var problem = ""
  live names = @measurements.map(it => Text(it.name.text()))

  fn add_typed() {
    name = AreaName.of(Text(unicode.trim(@typed))) else {
      @problem = "Give the measurement a name of up to 30 characters."
      return
    }

    if @names.first_where(other => is_same_name(name, other)) is some(other) {
      @problem = "{other} is already listed."
      return
    }

    if @names.size >= max_measurements {
      @problem = "A chart has four measurements at most."
      return
    }

    (@typed, @problem) = ("", "")
    edit added = @measurements.add()
    added.name.set(name)
    line_up(edit added, sizes)
  }

  <ul class="measurements" aria-label="Measurements">
    for name in @names {
      <li>
        <b>{name}</b>
        <RemoveButton
          name="the measurement {name}"
          on.click={@measurements.retain(it => it.name.text() != name)}
        />
      </li>
    }
  </ul>
  <div class="adder">
    <input
      aria-label="Name of the measurement"
      placeholder="Chest"
      value={edit @typed}
      on.keydown.enter={
        event.prevent_default()
        add_typed()
      }
    />
    <button type="button" on.click={add_typed()}>"Add measurement"</button>
  </div>
  if @problem != "" { <small class="field-error" role="alert">{@problem}</small> }
}

data Row { size: Text }

Row is fields.Fields

view RangeTable(sizes: List<Text>, edit measurements: Draft<Measurements>) {
  live rows = sizes.map(size => Row { size })
  live columns = [data_table.column("size", "Size", sortable: false)] + @measurements.map(it => {
    data_table.column("range:{it.name.text()}", it.name.text(), cell_class: "wrap", has_data: false)
  })

  live table = data_table.table(@rows, row => row.size, @columns)

  <data_table.Table table={@table} label="Ranges">
    view cell(row, field) {
      if field.strip_prefix("range:") is some(name) {
        column = @measurements.find_where(it => it.name.text() == name) else return
        position = sizes_in(@measurements[column]).find(row.size) else return
        // allow(old-index): its fields write as they're typed in, and never after a wait.
        <RangeFields
          label="{name} in {row.size}"
          range={edit @measurements[column].ranges[position]}
        />
      } else {
        <b>{row.size}</b>
      }
    }
  </data_table.Table>
}

view RangeFields(label: Str, edit range: Draft<SizeRange>) {
  <div class="ends">
    <div><EndField label="{label}, from" end={edit @range.low}/></div>
    <span>"–"</span>
    <div><EndField label="{label}, to" end={edit @range.high}/></div>
  </div>
}

// The field is tied to a copy, so that showing a saved 88.00 as 88 isn't an edit of the sheet.
view EndField(label: Str, edit end: Draft<Length>) {
  var entry = shortened(@end)

  task follow_end {
    restart on Text(@end.text())

    if @end.text() != @entry.text() { @entry = shortened(@end) }
  }

  <input
    aria-label={label}
    inputmode="decimal"
    value={edit @entry}
    form-part={edit @end}
    on.input={@end = @entry}
  />
}
