// The fitting form's first step on a revision that has a size chart.
import editing { Draft }
import ../../share/size_chart { Measured, SizeChart }
import ./size_wording

// The draft only takes the chart's unit and names when the first number is typed. If the form began
// with them, a change to the chart would keep an unsent fitting from coming back by itself.
pub view MeasureStep(chart: SizeChart, is_asked_again: Bool, edit body: Draft<List<Measured>>) {
  var last_typed: (Int, Text)? = none

  // A number that's being typed keeps its zeros.
  fn shown(position: Int) -> Text {
    if not is_for(@body, chart) { return "" }
    entry = @body[position].length
    if @last_typed == (position, Text(entry.text())) { return entry.text() }
    size_wording.shortened(entry).text()
  }

  fn enter(position: Int, typed: Str) {
    @last_typed = (position, Text(typed))
    if not is_for(@body, chart) { start_over(edit @body, chart) }

    // Some phones' number pads have a comma and no point, and no length has thousands.
    plain = typed.trim().replace(",", ".")
    editing.enter(edit @body[position].length, plain, shown: typed)
  }

  <div class="stack">
    <hgroup>
      <h2 id="step-title" tabindex="-1">"What are your measurements?"</h2>
      <p>"Measure your body, in {chart.unit.name}. Only you and the pattern cutters see these."</p>
    </hgroup>
    if is_asked_again {
      <p class="alert warning" role="alert">
        "The cutter has changed the size chart, so enter your measurements again. Your ratings are still here."
      </p>
    }
    <div class="lengths">
      for i, measurement in chart.measurements {
        <label>
          {size_wording.heading(measurement, chart.unit)}

          // On a shared device, the browser mustn't suggest the last wearer's numbers.
          <input
            inputmode="decimal"
            autocomplete="off"
            value={shown(i)}
            on.input={enter(i, value)}
          />
        </label>
      }
    </div>
  </div>
}

// Whether the draft was begun in this chart's unit, and for its measurements.
pub fn is_for(body: Draft<List<Measured>>, chart: read SizeChart?) -> Bool {
  begun = body.filter_map(it => it.unit.value().map(unit => (Text(it.name.text()), unit)))
  chart?.asks_for(begun) == true
}

// Leaves a blank for each of the chart's measurements, if there's a chart.
pub fn start_over(edit body: Draft<List<Measured>>, chart: SizeChart?) {
  body.clear()
  asked = chart else return
  for measurement in asked.measurements {
    edit blank = body.add()
    blank.name.set(measurement.name)
    blank.unit.set(asked.unit)
  }
}

// Says what's still needed to finish this step, if anything is.
pub fn lack(body: Draft<List<Measured>>, chart: SizeChart) -> Text? {
  entered = body.filter(it => is_for(body, chart) and not it.length.text().is_blank())
  if entered.first_where(it => it.length.value() is none) is some(wrong) {
    return "{wrong.name.text()} has to be a number above 0 and up to 300, with two decimals at most."
  }

  blank = chart.measurements.filter(asked => not entered.any(it => it.name.text() == asked.name))
  if blank.is_empty() { return none }
  "Still to measure: {blank.map(it => it.name).join(", ")}."
}
