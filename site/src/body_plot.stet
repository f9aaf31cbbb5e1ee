// One area's wearers along each measurement, with a row for each size. It shows where in a size's
// range, or how far beyond it, a complaint comes from.
import locale
import ../../share/fit { Fit }
import ../../share/size_chart { Length, Measurement, SizeChart, SizeRange, Unit }
import ../../src/results { PlottedWearer }
import ./diagram
import ./size_wording

pub view BodyPlots(revision_id: Str, chart: SizeChart, wearers: List<PlottedWearer>) {
  <section>
    <h2>"By the wearers' measurements"</h2>
    <p class="legend">
      for fit in Fit.all {
        tone = diagram.fit_tone(fit)
        <span><span class="mark tone-{tone.name}">{tone.letter}</span>" {fit.label}"</span>
      }
      <span><span class="mark left-out tone-tight">"T"</span>" Left out by the chart"</span>
      <span>"A band is the size's range. Fittings that are set aside aren't drawn."</span>
    </p>
    <div class="halves">
      for i, measurement in chart.measurements {
        <Plot
          revision_id={revision_id}
          measurement={measurement}
          unit={chart.unit}
          points={wearers.map(it => Point { length: it.measurements[i].length, wearer: it })}
        />
      }
    </div>
  </section>
}

data Point { length: Length, wearer: PlottedWearer }

view Plot(revision_id: Str, measurement: Measurement, unit: Unit, points: List<Point>) {
  live axis =
    Axis(measurement.ranges.flat_map(it => [it.low, it.high]) + points.map(it => it.length))

  <article class="card stack plot" aria-label={measurement.name}>
    <h3>{size_wording.heading(measurement, unit)}</h3>
    <div class="rows">
      for range in measurement.ranges key range.size {
        <SizeRow
          revision_id={revision_id}
          range={range}
          unit={unit}
          axis={@axis}
          points={points
            .filter(it => it.wearer.size == range.size)
            .sorted_by(it => it.length.units)}
        />
      }
      <div class="axis" aria-hidden="true">
        for tick in @axis.ticks() {
          <small style.inset-inline-start="{@axis.percent(tick)}%">
            {locale.number(tick / 100)}
          </small>
        }
      </div>
    </div>
  </article>
}

view SizeRow(revision_id: Str, range: SizeRange, unit: Unit, axis: Axis, points: List<Point>) {
  live lanes = stack(points.map(it => it.length.units), axis.mark_width())
  live start = axis.percent(range.low.units)
  live description = "{range.size}: {size_wording.range(range, unit)}"

  <div class="size-row" role="group" aria-label={@description}>
    <div class="size"><b>{range.size}</b><small>{size_wording.ends(range)}</small></div>
    <div class="track" style.height="{F64((@lanes.max() else 0) + 1) * lane_height}rem">
      <div
        class="band"
        style.inset-inline-start="{@start}%"
        style.width="{axis.percent(range.high.units) - @start}%"
      ></div>
      for i, point in points key point.wearer.wearer_id {
        (wearer, tone) = (point.wearer, diagram.fit_tone(point.wearer.fit))
        caveat = if wearer.is_counted { "" } else { ", left out" }
        words =
          "{wearer.wearer}, {size_wording.length(point.length, unit)}: {wearer.fit.label}{caveat}"

        <a
          class="mark tone-{tone.name}"
          class.left-out={not wearer.is_counted}
          href="/revisions/{revision_id}/fittings/{wearer.wearer_id}"
          aria-label={words}
          data-tip={words}
          style.inset-inline-start="{axis.percent(point.length.units)}%"
          style.inset-block-start="{F64(@lanes[i]) * lane_height}rem"
        >
          {tone.letter}
        </a>
      }
    </div>
  </div>
}

// In body_plot.css, a mark is 1.1rem across and a track is at least 14rem wide.
const lane_height = 1.25
const mark_percent = 8

// These are in hundredths of the chart's unit. The ends are whole steps.
data Axis { low: Int, high: Int, step: Int }

const tick_steps = [1_00, 2_00, 5_00, 10_00, 20_00, 50_00]
const max_steps = 6

fn Axis.new(lengths: [Length]) -> Axis {
  units = lengths.map(it => it.units)
  (some(least), some(most)) = (units.min(), units.max()) else panic("a chart has ranges")
  step =
    tick_steps.first_where(it => most - least <= max_steps * it) else panic("no length is over 300")
  low = least / step * step
  Axis { low, high: max(most.ceil_div(step) * step, low + step), step }
}

fn Axis.percent(self, units: Int) -> F64 { F64(units - @low) * 100.0 / F64(@high - @low) }

fn Axis.ticks(self) -> List<Int> {
  List.filled_by((@high - @low) / @step + 1, i => @low + i * @step)
}

fn Axis.mark_width(self) -> Int { ((@high - @low) * mark_percent).ceil_div(100) }

// Gives each mark the first lane that has room for it. They pack best from the lowest place up.
fn stack(places: [Int], width: Int) -> List<Size> {
  require width > 0

  // No mark hides another, even in part.
  claim result.size == places.size and are_clear(places, result, width)

  var lanes = List<Size>(), last_places = List<Int>()
  for done, place in places {
    invariant lanes.size == done and are_clear(places, lanes, width)
    invariant every i, lane in lanes { lane < last_places.size and places[i] <= last_places[lane] }

    if last_places.find_where(last => place - last >= width) is some(lane) {
      lanes.push(lane)
      last_places[lane] = place
    } else {
      lanes.push(last_places.size)
      last_places.push(place)
    }
  }

  lanes
}

spec fn are_clear(places: [Int], lanes: [Size], width: Int) -> Bool {
  every i in 0..lanes.size {
    every j in 0..i { lanes[i] != lanes[j] or places[i] - places[j] >= width }
  }
}
