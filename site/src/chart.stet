// One area across the sizes. Tight wearers stack up from the bottom of each bar and loose ones down
// from its top, so either is a complaint once it reaches the line across the middle.
import ../../share/tally { Tally }
import ../../src/results { SizeCount }
import ./diagram { Swatch, Tone }
import ./size_wording
import ./wording

// These are in rem. A row of that width fits on upright Letter or A4 paper, and has 24 of the
// narrowest columns.
const widest_row = 36.0
const narrowest_column = 1.5
const letter_width = 0.6
const name_margins = 0.3

// Goes around the cards that have charts of these sizes, and makes them wide enough. If the sizes'
// names wouldn't fit side by side, they're turned to run down the page.
pub view ChartCards(sizes: List<SizeCount>, children: view()) {
  live letters = sizes.map(size => size_wording.longest_word(size.name)).max() else 0
  live name_width = max(narrowest_column, F64(@letters) * letter_width + name_margins)
  live is_turned = @name_width * F64(sizes.size) > widest_row

  <div
    class="cards charts"
    class.turned-names={@is_turned}
    style.--columns="{sizes.size}"
    style.--column="{if @is_turned { narrowest_column } else { @name_width }}rem"
  >
    children()
  </div>
}

// Tab stops at each bar to show its counts, unless the chart is in a link that leads to those.
pub view Chart(label: Str, sizes: List<SizeCount>, tallies: List<Tally>, is_in_link: Bool = false) {
  <div class="chart" role="group" aria-label={label}>
    for i, size in sizes {
      <Column size={size.name} counted={tallies[i]} is_in_link={is_in_link}/>
    }
  </div>
}

view Column(size: Str, counted: Tally, is_in_link: Bool) {
  live caveat = if counted.is_judged() { "" } else { ", too few to count" }
  live description = "{size}: {wording.counts(counted)}{@caveat}"

  <div
    class="column"
    class.unjudged={not counted.is_judged()}
    role="img"
    tabindex={if not is_in_link { "0" }}
    aria-label={@description}
    data-tip={@description}
  >
    <div class="bar" style.--loose-share="{percent(counted.loose, counted.wearers())}%">
      <Segment tone={:loose} count={counted.loose} total={counted.wearers()}/>
      <Segment tone={:right} count={counted.right} total={counted.wearers()}/>
      <Segment tone={:tight} count={counted.tight} total={counted.wearers()}/>
    </div>
    <b>{size}</b>
  </div>
}

view Segment(tone: Tone, count: Int, total: Int) {
  if count > 0 {
    <span class="segment tone-{tone.name}" style.height="{percent(count, total)}%">
      <span class="count">"{count}"</span>
    </span>
  }
}

fn percent(count: Int, total: Int) -> F64 {
  if count == 0 { 0.0 } else { F64(count) * 100.0 / F64(total) }
}

pub view ChartLegend() {
  <p class="legend">
    <Swatch tone={:tight}>"Tight"</Swatch>
    <Swatch tone={:right}>"Right"</Swatch>
    <Swatch tone={:loose}>"Loose"</Swatch>
    <span>"The dashed line is half of a size's wearers. A faded bar has fewer than three."</span>
  </p>
}
