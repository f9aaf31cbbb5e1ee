// The jacket, colored by the verdicts on the whole range or by the wearers of one size.
import widgets/tabs
import ../../src/results { Results }
import ./diagram { Diagram, Swatch, Tone }
import ./wording

pub view ResultsDiagram(shown: Results) {
  var size: Text? = none
  live position = shown.sizes.find_where(it => it.name == @size)
  live choices: List<Text?> = [none] + shown.sizes.map(it => some(it.name))
  live marks = match @position {
    some(chosen) => wording.marks_for_size(shown, chosen)
    none => wording.marks_for_range(shown)
  }

  <div class="card stack">
    <tabs.Tabs
      id="sizes"
      aria-label="Size to show"
      items={@choices}
      selected={@size}
      on.select={@size = value}
    >
      view label(choice) { {choice else "All sizes"} }
    </tabs.Tabs>
    <tabs.Panel id="sizes"><Diagram marks={@marks}/></tabs.Panel>
    <p class="legend">
      if @position is none {
        <Swatch tone={:tight}>"Tight throughout"</Swatch>
        <Swatch tone={:partly_tight}>"Tight in some sizes"</Swatch>
        <Swatch tone={:loose}>"Loose throughout"</Swatch>
        <Swatch tone={:partly_loose}>"Loose in some sizes"</Swatch>
      } else {
        <Swatch tone={:tight}>"Tight"</Swatch>
        <Swatch tone={:loose}>"Loose"</Swatch>
      }
      <Swatch tone={:mixed}>"Both"</Swatch>
      <Swatch tone={:split}>"Wearers disagree ({Tone.split.letter})"</Swatch>
      <Swatch tone={:right}>"Fits"</Swatch>
      <Swatch tone={:unknown}>"No verdict"</Swatch>
    </p>
    <details>
      <summary>"How a verdict is reached"</summary>
      <ol>
        <li>
          "Where there's a size chart, a size suits a wearer if all their measurements lie in its ranges. A fitting in a size that doesn't suit its wearer is left out, unless a cutter counts it anyway. One that's set aside is always left out."
        </li>
        <li>
          "Each wearer counts once per area: as tight if any movement was, and otherwise as loose if any was."
        </li>
        <li>
          "A size is judged once it has three wearers who are counted. It has a complaint if at least half of them make it."
        </li>
        <li>
          "A complaint in every size judged, on both sides of the middle, is in the basic pattern."
        </li>
        <li>
          "One that begins at some size and holds to the last size judged, past the middle, is in the grading, unless it fades on the way."
        </li>
        <li>
          "One in a single size belongs to that size, unless it's the end of a steady rise. It's too early to place until a size has been judged on each side where the range goes on."
        </li>
        <li>
          "Each finding names the movement in which its complaint is made most, or all that tie. That goes by the wearers who count as making it: in that size for a single size, in the judged sizes from where it begins for an end of the range, and otherwise in every size judged."
        </li>
        <li>
          "Wearers disagree in a judged size if it has neither complaint, but fewer than half of them count as right. The area then isn't said to fit."
        </li>
      </ol>
    </details>
  </div>
}
