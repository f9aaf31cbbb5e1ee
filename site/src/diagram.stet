// The drawing of a jacket, whose parts take their colors from the areas on them.
import ../../share/fit { Fit, Report }
import ../../share/jacket { Area, Zone }

// `letter` is pinned on a part, so that the drawing doesn't depend on color alone.
pub table Tone | letter: Str {
  listed       | ""
  unknown      | "?"
  right        | "✓"
  tight        | "T"
  partly_tight | "T"
  loose        | "L"
  partly_loose | "L"
  mixed        | "TL"
  split        | "≠"
}

// `label` is the part's tooltip, such as "Cuffs: Loose".
pub data Mark { zone: Zone, tone: Tone, label: Text }

pub table fit_tone(fit: Fit) -> Tone {
  :tight => :tight
  :right => :right
  :loose => :loose
}

// Marks an area with one wearer's answer, if they've given it.
pub fn fit_mark(area: Area, answer: Fit?) -> Mark {
  given = answer
    else return Mark { zone: area.zone, tone: :unknown, label: "{area.name}: Not rated" }
  Mark { zone: area.zone, tone: fit_tone(given), label: "{area.name}: {given.label}" }
}

pub fn report_marks(report: Report, areas: [Area]) -> List<Mark> {
  areas.map(area => fit_mark(area, report.rating_of(area.name)?.overall()))
}

table Side | label: Str | hidden: List<Zone> {
  front    | "Front"    | [:upper_back, :lower_back, :undrawn]
  back     | "Back"     | [:chest, :waist, :undrawn]
}

// Each outline is the half on the right of the center line, where x is 0.
table outline(zone: Zone) -> Literal {
  :collar               => "M0 9 L19 6 Q23 6 23 11 L25 28 Q12 35 0 35"
  :shoulders            => "M0 35 Q12 35 25 28 L58 40 Q68 44 72 56 L50 66 L0 62"
  :chest or :upper_back => "M0 62 L50 66 Q34 76 36 92 Q38 106 50 110 L49 130 L0 130"
  :underarms            => "M50 66 Q34 76 36 92 Q38 106 50 110 L52 97 L57 107 Q68 98 65 84 Q62 72 50 66"
  :upper_arms           => "M50 66 L72 56 L91 109 L63 120 L57 107 Q68 98 65 84 Q62 72 50 66"
  :elbows               => "M63 120 L91 109 L100 134 L74 144 Z"
  :forearms             => "M74 144 L100 134 L110 162 L86 171 Z"
  :cuffs                => "M86 171 L110 162 L118 184 L96 193 Z"
  :waist or :lower_back => "M0 130 L49 130 L51 168 L0 168"
  :hem                  => "M0 168 L51 168 L54 198 Q27 203 0 203"
  :undrawn              => ""
}

table pin_position(zone: Zone) -> (Int, Int) {
  :collar               => (14, 20)
  :shoulders            => (40, 49)
  :chest or :upper_back => (21, 94)
  :underarms            => (51, 84)
  :upper_arms           => (75, 96)
  :elbows               => (82, 127)
  :forearms             => (93, 153)
  :cuffs                => (102, 177)
  :waist or :lower_back => (27, 149)
  :hem                  => (28, 185)
  :undrawn              => (0, 0)
}

// The back is only drawn if there's an area that the front doesn't show.
pub view Diagram(marks: List<Mark>) {
  <div class="diagram">
    <Jacket side={:front} marks={marks}/>
    if marks.any(mark => mark.zone is :upper_back | :lower_back) {
      <Jacket side={:back} marks={marks}/>
    }
  </div>
}

view Jacket(side: Side, marks: List<Mark>) {
  live shown = marks.filter(mark => not side.hidden.has(mark.zone))
  live description = @shown.map(mark => mark.label).join(". ")

  <figure class="side-{side.name}">
    <svg
      viewBox="-122 0 244 208"
      role="img"
      aria-label="{side.label} of the jacket. {@description}"
    >
      for zone in Zone.all if not side.hidden.has(zone) {
        <Part zone={zone} mark={@shown.first_where(mark => mark.zone == zone)}/>
      }
      if side == :front {
        <rect class="flap" x="-4.5" y="8" width="9" height="195" rx="2"/>
        <path class="clasps" d="M-2 50h4 M-2 82h4 M-2 114h4 M-2 146h4 M-2 178h4"/>
      }
    </svg>
    <figcaption>{side.label}</figcaption>
  </figure>
}

view Part(zone: Zone, mark: Mark?) {
  <g class="part zone-{zone.name} tone-{mark?.tone.name else "none"}" data-tip={mark?.label}>
    <path d={outline(zone)}/>
    <path d={outline(zone)} transform="translate(1) scale(-1 1)"/>
    if mark is some(marked) and marked.tone != :listed {
      (x, y) = pin_position(zone)
      <circle cx={x} cy={y} r="7.5"/>
      <text x={x} y={y}>{marked.tone.letter}</text>
    }
  </g>
}

// A sample of a color, with what it means.
pub view Swatch(tone: Tone, children: view()) {
  <span class="swatch tone-{tone.name}">children()</span>
}

pub view FitSwatch(fit: Fit) { <Swatch tone={fit_tone(fit)}>{fit.label}</Swatch> }
