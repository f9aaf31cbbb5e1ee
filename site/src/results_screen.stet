// A revision's verdicts, as a colored jacket and a list of what to alter.
import icons { Icon }
import locale
import ../../share/tally { min_wearers }
import ../../share/verdict { Finding }
import ../../src/results { AreaResult, Results }
import ./chart { Chart, ChartCards, ChartLegend }
import ./diagram { Swatch }
import ./layout { Shell }
import ./results_header { ResultsHeader }
import ./results_diagram { ResultsDiagram }
import ./wording

view ResultsScreen(id: Text) at "/revisions/{id}" in Shell {
  live shown = await Server.results.of_revision(id)

  <ResultsHeader shown={@shown}/>
  <UnjudgedSizes shown={@shown}/>
  <div class="halves">
    <ResultsDiagram shown={@shown}/>
    <Findings shown={@shown}/>
  </div>
  <section>
    <h2>"Every area across the sizes"</h2>
    <ChartLegend/>
    <ChartCards sizes={@shown.sizes}>
      for i, result in @shown.areas key result.area.name {
        <AreaCard position={i} result={result} shown={@shown}/>
      }
    </ChartCards>
  </section>
}

view AreaCard(position: Int, result: AreaResult, shown: Results) {
  live summary = wording.summary(result, shown.sizes)

  <a class="card stack tile" href="/revisions/{shown.revision.id}/areas/{position}">
    <h3 class="row">{result.area.name}<Icon name={icons.chevron_right} class="end muted"/></h3>
    <Chart
      label="{result.area.name} by size"
      sizes={shown.sizes}
      tallies={result.tallies}
      is_in_link={true}
    />
    <Swatch tone={@summary.0}>{@summary.1}</Swatch>
  </a>
}

pub view UnjudgedSizes(shown: Results) {
  live unjudged = shown.sizes.filter(size => size.wearers < min_wearers)
  live needed =
    locale.list(@unjudged.map(size => "{min_wearers - size.wearers} more in {size.name}"))

  if not @unjudged.is_empty() {
    <p class="alert warning">
      if @unjudged.size < shown.sizes.size { "These verdicts are provisional. " }
      "A size counts once it has three wearers, which takes {@needed}."
    </p>
  }
}

// Flaws in the basic pattern come first, since mending one changes every size.
fn in_order_to_mend(areas: [AreaResult]) -> List<(AreaResult, Finding)> {
  var listed = List<(AreaResult, Finding)>()
  for result in areas {
    :flawed(findings) = result.verdict else continue
    for finding in findings { listed.push((result, finding)) }
  }

  listed.sorted_by(((_, finding)) => Int(finding.spread))
}

view Findings(shown: Results) {
  live fitting = shown.areas.filter(it => it.verdict is :fits).map(it => Text(it.area.name))

  <div class="card stack">
    <h2>"What the fittings say"</h2>
    if shown.areas.all(it => it.verdict is :too_few_wearers) {
      <p class="empty">"There's no verdict yet, since no size has three wearers."</p>
    }
    <ul class="list findings">
      for (result, finding) in in_order_to_mend(shown.areas)
          key (result.area.name, finding.complaint.name) {
        <li>
          <div>
            <Swatch tone={wording.finding_tone(finding.spread, finding.complaint)}>
              <span>
                <b>"{result.area.name}: "</b>
                {wording.headline(finding, result.tallies, shown.sizes)}
              </span>
            </Swatch>
            <small>{wording.advice(finding.spread, finding.complaint)}</small>
          </div>
          <span class="badge" class.primary={finding.spread == :every_size}>
            {wording.cause(finding.spread)}
          </span>
        </li>
      }
      for result in shown.areas
          if result.tallies.any(tally => tally.is_split())
          key result.area.name {
        <li>
          <div>
            <Swatch tone={:split}>
              <span>
                <b>"{result.area.name}: "</b>
                {wording.disagreement(result.tallies, shown.sizes)}
              </span>
            </Swatch>
            <small>{wording.split_advice(shown.revision.sheet.chart is not none)}</small>
          </div>
        </li>
      }
      if not @fitting.is_empty() {
        <li>
          <Swatch tone={:right}>
            <span><b>"{locale.list(@fitting)}: "</b>"No flaw found"</span>
          </Swatch>
        </li>
      }
    </ul>
  </div>
}
