// One area in detail: which movements bring on a complaint, whom it comes from, and what the
// wearers wrote.
import ../../src/results { NotedRating }
import ./body_plot { BodyPlots }
import ./chart { Chart, ChartCards, ChartLegend }
import ./diagram { FitSwatch, Swatch }
import ./layout { BackLink, Shell }
import ./results_screen { UnjudgedSizes }
import ./wording

view AreaScreen(id: Text, position: Int) at "/revisions/{id}/areas/{position}" in Shell {
  live detail = await Server.results.of_area(id, position)
  live shown = @detail.whole

  <BackLink href="/revisions/{id}">
    "{@shown.trial_name}, revision {@shown.revision.number}"
  </BackLink>
  if @shown.areas.get(position) is some(result) {
    (tone, words) = wording.summary(result, @shown.sizes)

    <title>{result.area.name}</title>
    <header>
      <hgroup><h1>{result.area.name}</h1><p><Swatch tone={tone}>{words}</Swatch></p></hgroup>
    </header>
    <UnjudgedSizes shown={@shown}/>
    <ChartCards sizes={@shown.sizes}>
      <article class="card stack">
        <h2>"Counted as"</h2>
        <Chart label="All movements" sizes={@shown.sizes} tallies={result.tallies}/>
      </article>
      for split in @detail.movements {
        <article class="card stack">
          <h2>{split.movement.label}</h2>
          <Chart label={split.movement.label} sizes={@shown.sizes} tallies={split.tallies}/>
        </article>
      }
    </ChartCards>
    <ChartLegend/>
    if @shown.revision.sheet.chart is some(chart) {
      <BodyPlots revision_id={id} chart={chart} wearers={@detail.plotted}/>
    }
    <Notes revision_id={id} answers={@detail.notes}/>
  } else {
    <h1>"This revision has no such area."</h1>
  }
}

view Notes(revision_id: Str, answers: List<NotedRating>) {
  <section>
    <h2>"In their words"</h2>
    if answers.is_empty() {
      <p class="muted">"Nobody has left a note about this area."</p>
    }
    <ul class="list">
      for answer in answers {
        <li>
          <div>
            <q>{answer.rating.note}</q>
            <small>
              <a href="/revisions/{revision_id}/fittings/{answer.wearer_id}">
                "{answer.wearer}, size {answer.size}"
              </a>
            </small>
          </div>
          <FitSwatch fit={answer.rating.overall()}/>
        </li>
      }
    </ul>
  </section>
}
