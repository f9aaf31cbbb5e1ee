// One area in detail: which movements bring on a complaint, and what the wearers wrote.
import ../../share/fit { Movement, Rating }
import ../../share/tally { Tally }
import ../../src/results { SizeCount }
import ../../src/review { ListedFitting }
import ./chart { Chart, ChartLegend }
import ./diagram { FitSwatch, Swatch }
import ./layout { BackLink, Shell }
import ./results_screen { ThinSizes }
import ./wording

data Answer { key wearer_id: Text, wearer: Text, size: Text, rating: Rating }

fn counted_answers(fittings: [ListedFitting], area: Str) -> List<Answer> {
  fittings.filter(it => it.set_aside is none).filter_map(it => {
    rating = try it.report.rating_of(area)
    some(Answer { wearer_id: it.wearer_id, wearer: it.wearer, size: it.report.size, rating })
  })
}

fn tallies_during(movement: Movement, answers: [Answer], sizes: [SizeCount]) -> List<Tally> {
  sizes.map(
    size => Tally(answers.filter(it => it.size == size.name).map(it => it.rating.during(movement)))
  )
}

view AreaScreen(id: Text, position: Int) at "/revisions/{id}/areas/{position}" in Shell {
  live shown = await Server.results.of_revision(id)
  live listed = await Server.review.list(id)

  <BackLink href="/revisions/{id}">
    "{@shown.trial_name}, revision {@shown.revision.number}"
  </BackLink>
  if @shown.areas.get(position) is some(result) {
    answers = counted_answers(@listed, result.area.name)
    (tone, words) = wording.summary(result, @shown.sizes)

    <title>{result.area.name}</title>
    <header>
      <hgroup><h1>{result.area.name}</h1><p><Swatch tone={tone}>{words}</Swatch></p></hgroup>
    </header>
    <ThinSizes shown={@shown}/>
    <div class="cards charts">
      <article class="card stack">
        <h2>"Counted as"</h2>
        <Chart label="All movements" sizes={@shown.sizes} tallies={result.tallies}/>
      </article>
      for movement in Movement.all {
        <article class="card stack">
          <h2>{movement.label}</h2>
          <Chart
            label={movement.label}
            sizes={@shown.sizes}
            tallies={tallies_during(movement, answers, @shown.sizes)}
          />
        </article>
      }
    </div>
    <ChartLegend/>
    <Notes revision_id={id} answers={answers.filter(it => not it.rating.note.is_blank())}/>
  } else {
    <h1>"This revision has no such area."</h1>
  }
}

view Notes(revision_id: Str, answers: List<Answer>) {
  <section>
    <h2>"In their words"</h2>
    if answers.is_empty() {
      <p class="muted">"Nobody has left a note about this area."</p>
    }
    <ul class="list">
      for answer in answers {
        <li>
          <div>
            <q>{answer.rating.note}</q>
            <small>
              <a href="/revisions/{revision_id}/fittings/{answer.wearer_id}">
                "{answer.wearer}, size {answer.size}"
              </a>
            </small>
          </div>
          <FitSwatch fit={answer.rating.overall()}/>
        </li>
      }
    </ul>
  </section>
}
