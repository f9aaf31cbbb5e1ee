// The steps of the fitting form. No answer is chosen beforehand, so a skipped area can't pass for
// one that fits.
import editing { Draft }
import ../../share/fit { Fit, Movement, Rating }
import ../../share/jacket { Area, SizeName }
import ../../src/wearing { MyRevision }
import ./diagram { Diagram, FitSwatch, Mark }
import ./size_wording

table prompt(movement: Movement) -> Str {
  :standing => "Fasten the jacket, and stand with your arms at your sides."
  :reaching => "Reach overhead with both arms, as if pulling a ceiling, and then straight ahead."
  :crawling => "Crawl a few paces on your hands and knees, with your head up, as on a search."
}

pub fn answer(rating: Draft<Rating>, movement: Movement) -> Fit? {
  match movement {
    :standing => rating.standing.value()
    :reaching => rating.reaching.value()
    :crawling => rating.crawling.value()
  }
}

fn marks(areas: [Area], fits: [Fit?]) -> List<Mark> {
  List.filled_by(min(areas.size, fits.size), i => diagram.fit_mark(areas[i], fits[i]))
}

// `suiting` has the sizes that suit the wearer, or is none if there's no chart.
pub view SizeStep(
  revision: MyRevision,
  instructions: Str,
  suiting: List<SizeName>?,
  edit size: Draft<SizeName>,
) {
  <div class="stack">
    <hgroup>
      <h2 id="step-title" tabindex="-1">"Which size are you wearing?"</h2>
      <p>"Check that the jacket's tag says " <b>"Revision {revision.number}"</b> "."</p>
    </hgroup>
    if suiting is some(sizes) {
      <p class="suiting">{size_wording.suiting(sizes, "you")}</p>
    }
    <div class="sizes" role="radiogroup" aria-label="Size worn">
      for choice in revision.sizes {
        <label class="choice tone-listed">
          <input type="radio" value={choice} checked={edit @size}/>{choice}
        </label>
      }
    </div>
    if not instructions.is_blank() { <p class="alert written">{instructions}</p> }
  </div>
}

pub view MovementStep(movement: Movement, areas: List<Area>, edit ratings: Draft<List<Rating>>) {
  fn rate_the_rest_right() {
    for edit rating in @ratings {
      if answer(rating, movement) is not none { continue }
      match movement {
        :standing => rating.standing.set(:right)
        :reaching => rating.reaching.set(:right)
        :crawling => rating.crawling.set(:right)
      }
    }
  }

  <div class="halves">
    <div class="stack ratings">
      <hgroup>
        <h2 id="step-title" tabindex="-1">{movement.label}</h2><p>{prompt(movement)}</p>
      </hgroup>
      for i, rating in @ratings key i {
        area = rating.area.text()
        match movement {
          :standing => <FitChoice position={i} area={area} fit={edit @ratings[i].standing}/>
          :reaching => <FitChoice position={i} area={area} fit={edit @ratings[i].reaching}/>
          :crawling => <FitChoice position={i} area={area} fit={edit @ratings[i].crawling}/>
        }
      }
      <button type="button" on.click={rate_the_rest_right()}>"Everything else feels right"</button>
    </div>
    <div class="wide-only">
      <Diagram marks={marks(areas, @ratings.map(rating => answer(rating, movement)))}/>
    </div>
  </div>
}

// The browser groups radio buttons by their `name`, and keeps the arrow keys within a group.
view FitChoice(position: Int, area: Str, edit fit: Draft<Fit>) {
  <div class="fits" role="radiogroup" aria-label={area}>
    <b>{area}</b>
    for choice in Fit.all {
      <label class="choice tone-{choice.name}">
        <input
          type="radio"
          name="fit-{position}"
          aria-label="{area} {choice.name}"
          value={choice}
          checked={edit @fit}
        />
        {choice.label}
      </label>
    }
  </div>
}

pub view NotesStep(areas: List<Area>, edit ratings: Draft<List<Rating>>) {
  <div class="halves">
    <div class="stack">
      <hgroup>
        <h2 id="step-title" tabindex="-1">"Anything to add?"</h2>
        <p>"Notes are optional. It helps to know just where it pulled or snagged."</p>
      </hgroup>
      for i, rating in @ratings key i {
        <label>
          <span class="row">
            {rating.area.text()}
            if overall(rating) is some(fit) { <span class="end"><FitSwatch fit={fit}/></span> }
          </span>
          <input aria-label="Note on {rating.area.text()}" value={edit @ratings[i].note}/>
        </label>
      }
    </div>
    <Diagram marks={marks(areas, @ratings.map(rating => overall(rating)))}/>
  </div>
}

fn overall(rating: Draft<Rating>) -> Fit? { rating.value()?.overall() }
