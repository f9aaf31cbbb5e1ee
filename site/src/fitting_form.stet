// The form that a firefighter fills in with the jacket on. It has a step for each movement, so that
// they get down on the floor only once.
import drafts
import editing { Draft }
import router
import widgets/tabs
import widgets/toasts
import ../../share/fit { Movement, Rating, Report }
import ../../src/fittings
import ../../src/wearing { MyRevision }
import ./fitting_steps { MovementStep, NotesStep, SizeStep }
import ./layout { BackLink, Shell }
import ./measure_step { MeasureStep }

table Step | label: Str | movement: Movement? {
  measure  | "Measure"  | none
  size     | "Size"     | none
  stand    | "Stand"    | some(:standing)
  reach    | "Reach"    | some(:reaching)
  crawl    | "Crawl"    | some(:crawling)
  send     | "Send"     | none
}

view FittingFormScreen(id: Text) at "/fittings/{id}/edit" in Shell {
  live jacket = await Server.wearing.my_jacket(id)

  <title>"Fitting of {@jacket.trial.name}"</title>
  <BackLink href="/fittings">"My fittings"</BackLink>
  <header><h1>"{@jacket.trial.name}, revision {@jacket.revision.number}"</h1></header>
  if not @jacket.revision.is_open {
    <p class="alert warning">"The cutter has closed this revision, so answers can't be saved."</p>
  }

  // Until the first fitting, the cutter may change the areas. The form then starts over, and
  // offers to bring back the answers so far.
  <FittingForm
    key={@jacket.revision.areas.map(area => area.name).join("\n")}
    revision={@jacket.revision}
    instructions={@jacket.trial.instructions}
  />
}

view FittingForm(revision: MyRevision, instructions: Str) {
  var draft = Draft.of(revision.report).preset((edit new) => if revision.report is none {
    for area in revision.areas { new.ratings.add().area.set(area.name) }
  })

  live steps = Step.all.filter(it => it != :measure or revision.chart is not none)
  var step = @steps[0]
  var is_held_back = false
  var is_asked_again = false
  live is_outdated = not @draft.measurements.is_empty()
    and not measure_step.is_for(@draft.measurements, revision.chart)
  live suiting = revision.chart?.sizes_suiting(revision.sizes, @draft.measurements.value() else [])
  live listed = revision.areas.map(area => Text(area.name))
  live drafted = @draft.ratings.map(rating => Text(rating.area.text()))

  // Answers that are brought back may be for an earlier list of areas.
  task follow_areas {
    restart on @drafted

    if @drafted == @listed { return }
    wanted = @listed
    for name in wanted.filter(it => not @drafted.has(it)) { @draft.ratings.add().area.set(name) }

    @draft.ratings.retain(rating => wanted.has(rating.area.text()))
    @draft.ratings.sort_by(
      rating => wanted.find(rating.area.text()) else panic("unlisted areas have been removed")
    )
  }

  // Until the first fitting, the cutter may change the chart too, or remove it.
  task follow_chart {
    restart on (@is_outdated, @steps)

    if not @steps.has(@step) { @step = @steps[0] }
    if not @is_outdated { return }
    measure_step.start_over(edit @draft.measurements, revision.chart)
    if revision.chart is not none {
      (@step, @is_asked_again, @is_held_back) = (:measure, true, false)
    }
  }

  // Says what's still needed to finish a step, if anything is.
  fn lack(checked: Step) -> Text? {
    if checked == :measure {
      return measure_step.lack(@draft.measurements, try revision.chart)
    }

    if checked == :size and not revision.sizes.any(size => size == @draft.size.text()) {
      return "Choose the size on the jacket's tag."
    }

    movement = try checked.movement
    unrated = @draft.ratings.filter(rating => fitting_steps.answer(rating, movement) is none)
    if unrated.is_empty() { return none }
    "Still to rate: {unrated.map(rating => Text(rating.area.text())).join(", ")}."
  }

  // Stops early at any step that's unfinished.
  fn go_to(wanted: Step) {
    @step = @steps.first_where(it => it == wanted or lack(it) is not none) else wanted
    if @step != :measure { @is_asked_again = false }
    @is_held_back = @step != wanted
  }

  <form
    class="wide-form"
    edits={edit @draft}
    key={revision.id}
    on.submit={
      was_last = @step == :send
      go_to(Step.all.get(Int(@step) + 1) else :send)
      if @is_held_back { return }
      if not was_last {
        Window.focus("step-title")
      } else {
        await Server.fittings.save(revision.id, form)
        toasts.show("Thank you. Your fitting has been sent.", kind: :success)
        router.replace("/fittings/{revision.id}")
      }
    }
  >
    <drafts.Autosave name="fitting"/>
    <tabs.Tabs
      id="steps"
      aria-label="Steps"
      items={@steps}
      selected={@step}
      on.select={go_to(value)}
    >
      view label(shown) { {shown.label} }
    </tabs.Tabs>
    <tabs.Panel id="steps">
      if @step.movement is some(movement) {
        <MovementStep
          key={movement}
          movement={movement}
          areas={revision.areas}
          ratings={edit @draft.ratings}
        />
      } else if @step == :measure {
        if revision.chart is some(chart) {
          <MeasureStep
            chart={chart}
            is_asked_again={@is_asked_again}
            body={edit @draft.measurements}
          />
        }
      } else if @step == :size {
        <SizeStep
          revision={revision}
          instructions={instructions}
          suiting={@suiting}
          size={edit @draft.size}
        />
      } else {
        <NotesStep areas={revision.areas} ratings={edit @draft.ratings}/>
      }
    </tabs.Panel>
    if @step is :size | :send
        and @suiting is some(suited)
        and revision.sizes.first_where(it => it == @draft.size.text()) is some(worn)
        and not suited.has(worn) {
      <p class="alert warning" role="alert">
        "Size {worn} doesn't suit your measurements. If it's the one that you're wearing, you can still send your fitting."
      </p>
    }
    if @is_held_back and lack(@step) is some(needed) {
      <p class="alert warning" role="alert">{needed}</p>
    }
    <footer>
      <button class="primary">
        if @step == :send { "Send my fitting" } else { "Next" }
      </button>
    </footer>
  </form>
}
