// One trial, as a cutter runs it.
import calls
import editing { Draft }
import icons { Icon }
import router
import widgets/dialog
import ../../src/results
import ../../src/revisions
import ../../src/trials { ShownTrial }
import ./history_table { HistoryTable }
import ./layout { BackLink, Field, Shell }
import ./revision_card { RevisionCard }
import ./wearers_panel { WearersPanel }

view TrialScreen(id: Text) at "/trials/{id}" in Shell {
  live trial = await Server.trials.one(id)
  live history = await Server.results.of_trial(id)
  live tried = @history.filter(shown => shown.revision.status != :draft)
  var is_editing = false

  <title>{@trial.details.name}</title>
  <BackLink href="/">"Trials"</BackLink>
  <header>
    <hgroup>
      <h1>{@trial.details.name}</h1>
      <p class="written">{@trial.details.instructions}</p>
    </hgroup>
    <button on.click={@is_editing = true}><Icon name={icons.pencil}/>"Edit details"</button>
    if @trial.revisions.all(revision => revision.status == :draft) {
      <DeleteTrialButton trial={@trial}/>
    } else if @trial.revisions.all(revision => revision.status != :draft) {
      <button
        on.click={
          added = await Server.revisions.add(id)
          router.push("/revisions/{added}/sheet")
        }
      >
        <Icon name={icons.plus}/>"New revision"
      </button>
    }
  </header>
  <div class="with-aside">
    <div class="stack">
      for shown in @history.reversed() key shown.revision.id { <RevisionCard shown={shown}/> }
    </div>
    <WearersPanel trial={@trial}/>
  </div>
  if @tried.size > 1 { <HistoryTable history={@tried}/> }
  if @is_editing {
    <DetailsDialog trial={@trial} on.close={@is_editing = false}/>
  }
}

view DetailsDialog(trial: ShownTrial, on.close) {
  var draft = Draft.of(trial.details)

  <dialog.Dialog aria-label="Edit the trial" on.close={on.close()}>
    <form
      edits={edit @draft}
      key={trial.id}
      on.submit={
        await Server.trials.update(trial.id, form)
        await on.close()
      }
    >
      <h2>"Edit the trial"</h2>
      <Field label="Jacket" value={edit @draft.name} required/>
      <label>
        "Instructions for wearers" <textarea value={edit @draft.instructions}></textarea>
      </label>
      <footer>
        <button type="button" on.click={on.close()}>"Cancel"</button>
        <button class="primary">"Save"</button>
      </footer>
    </form>
  </dialog.Dialog>
}

view DeleteTrialButton(trial: ShownTrial) {
  live decision = calls.deciding_on(trial)

  <button
    on.click={
      if await dialog.confirm(
        "Delete {trial.details.name}?",
        accept: "Delete",
        is_destructive: true,
      ) {
        await Server.trials.delete(@decision.seen)
        router.replace("/")
      }
    }
  >
    "Delete trial"
  </button>
}
