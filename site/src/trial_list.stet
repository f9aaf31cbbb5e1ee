// A cutter's list of trials, and the form that starts another.
import icons { Icon }
import router
import widgets/dialog
import ../../src/results
import ../../src/trials { ShownTrial }
import ./diagram { Diagram }
import ./layout { Field }
import ./revision_card { StatusBadge }
import ./wording

pub view TrialList(listed: List<ShownTrial>) {
  var is_adding = false

  <title>"Trials"</title>
  <header>
    <hgroup><h1>"Trials"</h1><p>"The jackets that firefighters are trying on."</p></hgroup>
    <button class="primary" on.click={@is_adding = true}>
      <Icon name={icons.plus}/>"New trial"
    </button>
  </header>
  if listed.is_empty() {
    <div class="empty">
      <h2>"No trials yet"</h2>
      <p>"Start one, list the jacket's sizes and areas, and give its code to the firefighters."</p>
    </div>
  }
  <div class="cards">
    for trial in listed { <TrialCard trial={trial}/> }
  </div>
  if @is_adding { <NewTrialDialog on.close={@is_adding = false}/> }
}

view TrialCard(trial: ShownTrial) {
  live latest = trial.revisions.last_where(it => it.status != :draft or it.number == 1)

  <a class="card stack tile" href="/trials/{trial.id}" aria-label={trial.details.name}>
    <hgroup>
      <h2>{trial.details.name}</h2>
      <p>{trial.wearers.size.with_noun("firefighter", "firefighters")}</p>
    </hgroup>
    if @latest is some(revision) { <Thumbnail revision_id={revision.id}/> }
    <ul class="list">
      for revision in trial.revisions.reversed() {
        <li><div>"Revision {revision.number}"</div><StatusBadge status={revision.status}/></li>
      }
    </ul>
  </a>
}

view Thumbnail(revision_id: Str) {
  live loaded = Server.results.of_revision(revision_id)

  <Diagram marks={if @loaded is some(shown) { wording.marks_for_range(shown) } else { [] }}/>
}

view NewTrialDialog(on.close) {
  <dialog.Dialog aria-label="Start a trial" on.close={on.close()}>
    <form
      on.submit={
        id = await Server.trials.create(form)
        router.push("/trials/{id}")
      }
    >
      <h2>"Start a trial"</h2>
      <Field label="Jacket" name="name" placeholder="Structural turnout coat" required autofocus/>
      <label>
        "Instructions for wearers"
        <textarea name="instructions" placeholder="Wear it over your station shirt."></textarea>
      </label>
      <footer>
        <button type="button" on.click={on.close()}>"Cancel"</button>
        <button class="primary">"Start the trial"</button>
      </footer>
    </form>
  </dialog.Dialog>
}
