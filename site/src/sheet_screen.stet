// Where a cutter lists a revision's sizes and areas.
import editing { Draft }
import router
import ../../src/results
import ../../src/revisions
import ./diagram { Diagram, Mark }
import ./layout { Shell }
import ./sheet_lists { AreaList, SizeList }

view SheetScreen(id: Text) at "/revisions/{id}/sheet" in Shell {
  live shown = await Server.results.of_revision(id)
  live revision = @shown.revision
  var draft = Draft.of(@revision.sheet)
  live sizes = @draft.sizes.filter_map(size => size.value())
  live areas = @draft.areas.filter_map(area => area.value())

  // The first fitting may arrive while the cutter is editing.
  task undo_late_edits {
    restart on @shown.is_worn

    if @shown.is_worn {
      @draft.sizes.set(@revision.sheet.sizes)
      @draft.areas.set(@revision.sheet.areas)
    }
  }

  <title>"Sizes and areas"</title>
  <h1>"Sizes and areas of revision {@revision.number}"</h1>
  <form
    class="wide-form"
    edits={edit @draft}
    key={id}
    on.submit={
      await Server.revisions.update(id, form)
      router.push("/trials/{@revision.trial_id}")
    }
  >
    <div class="halves">
      <div class="stack">
        if @shown.is_worn {
          <p class="alert">
            "This revision has been worn, so its sizes and areas are fixed. Start a new revision to change them."
          </p>
        } else {
          <SizeList
            sizes={@sizes}
            on.change={
              @draft.sizes.clear()
              for size in value { @draft.sizes.add().set(size) }
            }
          />
          <AreaList
            areas={@areas}
            on.change={
              @draft.areas.clear()
              for area in value { @draft.areas.add().set(area) }
            }
          />
        }
      </div>
      <div class="card stack">
        <Diagram
          marks={@areas.map(area => Mark { zone: area.zone, tone: :listed, label: area.name })}
        />
        <label>
          "What changed in this revision"
          <textarea
            value={edit @draft.changes}
            placeholder="Added 2 cm across the back yoke."
          ></textarea>
        </label>
        <small class="muted">"Wearers aren't shown this, so it can't sway their ratings."</small>
      </div>
    </div>
    <footer>
      <button type="button" on.click={router.push("/trials/{@revision.trial_id}")}>"Cancel"</button>
      <button class="primary">"Save"</button>
    </footer>
  </form>
}
