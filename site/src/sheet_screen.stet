// Where a cutter lists a revision's sizes and areas, and gives it a size chart.
import calls
import drafts
import editing { Draft }
import router
import ../../share/jacket { Zone }
import ../../src/results
import ../../src/revisions
import ./diagram { Diagram, Mark }
import ./layout { Shell }
import ./sheet_lists { AreaList, SizeList }
import ./size_chart_editor { SizeChartEditor }

view SheetScreen(id: Text) at "/revisions/{id}/sheet" in Shell {
  live shown = await Server.results.of_revision(id)
  live revision = @shown.revision
  var draft = Draft.of(@revision.sheet)
  live sizes = @draft.sizes.filter_map(size => size.value())
  live areas = @draft.areas.filter_map(area => area.value())
  var typed_sizes = ""
  var typed_area = ""
  var typed_measurement = ""
  var chosen_zone = Zone.undrawn

  fn check_all_added() {
    if not @typed_sizes.is_blank() {
      fail calls.invalid("Press Add sizes first, or clear the sizes that you've typed.")
    }

    if not @typed_area.is_blank() or @chosen_zone != :undrawn {
      fail calls.invalid("Press Add area first, or clear the area that you've begun.")
    }

    if @draft.chart.is_on() and not @typed_measurement.is_blank() {
      fail calls.invalid("Press Add measurement first, or clear the name that you've typed.")
    }
  }

  // The first fitting may arrive while the cutter is editing, or before unsaved edits come back.
  task undo_late_edits {
    restart on (@shown.is_worn, @sizes, @areas, @draft.chart)

    if @shown.is_worn {
      @draft.sizes.set(@revision.sheet.sizes)
      @draft.areas.set(@revision.sheet.areas)
      @draft.chart.set(@revision.sheet.chart)
    }
  }

  <title>"Sizes and areas"</title>
  <h1>"Sizes and areas of revision {@revision.number}"</h1>
  <form
    class="wide-form"
    edits={edit @draft}
    key={id}
    on.submit={
      if not @shown.is_worn { check_all_added() }
      await Server.revisions.update(id, form)
      router.push("/trials/{@revision.trial_id}")
    }
  >
    <drafts.Autosave name="sheet"/>
    <div class="halves">
      <div class="stack">
        if @shown.is_worn {
          <p class="alert">
            "This revision has been worn, so its sizes and areas are fixed, and a size chart can't be added, changed or removed. Start a new revision to change them."
          </p>
        } else {
          <SizeList
            sizes={@sizes}
            typed={edit @typed_sizes}
            on.change={
              @draft.sizes.clear()
              for size in value { @draft.sizes.add().set(size) }
            }
          />
          <AreaList
            areas={@areas}
            zone={edit @chosen_zone}
            typed={edit @typed_area}
            on.change={
              @draft.areas.clear()
              for area in value { @draft.areas.add().set(area) }
            }
          />
        }
      </div>
      <div class="card stack">
        <Diagram
          marks={@areas.map(area => Mark { zone: area.zone, tone: :listed, label: area.name })}
        />
        <label>
          "What changed in this revision"
          <textarea
            value={edit @draft.changes}
            placeholder="Added 2 cm across the back yoke."
          ></textarea>
        </label>
        <small class="muted">"Wearers aren't shown this, so it can't sway their ratings."</small>
      </div>
    </div>
    if not @shown.is_worn {
      <SizeChartEditor sizes={@sizes} chart={edit @draft.chart} typed={edit @typed_measurement}/>
    }
    <footer>
      <button
        type="button"
        on.click={
          form.reset()
          router.push("/trials/{@revision.trial_id}")
        }
      >
        "Cancel"
      </button>
      <button class="primary">"Save"</button>
    </footer>
  </form>
}
