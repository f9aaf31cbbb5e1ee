// A revision on its trial's screen, with the buttons that move it along.
import calls
import widgets/dialog
import ../../share/jacket { Status }
import ../../share/tally { min_wearers }
import ../../src/results { Results, SizeCount }
import ../../src/revisions { ShownRevision }
import ./diagram { Diagram }
import ./wording

pub view RevisionCard(shown: Results) {
  live revision = shown.revision
  live sheet = @revision.sheet

  <article class="card stack" aria-label="Revision {@revision.number}">
    <div class="summary">
      <div class="stack">
        <div class="row">
          <h2>"Revision {@revision.number}"</h2><StatusBadge status={@revision.status}/>
        </div>
        if not @sheet.changes.is_blank() { <p class="written">{@sheet.changes}</p> }
        <dl class="facts">
          <dt>"Sizes"</dt><dd>{@sheet.sizes.join(", ")}</dd>
          <dt>"Areas"</dt><dd>{@sheet.areas.map(area => area.name).join(", ")}</dd>
          if @sheet.chart is some(chart) {
            names = chart.measurements.map(it => it.name).join(", ")
            <dt>"Size chart"</dt><dd>"{names} ({chart.unit.symbol})"</dd>
          }
          if @revision.status != :draft {
            <dt>"Wearers"</dt><dd><WearerCounts sizes={shown.sizes}/></dd>
          }
        </dl>
      </div>
      <Diagram marks={wording.marks_for_range(shown)}/>
    </div>
    <RevisionButtons revision={@revision} is_worn={shown.is_worn}/>
  </article>
}

view WearerCounts(sizes: List<SizeCount>) {
  <div class="row counts">
    for size in sizes {
      <span class="badge" class.warning={size.wearers < min_wearers}>
        "{size.wearers} in {size.name}"
      </span>
    }
  </div>
}

pub view StatusBadge(status: Status) {
  <span class="badge stage" class.success={status == :open} class.warning={status == :draft}>
    {status.label}
  </span>
}

view RevisionButtons(revision: ShownRevision, is_worn: Bool) {
  live decision = calls.deciding_on(revision)

  <div class="row">
    if revision.status == :draft {
      <button class="primary" on.click={await Server.revisions.set_open(@decision.seen, true)}>
        "Open it for fittings"
      </button>
    } else {
      <a class="button" class.primary={revision.status == :open} href="/revisions/{revision.id}">
        "See results"
      </a>
    }
    <a class="button" href="/revisions/{revision.id}/sheet">
      if is_worn { "Edit what changed" } else { "Edit sizes and areas" }
    </a>
    <a class="button" href="/trials/{revision.trial_id}/tags/{revision.number}">"Hang tags"</a>
    match revision.status {
      :draft => {
        <button
          class="ghost end"
          on.click={
            if await dialog.confirm("Delete this draft?", accept: "Delete", is_destructive: true) {
              await Server.revisions.delete(@decision.seen)
            }
          }
          hidden={revision.number == 1}
        >
          "Delete draft"
        </button>
      }
      :open => {
        <button class="ghost end" on.click={await Server.revisions.set_open(@decision.seen, false)}>
          "Close to fittings"
        </button>
      }
      :closed => {
        <button class="ghost end" on.click={await Server.revisions.set_open(@decision.seen, true)}>
          "Reopen"
        </button>
      }
    }
  </div>
}
