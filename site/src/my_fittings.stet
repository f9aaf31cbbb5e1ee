// A wearer's trials and fittings.
import ../../src/wearing { MyRevision, MyTrial }
import ./diagram { Diagram }
import ./join_screen { CodeForm }

pub view MyFittings(joined: List<MyTrial>, may_join: Bool) {
  <title>"My fittings"</title>
  <hgroup>
    <h1>"My fittings"</h1>
    <p>
      "Say where a trial jacket binds or hangs loose. Only you and the pattern cutters see your answers."
    </p>
  </hgroup>
  if joined.is_empty() and may_join {
    <CodeForm/>
  } else {
    <div class.with-aside={may_join}>
      <div class="stack">
        for trial in joined { <TrialCard trial={trial}/> }
      </div>
      if may_join { <CodeForm is_primary={false}/> }
    </div>
  }
}

view TrialCard(trial: MyTrial) {
  <article class="card stack">
    <hgroup>
      <h2>{trial.details.name}</h2><p class="written">{trial.details.instructions}</p>
    </hgroup>
    if trial.revisions.is_empty() {
      <p class="muted">"You're on this trial. The cutter hasn't opened it for fittings yet."</p>
    }
    <ul class="list">
      for revision in trial.revisions.reversed() { <RevisionRow revision={revision}/> }
    </ul>
  </article>
}

view RevisionRow(revision: MyRevision) {
  <li>
    <div>
      <b>"Revision {revision.number}"</b>
      <small>
        if revision.report is some(report) {
          "You wore size {report.size}."
        } else {
          "You haven't reported on this one."
        }
        if not revision.is_open { " It's closed." }
      </small>
    </div>
    if revision.report is some(report) {
      <div class="thumbnail wide-only">
        <Diagram marks={diagram.report_marks(report, revision.areas)}/>
      </div>
      <a
        class="button"
        href="/fittings/{revision.id}"
        aria-label="See my fitting of revision {revision.number}"
      >
        "See my fitting"
      </a>
    } else if revision.is_open {
      <a
        class="button primary"
        href="/fittings/{revision.id}/edit"
        aria-label="Start a fitting of revision {revision.number}"
      >
        "Start a fitting"
      </a>
    }
  </li>
}
