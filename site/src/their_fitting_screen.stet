// One wearer's fitting, as a cutter sees it.
import calls
import locale
import ../../src/review { ListedFitting }
import ../../src/revisions
import ./layout { BackLink, Field, Shell }
import ./report_view { ReportView }

view TheirFittingScreen(
  id: Text,
  wearer_id: Text,
) at "/revisions/{id}/fittings/{wearer_id}" in Shell {
  live revision = await Server.revisions.one(id)
  live listed = await Server.review.list(id)

  <title>"A fitting of revision {@revision.number}"</title>
  <BackLink href="/revisions/{id}/fittings">"All fittings"</BackLink>
  if @listed.first_where(it => it.wearer_id == wearer_id) is some(fitting) {
    <header>
      <hgroup>
        <h1>"{fitting.wearer} in size {fitting.report.size}"</h1>
        <p>"Revision {@revision.number}, sent {locale.date_time(fitting.saved_at)}"</p>
      </hgroup>
    </header>
    <ReportView report={fitting.report} areas={@revision.sheet.areas}/>
    <Counting revision_id={id} fitting={fitting}/>
  } else {
    <h1>"This fitting has been withdrawn."</h1>
  }
}

view Counting(revision_id: Str, fitting: ListedFitting) {
  live decision = calls.deciding_on(fitting)

  <section>
    if fitting.set_aside is some(reason) {
      <h2>"This fitting is set aside"</h2>
      <p>{reason}</p>
      <div>
        <button on.click={await Server.review.count_again(revision_id, @decision.seen)}>
          "Count it again"
        </button>
      </div>
    } else {
      <h2>"Was it a fair test?"</h2>
      <p class="muted">"If not, leave it out of the results. Its wearer will see your reason."</p>
      <form on.submit={await Server.review.set_aside(revision_id, @decision.seen, form)}>
        <Field label="Reason" name="reason" placeholder="Worn without its liner" required/>
        <button>"Set it aside"</button>
      </form>
    }
  </section>
}
