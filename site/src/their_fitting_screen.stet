// One wearer's fitting, as a cutter sees it.
import calls
import locale
import ../../share/inclusion { Inclusion }
import ../../share/jacket { Sheet }
import ../../src/review { ListedFitting }
import ../../src/revisions
import ./layout { BackLink, Field, Shell }
import ./measurements_table { MeasurementsTable }
import ./report_view { ReportView }
import ./size_wording

view TheirFittingScreen(
  id: Text,
  wearer_id: Text,
) at "/revisions/{id}/fittings/{wearer_id}" in Shell {
  live revision = await Server.revisions.one(id)
  live listed = await Server.review.list(id)

  <title>"A fitting of revision {@revision.number}"</title>
  <BackLink href="/revisions/{id}/fittings">"All fittings"</BackLink>
  if @listed.first_where(it => it.wearer_id == wearer_id) is some(fitting) {
    <header>
      <hgroup>
        <h1>"{fitting.wearer} in size {fitting.report.size}"</h1>
        <p>"Revision {@revision.number}, sent {locale.date_time(fitting.saved_at)}"</p>
      </hgroup>
    </header>
    <ReportView report={fitting.report} areas={@revision.sheet.areas}/>
    <Counting revision_id={id} sheet={@revision.sheet} fitting={fitting}/>
  } else {
    <h1>"This fitting has been withdrawn."</h1>
  }
}

table explanation(inclusion: Inclusion, is_counted_anyway: Bool) -> Str {
  :counted        | _     => "This fitting is counted."
  :counted_anyway | _     => "This fitting is counted anyway, until its wearer changes their size or a measurement."
  :wrong_size     | _     => "This fitting is left out, since its wearer wore the wrong size."
  :no_size        | _     => "This fitting is left out, since no size suits its wearer."
  :set_aside      | true  => "A cutter chose to count this fitting anyway, but it stays out while it's set aside."
  :set_aside      | false => "This fitting stays out while it's set aside, whatever the chart says."
}

view Counting(revision_id: Str, sheet: Sheet, fitting: ListedFitting) {
  live decision = calls.deciding_on(fitting)

  if sheet.chart is some(chart) {
    suiting = chart.sizes_suiting(sheet.sizes, fitting.report.measurements)

    <section class="against-chart">
      <h2>"Against the size chart"</h2>
      <MeasurementsTable report={fitting.report} chart={chart}/>
      <p>
        "{size_wording.suiting(suiting, "this wearer")} "
        {explanation(fitting.inclusion, fitting.is_counted_anyway)}
      </p>
      if fitting.is_counted_anyway {
        <div>
          <button on.click={await Server.review.go_by_chart(revision_id, @decision.seen)}>
            "Don't count anyway"
          </button>
        </div>
      } else if inclusion.is_off_chart(fitting.report, sheet) {
        <div>
          <button on.click={await Server.review.count_anyway(revision_id, @decision.seen)}>
            "Count anyway"
          </button>
        </div>
      }
    </section>
  }
  <section>
    if fitting.set_aside is some(reason) {
      <h2>"This fitting is set aside"</h2>
      <p>{reason}</p>
      <div>
        <button on.click={await Server.review.count_again(revision_id, @decision.seen)}>
          "Count it again"
        </button>
      </div>
    } else {
      <h2>"Was it a fair test?"</h2>
      <p class="muted">"If not, leave it out of the results. Its wearer will see your reason."</p>
      <form on.submit={await Server.review.set_aside(revision_id, @decision.seen, form)}>
        <Field label="Reason" name="reason" placeholder="Worn without its liner" required/>
        <button>"Set it aside"</button>
      </form>
    }
  </section>
}
