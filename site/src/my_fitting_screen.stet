// A firefighter's own fitting of one revision.
import calls
import router
import widgets/dialog
import ../../share/fit { Report }
import ../../src/fittings
import ../../src/wearing
import ./layout { BackLink, Shell }
import ./report_view { ReportView }
import ./size_wording

view MyFittingScreen(id: Text) at "/fittings/{id}" in Shell {
  live jacket = await Server.wearing.my_jacket(id)
  live revision = @jacket.revision

  <title>"My fitting of {@jacket.trial.name}"</title>
  <BackLink href="/fittings">"My fittings"</BackLink>
  <header>
    <hgroup>
      <h1>"{@jacket.trial.name}, revision {@revision.number}"</h1>
      <p>
        if @revision.report is some(report) {
          "You wore size {report.size}."
          if not report.measurements.is_empty() {
            " You measured {size_wording.body(report.measurements)}."
          }
        } else {
          "You haven't reported on this one."
        }
        if not @revision.is_open { " It's closed, so its fittings can't change." }
      </p>
    </hgroup>
    if @revision.is_open and @revision.report is some(report) {
      <WithdrawButton revision_id={id} report={report}/>
      <a class="button primary" href="/fittings/{id}/edit">"Change my answers"</a>
    }
  </header>
  if @revision.set_aside is some(reason) {
    <p class="alert warning">"The cutter has left this fitting out of the results: {reason}"</p>
  }
  if @revision.report is some(report) { <ReportView report={report} areas={@revision.areas}/> }
}

view WithdrawButton(revision_id: Str, report: Report) {
  live decision = calls.deciding_on(report)

  <button
    on.click={
      if await dialog.confirm(
        "Withdraw this fitting?",
        "Your answers will be deleted.",
        accept: "Withdraw it",
        is_destructive: true,
      ) {
        await Server.fittings.withdraw(revision_id, @decision.seen)
        router.replace("/fittings")
      }
    }
  >
    "Withdraw"
  </button>
}
