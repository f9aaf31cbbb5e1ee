// What holds for every route that a person is asked to confirm.
import calls { Edit }
import test_tabs { css }
import server/scenarios { stored_rows, wait }
import ../share/jacket { Sheet }
import /site/src/tab_helpers { click_all }
import ./account { signed_in }
import ./fittings
import ./helpers { draft_trial, first_save, open_trial, report, small_sheet, wearer_on }
import ./main { play }
import ./people { invited }
import ./revisions

with scenarios, test_tabs

table Question | asks: Str      | accepts: Str {
  trial        | "Delete trial" | "Delete"
  draft        | "Delete draft" | "Delete"
  code         | "Replace code" | "Replace"
  fitting      | "Withdraw"     | "Withdraw it"
}

test "agreeing to a question saves nothing if what it was about has changed since it was asked" {
  set_time_limit(3m)
  question = each(Question.trial, :draft, :code, :fitting)
  has_heard = each(true, false)
  play(() => {
    cutter = signed_in("admin")
    trial = if question == :trial { draft_trial(cutter) } else { open_trial(cutter) }
    ann = wearer_on(trial, "ann")
    var id = copy trial.revision_id
    if question == :draft { id = cutter.send(Server.revisions.add(trial.id)) }
    if question == :fitting { _ = ann.send(first_save(id, report("M"))) }
    tab = if question == :fitting {
      ann.open_tab("/fittings/{id}")
    } else {
      cutter.open_tab("/trials/{trial.id}")
    }

    tab.click(question.asks)
    if not has_heard { tab.set_network(:offline) }
    match question {
      :trial | :draft => helpers.set_sheet(cutter, id, Sheet { ..small_sheet(), changes: "Wider" })
      :code => {
        other = invited("cat", :cutter).0.open_tab("/trials/{trial.id}")
        click_all(other, [question.asks, question.accepts])
      }
      :fitting =>
        _ = ann.send(Server.fittings.save(id, Edit.of(some(report("M")), some(report("L")))))
    }

    saved = ["trials", "revisions", "fittings"].map(name => stored_rows(name))
    wait(2s)
    tab.click(question.accepts)
    tab.set_network(:ok)
    wait(45s)
    expect ["trials", "revisions", "fittings"].map(name => stored_rows(name)) == saved
  })
}
