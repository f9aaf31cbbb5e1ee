import test_tabs { css, open_tab }
import server/scenarios
import ./account { join_by_form, joined, signed_in }
import ./helpers { draft_trial, open_trial, wearer_on }
import ./main { play }

with scenarios

test "a newcomer follows the link on a hang tag, signs up and is on the trial" with test_tabs {
  play(() => {
    cutter = signed_in("admin")
    (trial, _) = (open_trial(cutter), open_trial(cutter, "Someone else's trial"))
    office = cutter.open_tab("/trials/{trial.id}")
    office.click("Copy link")
    expect office.copied()?.ends_with("/join/{trial.code}") == true
    expect office.texts(css(".code")) == [trial.code]

    tab = open_tab("/join/{trial.code}")
    join_by_form(tab, "ann")
    tab.click("Join the trial")
    expect tab.texts(css("article h2")) == ["Turnout coat"]
    office.reload()
    expect office.texts(css(".wearers li")) == ["ann"]

    office.click("Hang tags")
    expect office.texts(css(".tag .size")) == ["S", "M", "L", "XL"]
    expect office.count(css(".tag .code", text: trial.code)) == 4
  })
}

test "a replaced code stops working, and those who used it stay on the trial" with test_tabs {
  play(() => {
    cutter = signed_in("admin")
    trial = open_trial(cutter)
    ann = wearer_on(trial, "ann")
    office = cutter.open_tab("/trials/{trial.id}")
    office.click("Replace code")
    office.click("Replace")

    tab = joined("bo").open_tab("/")
    tab.type("Trial code", trial.code)
    tab.click("Join the trial")
    expect tab.has_text(css("form"), "No trial has that code.")
    tab.type("Trial code", office.texts(css(".code"))[0].lower_ascii())
    tab.click("Join the trial")
    expect tab.is_visible("Turnout coat") and ann.send(Server.wearing.my_trials()).size == 1
  })
}

test "a firefighter doesn't see a draft, and a cutter can't be a wearer" {
  play(() => {
    cutter = signed_in("admin")
    trial = draft_trial(cutter)
    expect wearer_on(trial, "ann").send(Server.wearing.my_trials())[0].revisions.is_empty()
    for code in [trial.code, "no such code"] {
      expect cutter.send(Server.wearing.join(code)) fails e and e.kind is :forbidden
    }
  })
}

test "a wearer's screens offer nothing to fill in on a closed revision or a draft" with test_tabs {
  play(() => {
    cutter = signed_in("admin")
    trial = open_trial(cutter)
    ann = wearer_on(trial, "ann")
    helpers.wear(trial, "bo", helpers.report("M"))
    helpers.set_open(cutter, trial.revision_id, false)
    anns = ann.open_tab("/")
    expect anns.is_visible("You haven't reported on this one. It's closed.")
    expect not anns.screen().contains("Start a fitting")

    bos = signed_in("bo").open_tab("/")
    expect bos.is_visible("You wore size M. It's closed.")
    bos.click("See my fitting of revision 1")
    expect bos.is_visible("You wore size M. It's closed, so its fittings can't change.")
    expect not bos.is_visible("Withdraw") and not bos.is_visible("Change my answers")

    expect wearer_on(draft_trial(cutter), "cy")
      .open_tab("/")
      .is_visible("You're on this trial. The cutter hasn't opened it for fittings yet.")
  })
}
