import test_tabs { css, open_tab }
import server/scenarios
import ./account { join_by_form, joined, signed_in }
import ./helpers { draft_trial, open_trial, wearer_on }
import ./main { play }

with scenarios

test "a newcomer follows the link on a hang tag, signs up and is on the trial" with test_tabs {
  play(() => {
    cutter = signed_in("admin")
    (trial, _) = (open_trial(cutter), open_trial(cutter, "Someone else's trial"))
    office = cutter.open_tab("/trials/{trial.id}")
    office.click("Copy link")
    expect office.copied()?.ends_with("/join/{trial.code}") == true
    expect office.texts(css(".code")) == [trial.code]

    tab = open_tab("/join/{trial.code}")
    join_by_form(tab, "ann")
    tab.click("Join the trial")
    expect tab.texts(css("article h2")) == ["Turnout coat"]
    office.reload()
    expect office.texts(css(".wearers li")) == ["ann"]

    office.click("Hang tags")
    expect office.texts(css(".tag .size")) == ["S", "M", "L", "XL"]
    expect office.count(css(".tag .code", text: trial.code)) == 4
  })
}

test "a replaced code stops working, and those who used it stay on the trial" with test_tabs {
  play(() => {
    cutter = signed_in("admin")
    trial = open_trial(cutter)
    ann = wearer_on(trial, "ann")
    office = cutter.open_tab("/trials/{trial.id}")
    office.click("Replace code")
    office.click("Replace")

    tab = joined("bo").open_tab("/")
    tab.type("Trial code", trial.code)
    tab.click("Join the trial")
    expect tab.has_text(css("form"), "No trial has that code.")
    tab.type("Trial code", office.texts(css(".code"))[0].lower_ascii())
    tab.click("Join the trial")
    expect tab.is_visible("Turnout coat") and ann.send(Server.wearing.my_trials()).size == 1
  })
}

test "a firefighter doesn't see a draft, and a cutter can't be a wearer" {
  play(() => {
    cutter = signed_in("admin")
    trial = draft_trial(cutter)
    expect wearer_on(trial, "ann").send(Server.wearing.my_trials())[0].revisions.is_empty()
    expect cutter.send(Server.wearing.join(trial.code)) fails e and e.kind is :forbidden
  })
}
