import test_tabs { css }
import server/scenarios { anonymous }
import ./account { joined, signed_in }
import ./helpers { draft_trial, open_trial }
import ./main { play }

with scenarios

test "a cutter starts trials, and sees the newest first" with test_tabs {
  play(() => {
    tab = signed_in("admin").open_tab("/")
    expect tab.is_visible("No trials yet")
    for name in ["Turnout coat", "Wildland shell"] {
      tab.click("New trial")
      tab.type("Jacket", name)
      tab.click("Start the trial")
      tab.visit("/")
    }

    expect tab.texts(css("main h2")) == ["Wildland shell", "Turnout coat"]
  })
}

test "a firefighter can't start a trial or list them" {
  play(() => {
    creating = Server.trials.create(TrialDetails { name: "Turnout coat" })
    _ = signed_in("admin").send(creating)
    ann = joined("ann")
    expect ann.send(creating) fails e and e.kind is :forbidden
    expect ann.send(Server.trials.list()).is_empty()
    expect anonymous().send(Server.trials.list()) fails e and e.kind is :signed_out
  })
}

test "a trial can be deleted until one of its revisions is opened" {
  play(() => {
    cutter = signed_in("admin")
    (unused, used) = (draft_trial(cutter), open_trial(cutter))
    _ = helpers.wearer_on(unused, "ann")
    cutter.send(Server.trials.delete(Seen.of(cutter.send(Server.trials.one(unused.id)))))
    expect cutter.send(Server.revisions.one(unused.revision_id)) fails e and e.kind is :not_found

    seen = cutter.send(Server.trials.one(used.id))
    expect cutter.send(Server.trials.delete(Seen.of(seen))) fails e
      and e.message.contains("has been opened")
    expect cutter.send(Server.trials.list()) == [seen]
  })
}

test "a cutter renames a trial, and then deletes it" with test_tabs {
  play(() => {
    cutter = signed_in("admin")
    tab = cutter.open_tab("/trials/{draft_trial(cutter).id}")
    tab.click("Edit details")
    tab.type("Jacket", " ")
    tab.click("Save")
    expect tab.is_visible("Enter a name of up to 80 characters.")
    tab.type("Jacket", "Rescue jacket")
    tab.click("Save")
    expect tab.texts(css("h1")) == ["Rescue jacket"]
    tab.click("Delete trial")
    tab.click("Delete")
    expect tab.is_visible("No trials yet")
  })
}
