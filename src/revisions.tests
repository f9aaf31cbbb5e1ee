import tasks
import test_tabs { css }
import server/scenarios
import ./account { signed_in }
import ./helpers { charted_sheet, charted_trial, draft_trial, open_trial, small_sheet }
import ./main { play }
import ./people { invited }
import ./trials

with scenarios

test "the next revision is a draft with the same sizes and areas" {
  play(() => {
    cutter = signed_in("admin")
    trial = open_trial(cutter)
    helpers.set_sheet(cutter, trial.revision_id, Sheet { ..small_sheet(), changes: "First cut" })
    id = cutter.send(Server.revisions.add(trial.id))
    expect cutter.send(Server.revisions.one(id))
      == ShownRevision { id, trial_id: trial.id, number: 2, sheet: small_sheet(), status: :draft }
  })
}

test "a third revision follows the second, and not the first" {
  play(() => {
    cutter = signed_in("admin")
    trial = open_trial(cutter)
    regraded = Sheet { ..small_sheet(), sizes: ["38", "40"] }
    helpers.set_sheet(cutter, helpers.open_next_revision(cutter, trial), regraded)
    third = cutter.send(Server.revisions.one(cutter.send(Server.revisions.add(trial.id))))
    expect third.number == 3 and third.sheet == regraded
  })
}

test "the next revision has a copy of the chart" {
  play(() => {
    cutter = signed_in("admin")
    id = cutter.send(Server.revisions.add(charted_trial(cutter).id))
    expect cutter.send(Server.revisions.one(id)).sheet == charted_sheet()
  })
}

test "a chart is refused if a range is backward or missing, or its measurements break the rules" {
  play(() => {
    cutter = signed_in("admin")
    id = open_trial(cutter).revision_id
    four = helpers.even_chart(["S", "M", "L"], ["Chest", "Waist", "Neck", "Arm"])
    sheet = charted_sheet(four)
    call = cutter.new_call(Server.revisions.update(id, Edit.of(small_sheet(), sheet)))
    (medium, large) = (`"M","low":90.00,"high":100.00`, `,{"size":"L","low":90.00,"high":100.00}`)
    for (valid, wrong, message) in [
      (medium, `"M","low":104,"high":96`, "lower end of a range first"),
      (large, "", "Give every size a range"),
      (`{"name":"Arm"`, `{"name":"Hip","ranges":[]},{"name":"Arm"`, "from 1 to 4 measurements"),
      (`"Waist","ranges"`, `"chest","ranges"`, "each with its own name"),
    ] {
      reply = helpers.send_altered(call, valid, wrong)
      expect reply.status() == 400 and reply.contains(message)
    }

    expect cutter.send(Server.revisions.one(id)).sheet == small_sheet()
    expect helpers.send_altered(call, medium, `"M","low":96,"high":96`).status() == 200
  })
}

test "two cutters who draft the next revision at once make only one" {
  play(() => {
    cutters = [signed_in("admin"), invited("cat", :cutter).0]
    trial = open_trial(cutters[0])
    replies = tasks.map_index(2, i => cutters[i].post_call(Server.revisions.add(trial.id)))
    expect replies.count(reply => reply.contains("Revision 2 is still a draft")) == 1
    expect cutters[0].send(Server.trials.one(trial.id)).revisions.map(it => it.number) == [1, 2]
  })
}

test "a draft isn't opened if it has changed since the cutter saw it" {
  play(() => {
    cutter = signed_in("admin")
    seen = cutter.send(Server.revisions.one(draft_trial(cutter).revision_id))
    helpers.set_sheet(cutter, seen.id, Sheet { ..small_sheet(), sizes: ["38", "40"] })
    expect cutter.send(Server.revisions.set_open(Seen.of(seen), true)) fails e
      and e.code == "changed_elsewhere"
    expect helpers.set_open(cutter, seen.id, false) fails e and e.message.contains("still a draft")
  })
}

test "only a draft that follows another revision can be deleted" {
  play(() => {
    cutter = signed_in("admin")
    trial = draft_trial(cutter)
    first = Seen.of(cutter.send(Server.revisions.one(trial.revision_id)))
    expect cutter.send(Server.revisions.delete(first)) fails e and e.message.contains("the only")
    helpers.set_open(cutter, trial.revision_id, true)
    expect cutter.send(Server.revisions.delete(first)) fails e and e.message.contains("been opened")

    second = cutter.send(Server.revisions.one(cutter.send(Server.revisions.add(trial.id))))
    cutter.send(Server.revisions.delete(Seen.of(second)))
    expect cutter.send(Server.trials.one(trial.id)).revisions.size == 1
  })
}

test "a cutter opens, closes and reopens a revision, and deletes the next draft" with test_tabs {
  play(() => {
    cutter = signed_in("admin")
    trial = draft_trial(cutter)
    tab = cutter.open_tab("/trials/{trial.id}")
    expect tab.is_visible("S, M, L, XL") and tab.is_visible("Shoulders, Cuffs, Waist")
    expect not tab.is_visible("Delete draft") and not tab.is_visible("New revision")
    tab.click("Open it for fittings")
    tab.click("Close to fittings")
    expect tab.texts(css("article .stage")) == ["Closed"]
    tab.click("Reopen")

    _ = cutter.send(Server.revisions.add(trial.id))
    tab.reload()
    expect tab.texts(css("article .stage")) == ["Draft", "Open for fittings"]
    tab.click("Delete draft")
    tab.click("Delete")
    expect tab.texts(css("article h2")) == ["Revision 1"]
  })
}

test "a cutter lists sizes and areas, and the diagram follows" with test_tabs {
  play(() => {
    cutter = signed_in("admin")
    tab = cutter.open_tab("/trials/{draft_trial(cutter).id}")
    tab.click("Edit sizes and areas")
    tab.click("Remove S")
    tab.type("Sizes to add", "3XL, xl, 2XL,")
    tab.press_in("Sizes to add", "enter")
    tab.focus(css(".size-chips li:last-child button:not(.remove)"))
    for key in ["space", "left", "space"] { tab.press(key) }

    tab.click("Remove Cuffs")
    tab.type("Name of the area", "waist")
    tab.click("Add area")
    expect tab.is_visible("Waist is already listed.") and not tab.is_visible("Back")
    tab.type("Name of the area", "Drop tail")
    tab.type("Part of the diagram", "Lower back")
    tab.click("Add area")
    expect tab.count(css(".side-back .zone-lower_back.tone-listed")) == 1
    expect tab.count(css(".side-front .tone-listed")) == 2

    tab.click("Save")
    expect tab.is_visible("M, L, XL, 2XL, 3XL") and tab.is_visible("Shoulders, Waist, Drop tail")
  })
}

test "a range of one size is refused" with test_tabs {
  play(() => {
    cutter = signed_in("admin")
    tab = cutter.open_tab("/revisions/{draft_trial(cutter).revision_id}/sheet")
    for size in ["S", "M", "L"] { tab.click("Remove {size}") }
    tab.click("Save")
    expect tab.has_text(css("form"), "List from 2 to 24 sizes")
  })
}
