import test_tabs { BrowserTab, css }
import server/scenarios { wait }
import /share/fit { Fit, Movement, rating }
import /share/jacket { Area, Sheet, usual_sheet }
import /src/account { signed_in }
import /src/helpers { open_trial, report, saved_report, small_sheet, wearer_on }
import /src/main { play }
import ./tab_helpers { click_all }

with scenarios, test_tabs

const the_rest = "Everything else feels right"

fn fill_in(tab: BrowserTab) {
  click_all(tab, ["L", "Next", "Cuffs loose", "Shoulders loose", the_rest, "Next"])
  click_all(tab, ["Shoulders tight", the_rest, "Next", "Waist loose", the_rest, "Next"])
}

test "each answer is saved under its own movement and area, whatever the network does" {
  play(() => {
    trial = open_trial(signed_in("admin"))
    ann = wearer_on(trial, "ann")
    tab = ann.open_tab("/")
    tab.click("Start a fitting of revision 1")
    fill_in(tab)
    expect tab.name_of(css(".diagram svg"))
      == "Front of the jacket. Shoulders: Tight. Cuffs: Loose. Waist: Loose"
    tab.type("Note on Cuffs", "Covers my hands")
    tab.set_network(each(:ok, :lost_request(1), :lost_reply(1)))
    tab.click("Send my fitting")
    wait(45s)

    var expected = report("L", shoulders: "LTR", cuffs: "LRR", waist: "RRL")
    expected.ratings[1].note = "Covers my hands"
    expect saved_report(ann, trial.revision_id) == expected
    expect not tab.is_visible("Send my fitting")
  })
}

test "a step can't be skipped, and answers last through a reload until they're discarded" {
  play(() => {
    trial = open_trial(signed_in("admin"))
    tab = wearer_on(trial, "ann").open_tab("/fittings/{trial.revision_id}/edit")
    tab.click("Next")
    expect tab.is_visible("Choose the size on the jacket's tag.")
    click_all(tab, ["M", "Next", "Cuffs tight", "Send"])
    expect tab.is_visible("Still to rate: Shoulders, Waist.")

    wait(2s)
    tab.reload()
    expect tab.is_checked("M")
    tab.click("Next")
    expect tab.is_checked("Cuffs tight") and not tab.is_checked("Waist right")

    click_all(tab, ["Discard", "Size"])
    expect not tab.is_checked("M")
  })
}

test "a wearer is told if the revision closes while they're filling in the form" {
  play(() => {
    cutter = signed_in("admin")
    trial = open_trial(cutter)
    ann = wearer_on(trial, "ann")
    tab = ann.open_tab("/fittings/{trial.revision_id}/edit")
    fill_in(tab)
    helpers.set_open(cutter, trial.revision_id, false)
    tab.click("Send my fitting")
    expect tab.has_text(css("form"), "Revision 1 has been closed")
    expect saved_report(ann, trial.revision_id) is none
  })
}

test "a form that was begun before the next revision opened is saved under the one that was worn" {
  play(() => {
    cutter = signed_in("admin")
    trial = open_trial(cutter)
    ann = wearer_on(trial, "ann")
    tab = ann.open_tab("/fittings/{trial.revision_id}/edit")
    fill_in(tab)
    second = helpers.open_next_revision(cutter, trial)
    wait(20s)
    tab.click("Send my fitting")
    expect saved_report(ann, trial.revision_id)?.size == "L" and saved_report(ann, second) is none
  })
}

test "the form starts over if the cutter changes the areas" {
  play(() => {
    cutter = signed_in("admin")
    trial = open_trial(cutter)
    ann = wearer_on(trial, "ann")
    tab = ann.open_tab("/fittings/{trial.revision_id}/edit")
    fill_in(tab)
    helpers.set_sheet(cutter, trial.revision_id, Sheet {
      ..small_sheet(),
      areas: [small_sheet().areas[2]],
    })

    wait(20s)
    click_all(tab, ["M", "Next", "Waist tight", "Next", the_rest, "Next", the_rest, "Next"])
    tab.click("Send my fitting")
    expect saved_report(ann, trial.revision_id)
      == Report { size: "M", ratings: [rating("Waist", "TRR")] }
  })
}

test "answers that are brought back after the cutter reorders the areas can still be sent" {
  play(() => {
    cutter = signed_in("admin")
    trial = open_trial(cutter)
    ann = wearer_on(trial, "ann")
    tab = ann.open_tab("/fittings/{trial.revision_id}/edit")
    fill_in(tab)
    reordered = Sheet { ..small_sheet(), areas: small_sheet().areas.reversed() }
    helpers.set_sheet(cutter, trial.revision_id, reordered)
    wait(20s)
    click_all(tab, ["Continue here", "Send"])
    expect tab.name_of(css(".diagram svg"))
      == "Front of the jacket. Waist: Loose. Cuffs: Loose. Shoulders: Tight"

    tab.click("Send my fitting")
    expect saved_report(ann, trial.revision_id)?.ratings
      == report("L", "LTR", cuffs: "LRR", waist: "RRL").ratings.reversed()
  })
}

// What `fill_in` says of each area. It's never asked about the hem.
table Asked | area: Area                                   | letters: Str {
  shoulders | Area { name: "Shoulders", zone: :shoulders } | "LTR"
  cuffs     | Area { name: "Cuffs", zone: :cuffs }         | "LRR"
  waist     | Area { name: "Waist", zone: :waist }         | "RRL"
  hem       | Area { name: "Hem", zone: :hem }             | "RRR"
}

test "however the areas change, a resumed fitting keeps each answer under its own area" (
  first: Asked,
  others: List<Asked>,
  is_reloaded: Bool,
) {
  set_time_limit(3m)
  var listed: List<Asked> = [first]
  for other in others {
    if not listed.has(other) { listed.push(other) }
  }

  play(() => {
    cutter = signed_in("admin")
    trial = open_trial(cutter)
    ann = wearer_on(trial, "ann")
    tab = ann.open_tab("/fittings/{trial.revision_id}/edit")
    fill_in(tab)
    sheet = Sheet { ..small_sheet(), areas: listed.map(it => it.area) }
    helpers.set_sheet(cutter, trial.revision_id, sheet)
    wait(20s)
    if sheet != small_sheet() { tab.click("Continue here") }
    if is_reloaded {
      wait(2s)
      tab.reload()

      // Autosave asks again if the areas were only added to, and otherwise goes straight on.
      if tab.is_visible("Continue here") { tab.click("Continue here") }
    }

    tab.click("Send")
    expect tab.is_visible("Still to rate: Hem.") == listed.has(:hem)
    click_all(tab, ["Stand", the_rest, "Next", the_rest, "Next", the_rest, "Next"])
    tab.click("Send my fitting")
    expect saved_report(ann, trial.revision_id)
      == Report { size: "L", ratings: listed.map(it => rating(it.area.name, it.letters)) }
  })
}

test "a wearer reads their fitting back, corrects it and withdraws it" {
  play(() => {
    trial = open_trial(signed_in("admin"))
    ann = wearer_on(trial, "ann")
    _ = ann.send(helpers.first_save(trial.revision_id, report("M", "LRT", cuffs: "RLR")))
    tab = ann.open_tab("/")
    tab.click("See my fitting of revision 1")
    expect tab.texts(css("tbody .swatch")).chunks(4).map(row => row.join(" "))
      == ["Loose Right Tight Tight", "Right Loose Right Loose", "Right Right Right Right"]
    expect tab.count(
      css(".zone-shoulders.tone-tight, .zone-cuffs.tone-loose, .zone-waist.tone-right")
    ) == 3

    click_all(tab, [
      "Change my answers", "XL", "Crawl", "Shoulders right", "Next", "Send my fitting",
    ])
    expect tab.is_visible("You wore size XL.")
    expect saved_report(ann, trial.revision_id) == report("XL", "LRR", cuffs: "RLR")

    click_all(tab, ["Withdraw", "Withdraw it"])
    expect tab.is_visible("Start a fitting of revision 1")
  })
}

test "a wearer chooses again if the cutter removes their size, and keeps their answers" {
  play(() => {
    cutter = signed_in("admin")
    trial = open_trial(cutter)
    ann = wearer_on(trial, "ann")
    tab = ann.open_tab("/fittings/{trial.revision_id}/edit")
    fill_in(tab)
    helpers.set_sheet(cutter, trial.revision_id, Sheet { ..small_sheet(), sizes: ["40", "44"] })
    wait(20s)
    tab.click("Send my fitting")
    expect tab.is_visible("Choose the size on the jacket's tag.")
    click_all(tab, ["44", "Send", "Send my fitting"])
    expect saved_report(ann, trial.revision_id) == report("44", "LTR", cuffs: "LRR", waist: "RRL")
  })
}

test "a form doesn't overwrite another device's fitting until its wearer says so" {
  play(() => {
    trial = open_trial(signed_in("admin"))
    ann = wearer_on(trial, "ann")
    tab = ann.open_tab("/fittings/{trial.revision_id}/edit")
    fill_in(tab)
    _ = ann.send(
      helpers.first_save(trial.revision_id, report("S", "LTR", cuffs: "LRR", waist: "RRL"))
    )
    tab.click("Send my fitting")
    expect saved_report(ann, trial.revision_id)?.size == "S"
    click_all(tab, ["Keep mine", "Send my fitting"])
    expect saved_report(ann, trial.revision_id) == report("L", "LTR", cuffs: "LRR", waist: "RRL")
  })
}

test "pressing the down arrow as if to scroll changes no other area's answer" {
  play(() => {
    trial = open_trial(signed_in("admin"), sheet: usual_sheet())
    ann = wearer_on(trial, "ann")
    tab = ann.open_tab("/fittings/{trial.revision_id}/edit")
    click_all(tab, ["M", "Next", the_rest, "Shoulders loose"])
    for _ in 0..4 { tab.press("down") }
    expect tab.is_checked("Shoulders tight")  // The keys go round: tight, right, loose and tight.

    click_all(tab, ["Next", the_rest, "Next", the_rest, "Next", "Send my fitting"])
    expect saved_report(ann, trial.revision_id)?.ratings == usual_sheet().areas.map(area => {
      rating(area.name, if area.name == "Shoulders" { "TRR" } else { "RRR" })
    })
  })
}

test "the left arrow stays in the first area, and Tab goes on to the next without choosing" {
  play(() => {
    trial = open_trial(signed_in("admin"), sheet: usual_sheet())
    tab = wearer_on(trial, "ann").open_tab("/fittings/{trial.revision_id}/edit")
    click_all(tab, ["M", "Next", "Collar tight"])
    tab.press("left")
    expect tab.is_checked("Collar loose") and tab.count(css(".fits :checked")) == 1
    tab.press("tab")
    expect tab.is_focused("Shoulders tight")
    expect tab.is_checked("Collar loose") and tab.count(css(".fits :checked")) == 1
  })
}

// All that a wearer can do among one area's choices.
type Input = click(Fit) | press(Key)
type Key = up | down | left | right | space
type AreaPosition = Int where 0 <= it <= 2

// What the step shows for each of the small sheet's areas.
fn shown_answers(tab: BrowserTab) -> List<Fit?> {
  small_sheet().areas
    .map(area => Fit.all.first_where(it => tab.is_checked("{area.name} {it.name}")))
}

test "nothing that's done among one area's choices changes another's answer, or leaves the area" (
  movement: Movement,
  position: AreaPosition,
  inputs: List<Input>,
  is_correction: Bool,
) {
  set_time_limit(3m)
  play(() => {
    trial = open_trial(signed_in("admin"))
    ann = wearer_on(trial, "ann")
    if is_correction {
      _ = ann.send(helpers.first_save(trial.revision_id, report("M")))
    }

    tab = ann.open_tab("/fittings/{trial.revision_id}/edit")
    click_all(tab, ["M", "Next"])
    for _ in 0..Int(movement) { click_all(tab, [the_rest, "Next"]) }

    area = small_sheet().areas[position].name
    var expected = shown_answers(tab)
    tab.focus("{area} right")
    for input in inputs {
      match input {
        :click(fit) => tab.click("{area} {fit.name}")
        :press(key) => tab.press(key.name)
      }

      shown = shown_answers(tab)
      expected[position] = shown[position]
      expect shown == expected
      expect Fit.all.any(it => tab.is_focused("{area} {it.name}"))
    }

    tab.press("tab")
    expect shown_answers(tab) == expected
    if small_sheet().areas.get(position + 1) is some(next) {
      expect Fit.all.any(it => tab.is_focused("{next.name} {it.name}"))
    } else {
      expect tab.is_focused(the_rest)
    }

    for _ in Int(movement)..3 { click_all(tab, [the_rest, "Next"]) }
    tab.click("Send my fitting")
    saved = saved_report(ann, trial.revision_id) else panic("it was sent")
    for during in Movement.all {
      expect saved.ratings.map(it => it.during(during))
        == expected.map(fit => if during == movement { fit else :right } else { :right })
    }
  })
}
