// Which fittings count, as the cutter's screens show it: those that are set aside, off the chart or
// counted anyway.
import test_tabs { BrowserTab, css }
import server/scenarios { TestClient }
import /share/size_chart { Hundredths, usual_chart }
import /src/account { signed_in }
import /src/helpers {
  charted_sheet, correct, first_save, measured_report, trial_with_two_in_the_wrong_size,
}
import /src/main { play }
import ./tab_helpers { click_all }

with scenarios, test_tabs

// The verdict on the shoulders, and then who is counted.
fn results(cutter: TestClient, id: Str) -> List<Text> {
  tab = cutter.open_tab("/revisions/{id}")
  shown = tab.texts(css(".charts .swatch")) + tab.texts(css("main header p"))
  tab.close()
  shown
}

const two_in_the_wrong_size = "9 wearers counted. 2 left out for wearing the wrong size."

test "the results tell a wearer in the wrong size from one whom no size suits" {
  play(() => {
    cutter = signed_in("admin")
    trial = helpers.charted_trial(cutter)
    for (name, answers) in [
      ("ann", measured_report("M", 96, 82)),
      ("bo", measured_report("M", 104.01, 90)),
      ("cy", measured_report("M", 90, 95)),
    ] {
      helpers.wear(trial, name, answers)
    }

    expect results(cutter, trial.revision_id) == [
      "No verdict yet",
      "1 wearer counted. 1 left out for wearing the wrong size. 1 left out because no size suits them.",
    ]
  })
}

test "two large wearers in M only make it tight if there's no chart" {
  has_chart = each(true, false)
  play(() => {
    cutter = signed_in("admin")
    trial = trial_with_two_in_the_wrong_size(cutter, has_chart)
    (shown, counts) = (
      results(cutter, trial.revision_id),
      cutter.open_tab("/trials/{trial.id}").texts(css(".counts .badge")),
    )
    if has_chart {
      expect shown == ["Fits in every size", two_in_the_wrong_size]
      expect counts == ["3 in S", "3 in M", "3 in L"]
    } else {
      expect shown == ["Tight in M only, most often when crawling", "11 wearers counted."]
      expect counts == ["3 in S", "5 in M", "3 in L"]
    }
  })
}

test "a wearer who corrects their measurements off the chart is no longer one of a size's three" {
  play(() => {
    cutter = signed_in("admin")
    id = trial_with_two_in_the_wrong_size(cutter).revision_id
    correct(signed_in("M2"), id, measured_report("M", 90, 95, "T"))
    expect results(cutter, id) == [
      "Fits in the sizes judged (provisional)",
      "8 wearers counted. 2 left out for wearing the wrong size. 1 left out because no size suits them.",
    ]
  })
}

// Opens a wearer's fitting, as the cutter does.
fn open_fitting(cutter: TestClient, id: Str, wearer: Str) -> BrowserTab {
  tab = cutter.open_tab("/revisions/{id}/fittings")
  tab.click(wearer)
  tab
}

test "a wearer who is counted anyway stays so until they change a measurement, and no longer" {
  play(() => {
    cutter = signed_in("admin")
    (id, ben) = (trial_with_two_in_the_wrong_size(cutter).revision_id, signed_in("ben"))
    open_fitting(cutter, id, "ben").click("Count anyway")
    with_ben: List<Text> = [
      "Tight in M only, most often when crawling",
      "10 wearers counted. 1 left out for wearing the wrong size.",
    ]
    expect results(cutter, id) == with_ben

    var noted = measured_report("M", 108, 90, "T")
    noted.ratings[0].note = "Can't lift my arms"
    correct(ben, id, noted)
    expect results(cutter, id) == with_ben
    for chest in [Hundredths(109), 108] {
      noted.measurements[0].length = chest
      correct(ben, id, noted)
      expect results(cutter, id) == ["Fits in every size", two_in_the_wrong_size]
    }
  })
}

test "a corrected size counts by itself, and setting aside outranks counting anyway" {
  play(() => {
    cutter = signed_in("admin")
    id = trial_with_two_in_the_wrong_size(cutter).revision_id
    correct(signed_in("ben"), id, measured_report("L", 108, 90, "T"))
    tab = open_fitting(cutter, id, "bob")
    tab.click("Count anyway")
    tab.type("Reason", "No liner")
    tab.click("Set it aside")
    expect tab.has_text(css("main"), "but it stays out while it's set aside.")
    expect results(cutter, id) == ["Fits in every size", "10 wearers counted."]

    tab.click("Count it again")
    expect results(cutter, id)
      == ["Tight in M only, most often when crawling", "11 wearers counted."]
    tab.click("Don't count anyway")
    expect results(cutter, id)
      == ["Fits in every size", "10 wearers counted. 1 left out for wearing the wrong size."]
  })
}

test "an area's notes and its charts by movement leave out a wearer in the wrong size" {
  play(() => {
    cutter = signed_in("admin")
    id = trial_with_two_in_the_wrong_size(cutter).revision_id
    var noted = measured_report("M", 108, 90, "T")
    noted.ratings[0].note = "Can't lift my arms"
    correct(signed_in("ben"), id, noted)
    tab = cutter.open_tab("/revisions/{id}/areas/0")
    expect tab.is_visible("Nobody has left a note about this area.")
    expect tab.name_of(css(".charts > :last-child .column:nth-child(2)"))
      == "M: 1 tight, 2 right, 0 loose"
  })
}

test "each revision goes by its own chart, and by the measurements that were sent for it" {
  play(() => {
    cutter = signed_in("admin")
    trial = trial_with_two_in_the_wrong_size(cutter)
    (ben, second) = (signed_in("ben"), helpers.open_next_revision(cutter, trial))
    expect helpers.saved_sheet(cutter, second).chart == usual_chart()
    var wider = usual_chart()
    wider.measurements[0].ranges[1].high = 108
    helpers.set_sheet(cutter, second, charted_sheet(wider))
    _ = ben.send(first_save(second, measured_report("M", 107, 90)))
    expect results(cutter, second) == ["No verdict yet", "1 wearer counted."]
    expect results(cutter, trial.revision_id) == ["Fits in every size", two_in_the_wrong_size]
    expect helpers.saved_report(ben, trial.revision_id) == measured_report("M", 108, 90, "T")
  })
}

test "setting a fitting aside changes the verdicts, and tells its wearer why" {
  play(() => {
    cutter = signed_in("admin")
    trial = helpers.worn_trial(cutter)
    tab = cutter.open_tab("/revisions/{trial.revision_id}/fittings")
    tab.click("bo")
    expect tab.texts(css("h1")) == ["bo in size S"]
    tab.type("Reason", "No liner")
    tab.click("Set it aside")
    expect signed_in("bo")
      .open_tab("/fittings/{trial.revision_id}")
      .has_text(css(".alert"), "No liner")

    tab.click("All fittings")
    expect tab.texts(css("tbody .badge")) == ["Set aside"]
    tab.click("Download CSV")
    marked =
      tab.downloads()[0].text().replace(`"`, "").lines().count(it => it.ends_with("No liner"))
    expect marked == 3  // one row for each of Bo's areas
    tab.click("Verdicts")
    expect tab.texts(css(".findings .swatch"))[0]
      == "Shoulders: Tight in M and L so far, most often when reaching"
    click_all(tab, ["Fittings", "bo", "Count it again", "All fittings"])
    expect tab.has_text(css("main header"), "12 wearers counted.")
  })
}

test "a wearer in the wrong size has no say in the movement, unless they're counted anyway" {
  play(() => {
    cutter = signed_in("admin")
    id = trial_with_two_in_the_wrong_size(cutter).revision_id
    var reaching = measured_report("M", 100, 86)
    reaching.ratings[0].reaching = :tight
    for name in ["M0", "M1"] { correct(signed_in(name), id, reaching) }
    tab = cutter.open_tab("/revisions/{id}")
    expect tab.texts(css(".charts .swatch")) == ["Tight in M only, most often when reaching"]

    helpers.count_anyway(cutter, id, "ben")
    tab.reload()
    expect tab.texts(css(".charts .swatch"))
      == ["Tight in M only, most often when reaching and crawling"]
  })
}

test "a fitting that's set aside can be counted anyway, which only tells once it's counted again" {
  play(() => {
    cutter = signed_in("admin")
    trial = helpers.charted_trial(cutter)
    id = trial.revision_id
    helpers.wear(trial, "Ben", measured_report("M", 108, 90))
    helpers.set_aside(cutter, id, "Ben")
    tab = open_fitting(cutter, id, "Ben")
    expect tab.has_text(
      css("main"),
      "This fitting stays out while it's set aside, whatever the chart says.",
    )

    tab.click("Count anyway")
    expect results(cutter, id) == ["No verdict yet", "0 wearers counted."]
    area = cutter.open_tab("/revisions/{id}/areas/0")
    expect area.count(css(".plot")) == 2 and area.count(css(".plot .mark")) == 0

    tab.click("Count it again")
    expect results(cutter, id) == ["No verdict yet", "1 wearer counted."]
    area.reload()
    expect area.count(css(".plot .mark")) == 2 and area.count(css(".plot .left-out")) == 0
  })
}
