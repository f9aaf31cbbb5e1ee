import test_tabs { css }
import server/scenarios
import /share/fit { Report, rating }
import /share/jacket { Area, Sheet }
import /src/account { signed_in }
import /src/helpers { first_save, open_trial, report, wear, worn_trial }
import /src/main { play }
import /src/people { invited }

with scenarios, test_tabs

test "revisions are compared by their areas' names, wherever those are listed" {
  play(() => {
    cutter = signed_in("admin")
    trial = worn_trial(cutter)
    second = helpers.open_next_revision(cutter, trial)
    helpers.set_sheet(cutter, second, Sheet {
      sizes: ["S", "M"],
      areas: [Area { name: "waist", zone: :waist }],
    })

    for name in ["ann", "bo", "cy"] {
      _ = signed_in(name)
        .send(first_save(second, Report { size: "M", ratings: [rating("waist", "RRR")] }))
    }

    tab = cutter.open_tab("/")
    expect tab.is_visible("12 firefighters")
    tab.click("Turnout coat")
    expect tab.texts(css(".counts .badge"))
      == ["0 in S", "3 in M", "3 in S", "4 in M", "3 in L", "2 in XL"]
    expect tab.texts(css(".counts .warning")) == ["0 in S", "2 in XL"]
    expect tab.count(css("article:first-child .zone-waist.tone-right")) == 1
    expect tab.count(css("article:last-child .zone-waist.tone-partly_tight")) == 1
    expect tab.texts(css("tbody b")) == ["waist", "Shoulders", "Cuffs"]
    expect tab.texts(css("tbody .swatch, tbody .muted"))[..4] == [
      "Tight in M only, most often when standing and crawling (provisional)",
      "Fits in the sizes judged (provisional)",
      "Tight across every size judged, most often when reaching (provisional)",
      "Not listed",
    ]
  })
}

test "the comparison marks a verdict as provisional until every size has three wearers" {
  play(() => {
    cutter = signed_in("admin")
    trial = worn_trial(cutter)
    _ = helpers.open_next_revision(cutter, trial)
    tab = cutter.open_tab("/trials/{trial.id}")
    expect tab.texts(css("tbody .swatch"))[4..]
      == ["Tight in M only, most often when standing and crawling (provisional)", "No verdict yet"]

    wear(trial, "max", report("XL"))
    tab.reload()
    expect tab.texts(css("tbody .swatch"))[4]
      == "Tight in M and XL, with no trend, most often when crawling"
  })
}

test "a cutter doesn't replace a code that another has just replaced" {
  play(() => {
    trial = open_trial(signed_in("admin"))
    tabs =
      [signed_in("admin"), invited("cat", :cutter).0].map(it => it.open_tab("/trials/{trial.id}"))
    for tab in tabs { tab.click("Replace code") }
    tabs[0].click("Replace")
    printed = tabs[0].texts(css(".code"))
    tabs[1].click("Replace")
    tabs[0].reload()
    expect tabs[0].texts(css(".code")) == printed and printed != [trial.code]
  })
}

test "a revision's card names its chart's measurements" {
  play(() => {
    cutter = signed_in("admin")
    tab = cutter.open_tab("/trials/{helpers.charted_trial(cutter).id}")
    expect tab.is_visible("Chest, Waist (cm)")
  })
}
