import test_tabs { css, role }
import server/scenarios { wait }
import /src/account { signed_in }
import /src/helpers { worn_trial }
import /src/main { play }
import ./chart { bars }

with scenarios, test_tabs

test "an area's screen splits it by movement, and leaves out what's set aside" {
  play(() => {
    cutter = signed_in("admin")
    tab = cutter.open_tab("/revisions/{worn_trial(cutter).revision_id}")
    tab.click(css(".charts > :first-child"))
    expect tab.texts(css(".charts h2")) == ["Counted as", "Standing", "Reaching", "Crawling"]
    expect [1, 2, 3, 4].map(chart => bars(tab, chart)[0]) == [
      "S: 3 tight, 0 right, 0 loose",
      "S: 1 tight, 1 right, 1 loose",
      "S: 2 tight, 0 right, 1 loose",
      "S: 2 tight, 1 right, 0 loose",
    ]
    expect tab.texts(css("q")) == ["Pulls at the seam"]

    tab.click("ann, size S")
    tab.type("Reason", "No liner")
    tab.click("Set it aside")
    tab.back()
    expect tab.is_visible("Nobody has left a note about this area.")
    expect bars(tab, 3)[0] == "S: 1 tight, 0 right, 1 loose, too few to count"
  })
}

test "an area's screen has only that area's answers, and there's none past the ends of the sheet" {
  play(() => {
    cutter = signed_in("admin")
    id = worn_trial(cutter).revision_id
    tab = cutter.open_tab("/revisions/{id}/areas/1")
    expect tab.texts(css("h1")) == ["Cuffs"] and tab.count(css("q")) == 0
    expect [2, 3, 4].map(chart => bars(tab, chart)[1]) == [
      "M: 0 tight, 1 right, 3 loose",
      "M: 0 tight, 2 right, 2 loose",
      "M: 1 tight, 3 right, 0 loose",
    ]

    for position in [-1, 3] {
      tab.visit("/revisions/{id}/areas/{position}")
      expect tab.is_visible("This revision has no such area.")
    }
  })
}

test "a bar's counts can be read with the keyboard" {
  play(() => {
    cutter = signed_in("admin")
    tab = cutter.open_tab("/revisions/{worn_trial(cutter).revision_id}/areas/1")
    tab.focus(css(".back-link"))
    for _ in 0..2 { tab.press("tab") }
    wait(1s)
    expect tab.texts(role(:tooltip)) == ["M: 1 tight, 1 right, 2 loose"]
  })
}

test "Tab brings up every tooltip on an area's screen" {
  position = each(0..3)
  play(() => {
    cutter = signed_in("admin")
    tab = cutter.open_tab("/revisions/{worn_trial(cutter).revision_id}/areas/{position}")
    tab.focus(css(".back-link"))
    var shown = List<Text>()
    for _ in 0..tab.count(css("main [data-tip]")) {
      tab.press("tab")
      wait(1s)
      shown += tab.texts(role(:tooltip))
    }

    expect shown == [1, 2, 3, 4].flat_map(chart => bars(tab, chart))
  })
}
