import test_tabs { BrowserTab, css, open_blank_tab }
import server/scenarios { wait }
import /share/jacket { Sheet }
import /share/size_chart { measurement, usual_chart }
import /src/account { signed_in }
import /src/helpers {
  charted_sheet, charted_trial, open_trial, report, saved_sheet, shoulders_sheet, wear,
}
import /src/main { play }
import ./tab_helpers { click_all }

with scenarios, test_tabs

fn add_measurement(tab: BrowserTab, name: Str) {
  tab.type("Name of the measurement", name)
  tab.click("Add measurement")
}

fn enter_range(tab: BrowserTab, cell: Str, low: Str, high: Str) {
  tab.type("{cell}, from", low)
  tab.type("{cell}, to", high)
}

test "a cutter adds a chart, which lasts through a reload, and removes it" {
  play(() => {
    cutter = signed_in("admin")
    id = open_trial(cutter, sheet: shoulders_sheet()).revision_id
    tab = cutter.open_tab("/revisions/{id}/sheet")
    tab.click("Add a size chart")
    tab.type("Unit", "Inches")
    add_measurement(tab, " Chest ")
    enter_range(tab, "Chest in S", "34.5", "38")
    enter_range(tab, "Chest in M", "38", "38")
    wait(2s)
    tab.reload()
    enter_range(tab, "Chest in L", "40", "44.25")
    tab.click("Save")
    expect saved_sheet(cutter, id).chart == SizeChart {
      unit: :inches,
      measurements: [measurement("Chest", [(34.5, 38), (38, 38), (40, 44.25)])],
    }

    click_all(tab, ["Edit sizes and areas", "Remove the chart", "Save"])
    expect saved_sheet(cutter, id) == shoulders_sheet()
  })
}

test "ranges move with their size, and a new size needs its own" {
  play(() => {
    cutter = signed_in("admin")
    id = charted_trial(cutter).revision_id
    tab = cutter.open_tab("/revisions/{id}/sheet")
    tab.click("Remove the measurement Waist")
    tab.click("Remove S")
    tab.type("Sizes to add", "XS")
    tab.click("Add sizes")
    tab.focus(css(".size-chips li:last-child button:not(.remove)"))
    for key in ["space", "left", "left", "space"] { tab.press(key) }
    tab.click("Save")
    expect tab.is_focused("Chest in XS, from") and saved_sheet(cutter, id) == charted_sheet()

    enter_range(tab, "Chest in XS", "80", "87")
    tab.click("Save")
    chart = saved_sheet(cutter, id).chart else panic("it has a chart")
    expect chart.measurements.flat_map(it => it.ranges.map(r => "{r.size} {r.low} {r.high}"))
      == ["XS 80.00 87.00", "M 96.00 104.00", "L 104.00 112.00"]
  })
}

test "the form says what's wrong with a range, and saves nothing" {
  (low, high, message) = each(
    ("104", "96", "Put the lower end of a range first."),
    ("0", "96", "above 0 and up to 300"),
    ("96", "300.01", "above 0 and up to 300"),
    ("96.125", "104", "decimal"),
  )
  play(() => {
    cutter = signed_in("admin")
    id = charted_trial(cutter).revision_id
    tab = cutter.open_tab("/revisions/{id}/sheet")
    enter_range(tab, "Waist in M", low, high)
    tab.click("Save")
    expect tab.has_text(css("tbody tr:nth-child(2)"), message)
    expect saved_sheet(cutter, id) == charted_sheet()
  })
}

test "a chart takes 1 to 4 measurements with different names, and Save waits for one that's typed" {
  play(() => {
    cutter = signed_in("admin")
    id = charted_trial(cutter).revision_id
    tab = cutter.open_tab("/revisions/{id}/sheet")
    add_measurement(tab, "chest")
    expect tab.is_visible("Chest is already listed.")
    for name in ["Neck", "Arm", "Hip"] { add_measurement(tab, name) }
    expect tab.is_visible("A chart has four measurements at most.")
    tab.click("Save")
    expect tab.has_text(css("form"), "Press Add measurement first")

    tab.type("Name of the measurement", "")
    for name in ["Chest", "Waist", "Neck", "Arm"] { tab.click("Remove the measurement {name}") }
    tab.click("Save")
    expect tab.has_text(css("form"), "List from 1 to 4 measurements")
    expect saved_sheet(cutter, id) == charted_sheet()
  })
}

test "an unsaved chart is dropped if the revision is worn meanwhile" {
  play(() => {
    cutter = signed_in("admin")
    trial = open_trial(cutter)
    tab = cutter.open_tab("/revisions/{trial.revision_id}/sheet")
    tab.click("Add a size chart")
    add_measurement(tab, "Chest")
    tab.type("What changed in this revision", "First cut")
    wait(2s)
    wear(trial, "ann", report("S"))
    if each(true, false) { tab.reload() } else { wait(20s) }
    tab.click("Save")
    expect saved_sheet(cutter, trial.revision_id)
      == Sheet { ..helpers.small_sheet(), changes: "First cut" }
  })
}

test "two cutters who change the chart at once keep each range under its size and measurement" {
  play(() => {
    cutter = signed_in("admin")
    id = charted_trial(cutter).revision_id
    tab = cutter.open_tab("/revisions/{id}/sheet")
    tab.type("Waist in M, to", "93")
    hip = measurement("Hip", [(90, 95), (95, 100), (100, 105)])
    theirs = SizeChart { unit: :centimeters, measurements: [hip, usual_chart().measurements[1]] }
    helpers.set_sheet(cutter, id, charted_sheet(theirs))
    wait(20s)
    for _ in 0..2 { tab.click("Save") }
    expect saved_sheet(cutter, id).chart?.measurements
      == [hip, measurement("Waist", [(72, 84), (80, 93), (88, 100)])]
  })
}

fn range_shown(tab: BrowserTab, cell: Str) -> List<Text> {
  [tab.value("{cell}, from"), tab.value("{cell}, to")]
}

test "a saved range comes back with no trailing zeros, but one that's being typed keeps them" {
  play(() => {
    cutter = signed_in("admin")
    tab = cutter.open_tab("/revisions/{charted_trial(cutter).revision_id}/sheet")
    expect range_shown(tab, "Waist in L") == ["88", "100"]
    enter_range(tab, "Chest in S", "88.00", "96.50")
    expect range_shown(tab, "Chest in S") == ["88.00", "96.50"]
    click_all(tab, ["Save", "Edit sizes and areas"])
    expect range_shown(tab, "Chest in S") == ["88", "96.5"]
    expect not tab.has_text(css("body"), "hasn't been saved")

    tab.type("Chest in S, to", "97.100")
    wait(2s)
    tab.reload()
    expect range_shown(tab, "Chest in S") == ["88", "97.100"]
    tab.click("Discard")
    expect range_shown(tab, "Chest in S") == ["88", "96.5"]
  })
}

test "another cutter's range comes in with no trailing zeros, and doesn't clash with untouched ones" {
  is_reloaded = each(true, false)
  play(() => {
    cutter = signed_in("admin")
    id = charted_trial(cutter).revision_id
    tab = cutter.open_tab("/revisions/{id}/sheet")
    wait(2s)
    var theirs = usual_chart()
    theirs.measurements[0].ranges[0].high = 97.5
    helpers.set_sheet(cutter, id, charted_sheet(theirs))
    if is_reloaded { tab.reload() } else { wait(20s) }
    expect range_shown(tab, "Chest in S") == ["88", "97.5"]
    tab.click("Save")
    expect tab.is_visible("Edit sizes and areas") and saved_sheet(cutter, id).chart == theirs
  })
}

test "a range may be typed with the decimal mark of the cutter's language" {
  play(() => {
    cutter = signed_in("admin")
    id = charted_trial(cutter).revision_id
    cutter.open_tab("/").close()  // This signs the browser in.
    tab = open_blank_tab("admin")
    tab.set_language("de")
    tab.visit("/revisions/{id}/sheet")
    tab.type("Chest in S, to", "96,5")
    tab.click("Save")
    expect saved_sheet(cutter, id).chart?.measurements[0].ranges[0].high == 96.5
  })
}
