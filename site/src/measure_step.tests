import test_tabs { BrowserTab, css }
import server/scenarios { stored_rows, wait }
import /share/fit { Report }
import /share/jacket { Sheet }
import /share/size_chart { body, usual_chart }
import /src/account { signed_in }
import /src/helpers {
  charted_sheet, charted_trial, first_save, measured_report, saved_report, shoulders_sheet,
  wearer_on,
}
import /src/main { play }
import ./tab_helpers { click_all }

with scenarios, test_tabs

fn measure(tab: BrowserTab, chest: Str, waist: Str, unit: Str = "cm") {
  tab.type("Chest ({unit})", chest)
  tab.type("Waist ({unit})", waist)
  tab.click("Next")
}

// Goes from the size to the last step, as a wearer of M whose shoulders are tight when crawling.
fn rate(tab: BrowserTab) {
  click_all(tab, ["M", "Next", "Shoulders right", "Next", "Shoulders right", "Next"])
  click_all(tab, ["Shoulders tight", "Next"])
}

const warning = "Size M doesn't suit your measurements. If it's the one that you're wearing, you can still send your fitting."

test "the form names the sizes that suit a wearer, and warns of another but sends it" {
  play(() => {
    trial = charted_trial(signed_in("admin"))
    for (name, chest, waist, suiting, warnings) in [
      ("ann", "96", "82", "S and M suit you", 0),
      ("bo", "104.01", "90", "L suits you", 1),
      ("cy", "90", "95", "no size suits you", 1),
    ] {
      tab = wearer_on(trial, name).open_tab("/fittings/{trial.revision_id}/edit")
      measure(tab, chest, waist)
      expect tab.texts(css(".suiting, form .alert")) == ["By the size chart, {suiting}."]
      tab.click("M")
      expect tab.texts(css("form .alert")) == List.filled(warnings, Text(warning))
      rate(tab)
      expect tab.texts(css("form .alert")) == List.filled(warnings, Text(warning))
      tab.click("Send my fitting")
      expect tab.is_visible("You wore size M. You measured Chest {chest} cm and Waist {waist} cm.")
    }
  })
}

test "every measurement is needed before the size, and has to be within the limits" {
  play(() => {
    trial = charted_trial(signed_in("admin"))
    tab = wearer_on(trial, "ann").open_tab("/fittings/{trial.revision_id}/edit")
    tab.click("Size")
    expect tab.is_visible("Still to measure: Chest, Waist.")
    measure(tab, "96", "")
    expect tab.is_visible("Still to measure: Waist.")
    for chest in ["0", "300.01", "96.125", "-96", "big"] {
      measure(tab, chest, "82")
      expect tab.has_text(css("form .alert"), "Chest has to be a number above 0 and up to 300")
    }

    expect not tab.is_visible("Which size are you wearing?")
    measure(tab, " 300 ", "0,01")
    expect tab.is_visible("Which size are you wearing?")
  })
}

test "measurements are kept unsent, corrected and withdrawn with their fitting" {
  play(() => {
    trial = charted_trial(signed_in("admin"))
    (ann, id) = (wearer_on(trial, "ann"), trial.revision_id)
    tab = ann.open_tab("/fittings/{id}/edit")
    measure(tab, "96.5", "82")
    rate(tab)
    wait(2s)
    tab.reload()
    expect tab.value("Chest (cm)") == "96.5"
    click_all(tab, ["Send", "Send my fitting"])
    expect saved_report(ann, id) == measured_report("M", 96.5, 82, "T")

    tab.click("Change my answers")
    tab.type("Waist (cm)", "95")
    click_all(tab, ["Send", "Send my fitting"])
    expect saved_report(ann, id) == measured_report("M", 96.5, 95, "T")

    click_all(tab, ["Withdraw", "Withdraw it", "Start a fitting of revision 1"])
    expect tab.value("Chest (cm)") == "" and stored_rows("fittings").is_empty()
  })
}

test "saved measurements come back with no trailing zeros, and sending them again changes nothing" {
  play(() => {
    cutter = signed_in("admin")
    trial = charted_trial(cutter)
    (ann, id) = (wearer_on(trial, "ann"), trial.revision_id)
    sent = measured_report("L", 100, 86.5)
    _ = ann.send(first_save(id, sent))
    helpers.count_anyway(cutter, id, "ann")
    tab = ann.open_tab("/fittings/{id}")
    tab.click("Change my answers")
    expect tab.value("Chest (cm)") == "100" and tab.value("Waist (cm)") == "86.5"
    click_all(tab, ["Send", "Send my fitting"])
    expect tab.address() == "/fittings/{id}" and saved_report(ann, id) == sent
    expect cutter.open_tab("/revisions/{id}").has_text(css("main header"), "1 wearer counted.")

    tab.click("Change my answers")
    for typed in ["100.", "100.0", "100.00", "100.50", "100.500"] {
      tab.type("Chest (cm)", typed)
      expect tab.value("Chest (cm)") == typed
    }

    tab.type("Waist (cm)", "86")
    expect tab.value("Chest (cm)") == "100.500"
  })
}

// How the wearer's page comes to know that the chart has changed.
type News = while_open | after_closing | on_sending

test "if the unit changes before they send, a wearer is measured again and keeps their ratings" {
  set_time_limit(3m)
  news = each(News.while_open, :after_closing, :on_sending)
  is_reloaded = each(true, false)
  play(() => {
    cutter = signed_in("admin")
    trial = charted_trial(cutter, SizeChart { ..usual_chart(), unit: :inches })
    (ann, id) = (wearer_on(trial, "ann"), trial.revision_id)
    var tab = ann.open_tab("/fittings/{id}/edit")
    measure(tab, "40", "34", "in")
    rate(tab)
    wait(2s)
    match news {
      :while_open => {}
      :after_closing => tab.close()
      :on_sending => {
        tab.set_network(:offline)
        tab.click("Send my fitting")
      }
    }

    helpers.set_sheet(cutter, id, charted_sheet())
    if news == :after_closing { tab = ann.open_tab("/fittings/{id}/edit") }
    tab.set_network(:ok)
    wait(45s)
    expect tab.has_text(css("form"), "enter your measurements again")
    if is_reloaded { tab.reload() }
    expect tab.value("Chest (cm)") == "" and tab.value("Waist (cm)") == ""
    tab.click("Send")
    expect tab.is_visible("Still to measure: Chest, Waist.") and saved_report(ann, id) is none
    measure(tab, "101.6", "86.36")
    click_all(tab, ["Send", "Send my fitting"])
    expect saved_report(ann, id) == measured_report("M", 101.6, 86.36, "T")
  })
}

type Change = added | removed | other_measurements | other_ranges

test "a wearer is only measured again if the chart now asks for something else" {
  set_time_limit(3m)
  change = each(Change.added, :removed, :other_measurements, :other_ranges)
  is_reloaded = each(true, false)
  play(() => {
    cutter = signed_in("admin")
    sheet = if change == :added { shoulders_sheet() } else { charted_sheet() }
    trial = helpers.open_trial(cutter, sheet: sheet)
    (ann, id) = (wearer_on(trial, "ann"), trial.revision_id)
    tab = ann.open_tab("/fittings/{id}/edit")
    if change != :added { measure(tab, "100", "86") }
    rate(tab)
    wait(2s)

    var chart = usual_chart(), expected = measured_report("M", 100, 86, "T")
    if change == :other_measurements { chart.measurements[1].name = "Hip" }
    if change == :other_ranges { chart.measurements[0].ranges[1].high = 99 }
    helpers.set_sheet(
      cutter,
      id,
      if change == :removed { shoulders_sheet() } else { charted_sheet(chart) },
    )
    if is_reloaded { tab.reload() }
    wait(20s)
    tab.click("Send")
    match change {
      :added => {
        tab.click(css("form footer button"))
        expect tab.is_visible("Still to measure: Chest, Waist.")
        measure(tab, "100", "86")
      }
      :removed => expected.measurements = []
      :other_measurements => {
        expect tab.is_visible("Still to measure: Chest, Hip.")
        for (field, length) in [("Chest (cm)", "100"), ("Hip (cm)", "86")] {
          tab.type(field, length)
        }

        expected.measurements[1].name = "Hip"
      }
      :other_ranges => expect tab.is_visible(warning)
    }

    click_all(tab, ["Send", "Send my fitting"])
    expect saved_report(ann, id) == expected
  })
}

test "a form doesn't overwrite another device's measurements until its wearer says so" {
  play(() => {
    trial = charted_trial(signed_in("admin"))
    (ann, id) = (wearer_on(trial, "ann"), trial.revision_id)
    tab = ann.open_tab("/fittings/{id}/edit")
    measure(tab, "100", "86")
    rate(tab)
    _ = ann.send(first_save(id, measured_report("M", 102, 86, "T")))
    tab.click("Send my fitting")
    expect saved_report(ann, id) == measured_report("M", 102, 86, "T")
    click_all(tab, ["Keep mine", "Send my fitting"])
    expect saved_report(ann, id) == measured_report("M", 100, 86, "T")
  })
}

test "an unsent correction in inches isn't merged into a fitting that was resent in centimeters" {
  play(() => {
    cutter = signed_in("admin")
    trial = charted_trial(cutter, SizeChart { ..usual_chart(), unit: :inches })
    (ann, id) = (wearer_on(trial, "ann"), trial.revision_id)
    in_inches = Report { ..measured_report("M", 40, 34), measurements: body(40, 34, :inches) }
    _ = ann.send(first_save(id, in_inches))
    var tab = ann.open_tab("/fittings/{id}/edit")
    tab.type("Chest (in)", "41")
    wait(2s)
    tab.close()

    helpers.withdraw(ann, id)
    helpers.set_sheet(cutter, id, charted_sheet())
    _ = ann.send(first_save(id, measured_report("M", 102, 86)))
    tab = ann.open_tab("/fittings/{id}/edit")
    expect tab.has_text(css("form"), "enter your measurements again")
    expect tab.value("Chest (cm)") == "" and tab.value("Waist (cm)") == ""
  })
}

test "answers that are brought back after the areas and the unit change have no measurements" {
  play(() => {
    cutter = signed_in("admin")
    trial = charted_trial(cutter, SizeChart { ..usual_chart(), unit: :inches })
    tab = wearer_on(trial, "ann").open_tab("/fittings/{trial.revision_id}/edit")
    measure(tab, "40", "34", "in")
    rate(tab)
    sheet = Sheet { ..charted_sheet(), areas: helpers.small_sheet().areas }
    helpers.set_sheet(cutter, trial.revision_id, sheet)
    wait(20s)
    click_all(tab, ["Continue here", "Send"])
    expect tab.is_visible("Still to measure: Chest, Waist.")
    measure(tab, "100", "86")
    tab.click("Next")
    expect tab.is_checked("Shoulders right")
  })
}
