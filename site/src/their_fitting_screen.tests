import test_tabs { css }
import server/scenarios { becomes_true }
import /src/account { signed_in }
import /src/helpers { measured_report, wear }
import /src/main { play }
import ./tab_helpers { click_all }

with scenarios, test_tabs

test "a fitting's screen says which measurements are out of range, and which sizes suit" {
  play(() => {
    cutter = signed_in("admin")
    trial = helpers.charted_trial(cutter)
    for (name, answers, cells, words) in [
      (
        "ann",
        measured_report("M", 96, 82),
        "Chest 96 cm 96–104 cm In the range Waist 82 cm 80–92 cm In the range",
        "By the size chart, S and M suit this wearer. This fitting is counted.",
      ),
      (
        "bo",
        measured_report("M", 104.01, 90),
        "Chest 104.01 cm 96–104 cm Above the range Waist 90 cm 80–92 cm In the range",
        "By the size chart, L suits this wearer. This fitting is left out, since its wearer wore the wrong size.",
      ),
      (
        "cy",
        measured_report("M", 90, 95),
        "Chest 90 cm 96–104 cm Below the range Waist 95 cm 80–92 cm Above the range",
        "By the size chart, no size suits this wearer. This fitting is left out, since no size suits its wearer.",
      ),
    ] {
      wear(trial, name, answers)
      tab = cutter.open_tab("/revisions/{trial.revision_id}/fittings")
      tab.click(name)
      expect tab.texts(css(".against-chart tbody :is(th, td)")).join(" ") == cells
      expect tab.texts(css(".against-chart > p")) == [words]
      expect tab.is_visible("Count anyway") == (name != "ann")
    }
  })
}

test "a fitting that's withdrawn while a cutter has it open says so, and frees the sizes" {
  play(() => {
    cutter = signed_in("admin")
    trial = helpers.open_trial(cutter)
    wear(trial, "Ann", helpers.report("M"))
    tab = cutter.open_tab("/revisions/{trial.revision_id}/fittings")
    tab.click("Ann")
    helpers.withdraw(signed_in("Ann"), trial.revision_id)
    expect becomes_true(20s, () => tab.is_visible("This fitting has been withdrawn."))

    tab.visit("/trials/{trial.id}")
    expect tab.texts(css(".wearers li")) == ["Ann"]
    click_all(tab, ["Edit sizes and areas", "Remove S", "Save"])
    expect tab.texts(css("dd"))[0] == "M, L, XL"
  })
}
