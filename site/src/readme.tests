// The example in README.md, step by step. If this has to change, so does that.
import test_tabs { BrowserTab, css, open_tab }
import server/scenarios
import /src/account { join_by_form, sign_in_by_form }
import /src/main { play }
import ./tab_helpers { click_all }

with scenarios, test_tabs

// Steps 4 to 6.
fn join_and_report(link: Str, name: Str, size: Str, shoulders: Str) {
  the_rest = "Everything else feels right"
  tab = open_tab(link, browser: "private window")
  join_by_form(tab, name)
  click_all(tab, ["Join the trial", "Start a fitting of revision 1", size, "Next"])
  click_all(tab, [the_rest, "Next", "Shoulders {shoulders}", the_rest, "Next", the_rest, "Next"])
  click_all(tab, ["Send my fitting", "Sign out"])
  tab.close()
}

fn first_finding(tab: BrowserTab) -> Text { copy tab.texts(css(".findings .swatch"))[0] }

test "the example in README.md leads to the verdicts that it gives" {
  set_time_limit(3m)
  (others_say, placed) = each(("tight", "across every size judged"), ("right", "in M only"))
  play(() => {
    office = open_tab("/")
    sign_in_by_form(office, "admin", "a-password")
    office.click("New trial")
    office.type("Jacket", "Turnout coat")
    click_all(office, ["Start the trial", "Open it for fittings"])
    link = "/join/{office.texts(css(".code"))[0]}"
    for name in ["ann", "bo", "cy"] { join_and_report(link, name, "M", "tight") }
    office.click("See results")
    expect first_finding(office) == "Shoulders: Tight in M so far, most often when reaching"

    for size in ["S", "XL"] {
      for i in 0..3 { join_and_report(link, "{size}{i}", size, others_say) }
    }

    office.reload()
    expect first_finding(office) == "Shoulders: Tight {placed}, most often when reaching"
  })
}
