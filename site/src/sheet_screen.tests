import test_tabs { css }
import server/scenarios
import /src/account { signed_in }
import /src/helpers { draft_trial }
import /src/main { play }

with scenarios, test_tabs

test "Save waits for sizes that have been typed and not added" {
  play(() => {
    cutter = signed_in("admin")
    tab = cutter.open_tab("/revisions/{draft_trial(cutter).revision_id}/sheet")
    tab.type("Sizes to add", "2XL, 3XL")
    tab.click("Save")
    expect tab.has_text(css("form"), "Press Add sizes first, or clear this.")
    tab.click("Add sizes")
    tab.click("Save")
    expect tab.is_visible("S, M, L, XL, 2XL, 3XL")
  })
}
