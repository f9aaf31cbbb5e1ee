import test_tabs { BrowserTab, css }
import server/scenarios { becomes_true, wait }
import /src/account { signed_in }
import /src/helpers { draft_trial, open_trial, report, wear }
import /src/main { play }
import ./tab_helpers { click_all }

with scenarios, test_tabs

fn open_sheet() -> BrowserTab {
  cutter = signed_in("admin")
  cutter.open_tab("/revisions/{draft_trial(cutter).revision_id}/sheet")
}

test "Save waits for sizes that have been typed and not added" {
  play(() => {
    tab = open_sheet()
    tab.type("Sizes to add", "2XL, 3XL")
    tab.click("Save")
    expect tab.has_text(css("form"), "Press Add sizes first")
    tab.click("Add sizes")
    tab.click("Save")
    expect tab.is_visible("S, M, L, XL, 2XL, 3XL")
  })
}

// Each field of the form, what to enter in it, and the button that adds that to its list.
table Entry | field: Str                      | text: Str      | adder: Text? {
  size      | "Sizes to add"                  | "3XL"          | some("Add sizes")
  area      | "Name of the area"              | "Radio pocket" | some("Add area")
  part      | "Part of the diagram"           | "Lower back"   | some("Add area")
  changes   | "What changed in this revision" | "Wider yoke"   | none
}

test "whatever is entered in any field, the sheet isn't saved without it" {
  entry = each(Entry.size, :area, :part, :changes)
  play(() => {
    tab = open_sheet()
    expect tab.count(css("form input, form select, form textarea")) == Entry.all.size
    tab.type(entry.field, entry.text)
    tab.click("Save")
    if entry.adder is some(button) {
      expect tab.address().ends_with("/sheet")
      tab.click(button)
      tab.click("Save")
    }

    expect tab.has_text(css("article"), entry.text)
  })
}

test "sizes and areas that aren't saved yet last through a reload" {
  play(() => {
    tab = open_sheet()
    tab.type("Sizes to add", "2XL, 3XL")
    tab.click("Add sizes")
    tab.click("Remove Cuffs")
    wait(2s)
    tab.reload()
    tab.click("Save")
    expect tab.texts(css("dd")) == ["S, M, L, XL, 2XL, 3XL", "Shoulders, Waist"]
  })
}

type Detour = reload | another_screen | closed_tab

test "each kind of change to a sheet is still there after each way of leaving it" {
  set_time_limit(3m)
  entry = each(Entry.size, :area, :part, :changes)
  detour = each(Detour.reload, :another_screen, :closed_tab)
  play(() => {
    var tab = open_sheet()
    address = tab.address()
    tab.type(entry.field, entry.text)
    if entry.adder is some(button) { tab.click(button) }
    for name in ["M", "Cuffs"] { tab.click("Remove {name}") }
    wait(2s)
    match detour {
      :reload => tab.reload()
      :another_screen => {
        tab.click("Account")
        tab.back()
      }
      :closed_tab => {
        tab.close()
        tab = signed_in("admin").open_tab(address)
      }
    }

    tab.click("Save")
    for kept in [entry.text, "S, L, XL", "Shoulders, Waist"] {
      expect tab.has_text(css("article"), kept)
    }
  })
}

test "Cancel discards what hasn't been saved" {
  play(() => {
    tab = open_sheet()
    tab.click("Remove S")
    wait(2s)
    click_all(tab, ["Cancel", "Edit sizes and areas", "Save"])
    expect tab.texts(css("dd"))[0] == "S, M, L, XL"
  })
}

test "unsaved sizes don't come back to a revision that has been worn meanwhile" {
  play(() => {
    cutter = signed_in("admin")
    trial = open_trial(cutter)
    tab = cutter.open_tab("/revisions/{trial.revision_id}/sheet")
    tab.click("Remove S")
    tab.type("What changed in this revision", "First cut")
    wait(2s)
    tab.click("Account")
    wear(trial, "ann", report("S"))
    tab.visit("/revisions/{trial.revision_id}/sheet")
    tab.click("Save")
    expect tab.is_visible("S, M, L, XL") and tab.is_visible("First cut")
  })
}

test "a fitting that arrives while the sizes are being edited fixes them" {
  play(() => {
    cutter = signed_in("admin")
    trial = open_trial(cutter)
    tab = cutter.open_tab("/revisions/{trial.revision_id}/sheet")
    tab.click("Remove S")
    tab.type("What changed in this revision", "First cut")
    wear(trial, "ann", report("S"))
    expect becomes_true(20s, () => tab.has_text(css("form"), "This revision has been worn"))
    tab.click("Save")
    expect tab.is_visible("S, M, L, XL") and tab.is_visible("First cut")
  })
}
