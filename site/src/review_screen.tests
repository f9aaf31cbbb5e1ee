import test_tabs { BrowserTab, css, role }
import server/scenarios { wait }
import /share/fit { Fit }
import /share/jacket { Sheet, SizeName }
import /share/size_chart { Length, body }
import /src/account { signed_in }
import /src/helpers { measured_report, open_trial, report, small_sheet, wear, worn_trial }
import /src/main { play }
import ./tab_helpers { click_all }

with scenarios, test_tabs

test "the table and the spreadsheet have every fitting" {
  play(() => {
    cutter = signed_in("admin")
    tab = cutter.open_tab("/revisions/{worn_trial(cutter).revision_id}")
    tab.click("Fittings")
    expect tab.texts(css(".row-link")).join(" ") == "ann bo cy di ed flo gus hal ivy jo kim lee"
    expect tab.texts(css("tbody .swatch"))[6..9] == ["Tight", "Loose", "Tight"]

    tab.click("Download CSV")
    text = tab.downloads()[0].text().replace(`"`, "")
    expect text.lines().size == 1 + 12 * 3
    expect text.lines().has("ann,S,Shoulders,right,tight,right,tight,Pulls at the seam,")
    expect text.lines().has("cy,S,Cuffs,right,right,loose,loose,,")
  })
}

test "a spreadsheet can't take a size or a note for a date or a number" {
  play(() => {
    cutter = signed_in("admin")
    sheet = Sheet { ..small_sheet(), sizes: ["10-12", "1/2", "08", "38", "2XL"] }
    trial = open_trial(cutter, sheet: sheet)
    for i, size in sheet.sizes {
      var answers = report(size)
      answers.ratings[0].note = "3/4"
      wear(trial, "w{i}", answers)
    }

    tab = cutter.open_tab("/revisions/{trial.revision_id}/fittings")
    tab.click("Download CSV")
    lines = tab.downloads()[0].text().replace(`"`, "").lines().map(line => Text(line))
    expect lines.filter(line => line.contains("Shoulders")) == [
      "w0,'10-12,Shoulders,right,right,right,right,'3/4,",
      "w1,'1/2,Shoulders,right,right,right,right,'3/4,",
      "w2,'08,Shoulders,right,right,right,right,'3/4,",
      "w3,38,Shoulders,right,right,right,right,'3/4,",
      "w4,2XL,Shoulders,right,right,right,right,'3/4,",
    ]
  })
}

test "with a chart, the table and the spreadsheet give the measurements, and who is counted" {
  play(() => {
    cutter = signed_in("admin")
    trial = helpers.charted_trial(cutter)
    id = trial.revision_id
    for (name, answers) in [
      ("ann", measured_report("M", 100, 82.5)),
      ("bo", measured_report("M", 104.01, 90, "T")),
      ("cy", measured_report("M", 90, 95)),
      ("di", measured_report("M", 108, 90)),
      ("ed", measured_report("M", 110, 90)),
    ] {
      wear(trial, name, answers)
    }

    for name in ["di", "ed"] { helpers.count_anyway(cutter, id, name) }
    helpers.set_aside(cutter, id, "ed")
    tab = cutter.open_tab("/revisions/{id}/fittings")
    expect tab.texts(css("thead th"))[2..5] == ["Chest (cm)", "Waist (cm)", "In the results"]
    expect tab.texts(css("tbody :is(th, td)")).chunks(7).map(row => row[..6].join(" ")) == [
      "ann M 100 82.5 Counted Right",
      "bo M 104.01 90 Wrong size Tight",
      "cy M 90 95 No size suits Right",
      "di M 108 90 Counted anyway Right",
      "ed M 110 90 Set aside Right",
    ]

    tab.click("Download CSV")
    lines = tab.downloads()[0].text().replace(`"`, "").lines().map(line => Text(line))
    expect lines[0].ends_with(",Note,Set aside,Chest (cm),Waist (cm),In the results")
    expect lines[1..].sorted() == [
      "ann,M,Shoulders,right,right,right,right,,,100,82.5,Counted",
      "bo,M,Shoulders,right,right,tight,tight,,,104.01,90,Wrong size",
      "cy,M,Shoulders,right,right,right,right,,,90,95,No size suits",
      "di,M,Shoulders,right,right,right,right,,,108,90,Counted anyway",
      "ed,M,Shoulders,right,right,right,right,,No liner,110,90,Set aside",
    ]

    tab.type(css("input[type=search]"), "wrong size")
    wait(1s)
    expect tab.texts(css(".row-link")) == ["bo"]
  })
}

fn found_by(tab: BrowserTab, search: Str) -> List<Text> {
  tab.type(css("input[type=search]"), search)
  wait(1s)
  tab.texts(css(".row-link"))
}

// The sizes are 2, 4 and so on up to 28.
fn list_with_numbered_sizes() -> BrowserTab {
  cutter = signed_in("admin")
  sizes: List<SizeName> = List.filled_by(14, i => "{2 + 2 * i}")
  trial = open_trial(cutter, sheet: Sheet { ..small_sheet(), sizes })
  for (name, answers) in [
    ("Ann", report("12", "RTR")),
    ("Bo", report("26", "TRR", cuffs: "RRL")),
    ("Cy", report("4")),
  ] {
    wear(trial, name, answers)
  }

  cutter.open_tab("/revisions/{trial.revision_id}/fittings")
}

test "a search finds the rows that show a size or an answer, and sorting goes by size" {
  play(() => {
    tab = list_with_numbered_sizes()
    expect found_by(tab, "12") == ["Ann"]
    expect found_by(tab, "26") == ["Bo"]
    expect found_by(tab, "TIGHT") == ["Ann", "Bo"]
    expect found_by(tab, "loose") == ["Bo"]
    expect found_by(tab, "05").is_empty()
    expect found_by(tab, "") == ["Cy", "Ann", "Bo"]
  })
}

test "a search takes part of a word but not of a number, and works with the filters" {
  play(() => {
    tab = list_with_numbered_sizes()
    expect found_by(tab, "an") == ["Ann"] and found_by(tab, "tig 26") == ["Bo"]
    expect found_by(tab, "2").is_empty() and tab.is_visible("Try other words, or fewer filters.")
    tab.click("Clear filters")
    expect tab.texts(css(".row-link")) == ["Cy", "Ann", "Bo"]

    tab.click("Filter by Size")
    for size in ["4", "26"] { tab.click(role(:checkbox, size)) }
    tab.press("escape")
    expect tab.texts(css(".row-link")) == ["Cy", "Bo"]
    expect found_by(tab, "tight") == ["Bo"]
  })
}

test "a search finds the rows that show a measurement or a size, and takes each whole" {
  play(() => {
    cutter = signed_in("admin")
    trial = helpers.charted_trial(cutter)
    for (name, answers) in [
      ("Ann", measured_report("L", 108, 94)), ("Bo", measured_report("M", 100, 86.5)),
    ] {
      wear(trial, name, answers)
    }

    tab = cutter.open_tab("/revisions/{trial.revision_id}/fittings")
    expect found_by(tab, "108") == ["Ann"]
    expect found_by(tab, "86.5") == ["Bo"] and found_by(tab, "86").is_empty()
    expect found_by(tab, "l") == ["Ann"] and found_by(tab, "l 108") == ["Ann"]
    expect found_by(tab, "m 108").is_empty()
  })
}

test "a search reads a row's badge but not its reason, and leaves the spreadsheet whole" {
  play(() => {
    cutter = signed_in("admin")
    trial = open_trial(cutter)
    for name in ["Ann", "Bo", "Cy"] { wear(trial, name, report("M")) }
    helpers.set_aside(cutter, trial.revision_id, "Bo")
    tab = cutter.open_tab("/revisions/{trial.revision_id}/fittings")
    expect found_by(tab, "set aside") == ["Bo"]
    expect found_by(tab, "liner").is_empty() and found_by(tab, "counted").is_empty()

    expect found_by(tab, "ann") == ["Ann"]
    tab.click("Download CSV")
    expect tab.downloads()[0].text().lines().size == 1 + 3 * 3
  })
}

// Each row's words as they're shown, in lower case. The first is the wearer's name.
fn shown_words(tab: BrowserTab) -> List<List<Text>> {
  tab.texts(css("tbody tr")).map(row => {
    row.replace(",", "").words().list().map(word => word.lower_ascii())
  })
}

// Some of these are part of another, or of a date, a measurement or a word in another column.
const tricky_sizes: List<SizeName> = ["2", "8", "12", "20", "S", "M", "L", "XL", "44 Regular"]
const tricky_lengths: List<Length> = [8, 86.5, 90, 92.25, 100, 108, 120]

data Worn {
  size: Int where 0 <= it < 9,
  chest: Int where 0 <= it < 7,
  waist: Int where 0 <= it < 7,
  shoulders: Fit,
  is_set_aside: Bool,
}

test "any word or number finds just the rows that show it" (
  crew: (Worn, Worn, Worn),
  has_chart: Bool,
  hides_a_column: Bool,
) {
  set_time_limit(3m)
  play(() => {
    cutter = signed_in("admin")
    chart = if has_chart { some(helpers.even_chart(tricky_sizes)) } else { none }
    trial = open_trial(cutter, sheet: Sheet { ..small_sheet(), sizes: tricky_sizes, chart })
    for (name, worn) in [("amy", crew.0), ("bob", crew.1), ("kim", crew.2)] {
      var answers = report(tricky_sizes[worn.size])
      answers.ratings[0].reaching = worn.shoulders
      if has_chart {
        answers.measurements = body(tricky_lengths[worn.chest], tricky_lengths[worn.waist])
      }

      wear(trial, name, answers)
      if worn.is_set_aside { helpers.set_aside(cutter, trial.revision_id, name) }
    }

    tab = cutter.open_tab("/revisions/{trial.revision_id}/fittings")
    searches = shown_words(tab).flat_map(row => copy row)
      + tricky_sizes.flat_map(size => size.words().list().map(word => word.lower_ascii()))
      + List.filled_by(9, i => "{i}")
      + List.filled_by(9, i => i.zero_pad(2))
    if hides_a_column {
      click_all(tab, ["Columns", role(:checkbox, "Shoulders")])
      tab.press("escape")
    }

    rows = shown_words(tab)
    for search in Set.of(searches) {
      expect (search, found_by(tab, search.upper_ascii()))
        == (search, rows.filter(row => row.has(search)).map(row => row[0]))
    }
  })
}
