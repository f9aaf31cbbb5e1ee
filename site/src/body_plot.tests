import test_tabs { BrowserTab, css }
import server/scenarios
import /share/fit { Report }
import /share/jacket { Sheet }
import /share/size_chart { body }
import /src/account { signed_in }
import /src/helpers { measured_report, trial_with_two_in_the_wrong_size }
import /src/main { play }

test "marks that would touch go in lanes of their own, and a lane is used again" {
  expect stack([10, 10, 10, 17, 18, 30], 8) == [0, 1, 2, 3, 0, 0]
  expect stack([], 8).is_empty()
}

test "an axis takes in every length, with a few whole ticks" (first: Length, others: List<Length>) {
  lengths = others + [first]
  axis = Axis(lengths)
  expect lengths.all(it => 0.0 <= axis.percent(it.units) <= 100.0) and axis.mark_width() > 0
  expect 2 <= axis.ticks().size <= 8 and axis.ticks().all(tick => tick % 100 == 0)
}

expect Axis([96, 96]).ticks() == [96_00, 97_00]
expect Axis([0.01, 300]).ticks() == [0, 50_00, 100_00, 150_00, 200_00, 250_00, 300_00]

// The selector for a size's row, where both are counted from 1.
fn row(plot: Int, size: Int) -> Text { ".plot:nth-child({plot}) .size-row:nth-child({size})" }

fn marks(tab: BrowserTab, within: Str) -> List<Text> {
  List.filled_by(
    tab.count(css("{within} .mark")),
    i => tab.name_of(css("{within} .mark:nth-of-type({i + 1})")),
  )
}

fn style(tab: BrowserTab, selector: Str) -> Text { tab.attribute(css(selector), "style") else "" }

test "a plot has each size's wearers and range, and shows who is left out"
    with scenarios, test_tabs {
  play(() => {
    cutter = signed_in("admin")
    id = trial_with_two_in_the_wrong_size(cutter).revision_id
    tab = cutter.open_tab("/revisions/{id}/areas/0")
    expect tab.texts(css(".plot h3")) == ["Chest (cm)", "Waist (cm)"]
    expect [1, 2, 3].map(size => tab.name_of(css(row(1, size))))
      == ["S: 88–96 cm", "M: 96–104 cm", "L: 104–112 cm"]
    medium = row(1, 2)
    expect marks(tab, medium) == [
      "M0, 100 cm: Right",
      "M1, 100 cm: Right",
      "M2, 100 cm: Tight",
      "ben, 108 cm: Tight, left out",
      "bob, 108 cm: Tight, left out",
    ]
    expect tab.texts(css("{medium} .mark")) == ["✓", "✓", "T", "T", "T"]
    expect tab.count(css("{medium} .left-out")) == 2
    expect marks(tab, row(2, 3)) == ["L0, 94 cm: Right", "L1, 94 cm: Right", "L2, 94 cm: Right"]

    // The axis runs from 85 to 115, so 96 is 36.7% along, 100 is 50% and 108 is 76.7%.
    expect style(tab, "{medium} .band").contains("inline-start: 36.6")
    expect style(tab, "{medium} .band").contains("width: 26.6")
    for (i, along, top) in [
      (1, "50", "0"), (2, "50", "1.25"), (3, "50", "2.5"), (5, "76.6", "1.25"),
    ] {
      placed = style(tab, "{medium} .mark:nth-of-type({i})")
      expect placed.contains("inline-start: {along}") and placed.contains("block-start: {top}")
    }

    helpers.count_anyway(cutter, id, "ben")
    for name in ["bob", "M0"] { helpers.set_aside(cutter, id, name) }
    helpers.correct(signed_in("M1"), id, measured_report("M", 97, 86, "L"))
    tab.reload()
    expect marks(tab, medium) == ["M1, 97 cm: Loose", "M2, 100 cm: Tight", "ben, 108 cm: Tight"]
    expect tab.count(css(".plot .left-out")) == 0
    tab.click(css("{medium} .tone-loose"))
    expect tab.texts(css("h1")) == ["M1 in size M"]
  })
}

test "a plot has only its own area's ratings, and needs a chart but no wearers"
    with scenarios, test_tabs {
  play(() => {
    cutter = signed_in("admin")
    trial = helpers.open_trial(cutter, sheet: helpers.shoulders_sheet())
    tab = cutter.open_tab("/revisions/{trial.revision_id}/areas/0")
    expect tab.count(css(".plot")) == 0

    sheet = Sheet { ..helpers.charted_sheet(), areas: helpers.small_sheet().areas }
    helpers.set_sheet(cutter, trial.revision_id, sheet)
    tab.visit("/revisions/{trial.revision_id}/areas/1")
    expect tab.count(css(".plot .band")) == 6 and tab.count(css(".plot .mark")) == 0

    answers = Report { ..helpers.report("S", "TTT", cuffs: "RLR"), measurements: body(92, 78) }
    helpers.wear(trial, "ann", answers)
    tab.reload()
    expect marks(tab, row(1, 1)) == ["ann, 92 cm: Loose"]
  })
}
