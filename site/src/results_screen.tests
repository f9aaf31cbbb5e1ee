import test_tabs { BrowserTab, css }
import server/scenarios { becomes_true }
import /share/fit { Report, rating }
import /share/jacket { Area, Sheet }
import /src/account { signed_in }
import /src/helpers { open_trial, report, wear, wear_shoulders, worn_trial }
import /src/main { play }

with scenarios, test_tabs

// The colors of the shoulders, the cuffs and the waist.
fn tones(tab: BrowserTab) -> List<Text> {
  ["shoulders", "cuffs", "waist"].map(zone => {
    classes = tab.attribute(css(".zone-{zone}"), "class") else ""
    Text(classes.cut_text("tone-").1 else "")
  })
}

test "the verdicts and the diagram leave out a size until its third wearer reports" {
  play(() => {
    cutter = signed_in("admin")
    trial = worn_trial(cutter)
    tab = cutter.open_tab("/trials/{trial.id}")
    tab.click("See results")
    expect tab.has_text(css("main header"), "12 wearers counted.")
    expect tab.texts(css(".alert")) == [
      "These verdicts are provisional. A size counts once it has three wearers, which takes 1 more in XL.",
    ]
    expect tab.texts(css(".findings .swatch")) == [
      "Shoulders: Tight across every size judged, most often when reaching",
      "Cuffs: Grows loose toward the small end, in S and M, most often when standing",
      "Waist: Tight in M only, most often when standing and crawling",
    ]
    expect tab.texts(css(".findings .badge")) == ["Basic pattern", "Grading", "Single size"]
    expect tab.texts(css(".findings small"))[1] == "Take off more with each step down in size."
    expect tones(tab) == ["tight", "partly_loose", "partly_tight"]
    tab.click("S")
    expect tones(tab) == ["tight", "loose", "right"]
    tab.click("XL")
    expect tones(tab) == ["unknown", "unknown", "unknown"]

    wear(trial, "max", report("XL"))
    expect becomes_true(20s, () => tab.count(css(".alert")) == 0)
    expect tones(tab) == ["right", "loose", "tight"]
    expect tab.texts(css(".findings .swatch")) == [
      "Shoulders: Grows tight toward the small end, in S, M, and L, most often when reaching",
      "Cuffs: Loose in S, M, and XL, with no trend, most often when standing",
      "Waist: Tight in M and XL, with no trend, most often when crawling",
    ]
  })
}

test "one size's wearers can raise a complaint, but can't place it" {
  play(() => {
    cutter = signed_in("admin")
    trial = open_trial(cutter)
    tab = cutter.open_tab("/revisions/{trial.revision_id}")
    for name in ["ann", "bo", "cy"] {
      expect tab.is_visible("There's no verdict yet, since no size has three wearers.")
      expect tones(tab) == ["unknown", "unknown", "unknown"]
      wear(trial, name, report("L", waist: "TTT"))
      tab.reload()
    }

    expect tab.texts(css(".findings .swatch")) == [
      "Waist: Tight in L so far, in all three movements alike",
      "Shoulders and Cuffs: No flaw found",
    ]
  })
}

test "an area that isn't on the diagram has a finding and a chart, but no mark on the jacket" {
  play(() => {
    cutter = signed_in("admin")
    areas = [Area { name: "Radio pocket", zone: :undrawn }, Area { name: "Cuffs", zone: :cuffs }]
    trial = open_trial(cutter, sheet: Sheet { ..helpers.small_sheet(), areas })
    answers = Report { size: "M", ratings: [rating("Radio pocket", "RRT"), rating("Cuffs", "RRR")] }
    for name in ["ann", "bo", "cy"] { wear(trial, name, answers) }
    tab = cutter.open_tab("/revisions/{trial.revision_id}")
    expect tab.texts(css(".findings .swatch"))
      == ["Radio pocket: Tight in M so far, most often when crawling", "Cuffs: No flaw found"]
    expect tab.texts(css(".charts h3")) == ["Radio pocket", "Cuffs"]
    expect tab.count(css(".charts .chart")) == 2
    expect tab.count(css(".diagram [data-tip]")) == 1
    expect tab.count(css(".diagram .zone-cuffs.tone-right")) == 1
  })
}

test "an area that's loose at one end and tight at the other gets both findings" {
  play(() => {
    cutter = signed_in("admin")
    trial = open_trial(cutter)
    waists = "LLL LRR RRR | LRR RLR TRR RRT | TTT RTR LLT"
    helpers.wear_sizes(trial, waists, (size, waist) => report(size, waist: waist))
    tab = cutter.open_tab("/")
    expect tones(tab) == ["right", "right", "mixed"]
    tab.visit("/revisions/{trial.revision_id}")
    expect tab.texts(css(".findings .swatch"))[..2] == [
      "Waist: Grows tight toward the large end, in M and L, most often when crawling",
      "Waist: Grows loose toward the small end, in S and M, most often when standing",
    ]
    expect tab.texts(css(".findings small"))[0] == "Add more with each step up in size."
    tab.click("M")
    expect tones(tab) == ["right", "right", "mixed"]
    expect tones(signed_in("S0").open_tab("/")) == ["right", "right", "loose"]
  })
}

test "once every size has three wearers, the verdicts speak for the whole range" {
  play(() => {
    cutter = signed_in("admin")
    trial = open_trial(cutter)
    wear_shoulders(trial, "RTR RTR RTR | RTR RTR RTR | RTR RTR RTR | RTR RTR RTR")
    tab = cutter.open_tab("/revisions/{trial.revision_id}")
    expect tab.texts(css(".charts .swatch")) == [
      "Tight across every size, most often when reaching",
      "Fits in every size",
      "Fits in every size",
    ]
    expect tab.texts(css(".findings small"))
      == ["Add ease to the basic pattern, and grade it again."]
  })
}

test "a flaw in the basic pattern is listed first, wherever its area is on the sheet" {
  play(() => {
    cutter = signed_in("admin")
    trial = open_trial(cutter)
    wear_shoulders(trial, "RRR RRR RRR | TRR TRR TRR | RRR RRR RRR", waist: "RRL")
    tab = cutter.open_tab("/revisions/{trial.revision_id}")
    expect tab.texts(css(".findings .swatch")) == [
      "Waist: Loose across every size judged, most often when crawling",
      "Shoulders: Tight in M only, most often when standing",
      "Cuffs: No flaw found",
    ]
    expect tones(tab) == ["partly_tight", "right", "loose"]
  })
}

test "an area whose wearers disagree isn't passed on any screen" {
  play(() => {
    cutter = signed_in("admin")
    trial = open_trial(cutter, sheet: Sheet { ..helpers.small_sheet(), sizes: ["S", "M", "L"] })
    wear_shoulders(trial, "RRT RRR RRL | RRT RRR RRL | RRT RRR RRL")
    words = "Wearers disagree in S, M, and L"
    tab = cutter.open_tab("/")
    expect tones(tab) == ["split", "right", "right"]

    tab.visit("/revisions/{trial.revision_id}")
    expect tones(tab) == ["split", "right", "right"]
    expect tab.texts(css(".zone-shoulders text")) == ["≠"]
    expect tab.attribute(css(".zone-shoulders"), "data-tip") == "Shoulders: {words}"
    expect tab.texts(css(".legend .tone-split")) == ["Wearers disagree (≠)"]
    expect tab.texts(css(".charts .swatch.tone-split")) == [words]
    expect tab.texts(css(".findings .swatch"))
      == ["Shoulders: {words}", "Cuffs and Waist: No flaw found"]

    tab.click(css(".charts > :first-child"))
    expect tab.texts(css("hgroup .tone-split")) == [words]

    _ = helpers.open_next_revision(cutter, trial)
    tab.visit("/trials/{trial.id}")
    expect tab.texts(css("tbody .tone-split")) == [words]
  })
}

test "split sizes are listed after every area's findings, with advice of their own" {
  play(() => {
    cutter = signed_in("admin")
    trial = open_trial(cutter)
    wear_shoulders(trial, "RRT RRR RRL | RRR RRR RRR | RRT RRT RRT | RRT RRT RRT", waist: "LLL")
    tab = cutter.open_tab("/revisions/{trial.revision_id}")
    expect tab.texts(css(".findings .swatch")) == [
      "Waist: Loose across every size, in all three movements alike",
      "Shoulders: Grows tight toward the large end, in L and XL, most often when crawling",
      "Shoulders: Wearers disagree in S",
      "Cuffs: No flaw found",
    ]
    expect tab.texts(css(".findings .tone-split + small"))
      == ["Check that they wore the right size before you change the pattern."]
    expect tab.texts(css(".charts .swatch"))[0]
      == "Grows tight toward the large end, in L and XL, most often when crawling. Wearers disagree in S"
    expect tones(tab) == ["partly_tight", "right", "loose"]
  })
}

test "the jacket for one size marks an area that's split in that size" {
  play(() => {
    cutter = signed_in("admin")
    trial = open_trial(cutter)
    wear_shoulders(trial, "RRR RRR RRR | RRT RRT RRR RRL RRL | RRT RRL")
    tab = cutter.open_tab("/revisions/{trial.revision_id}")
    expect tab.texts(css(".charts .swatch"))[0] == "Wearers disagree in M (provisional)"
    for (size, tone, mark) in [("S", "right", "✓"), ("M", "split", "≠"), ("L", "unknown", "?")] {
      tab.click(size)
      expect tones(tab)[0] == tone and tab.texts(css(".zone-shoulders text")) == [mark]
      expect tab.texts(css(".legend .tone-split")) == ["Wearers disagree (≠)"]
    }
  })
}

test "with a chart, the advice where wearers disagree is about the size's range" {
  play(() => {
    cutter = signed_in("admin")
    trial = helpers.charted_trial(cutter)
    for letter in ["T", "R", "L"] {
      answers = helpers.measured_report("M", 100, 86, letter)
      wear(trial, letter, answers)
    }

    tab = cutter.open_tab("/revisions/{trial.revision_id}")
    expect tab.texts(css(".findings .tone-split + small"))
      == ["See whether that size's range is too wide before you change the pattern."]
    tab.click("How a verdict is reached")
    expect tab.has_text(css("details"), "is left out, unless a cutter counts it anyway")
  })
}

test "a finding's movement reads the same wherever the verdict is shown" {
  play(() => {
    cutter = signed_in("admin")
    trial = open_trial(cutter)
    wear_shoulders(trial, "RTR RTT RRR | RTR RTT RRR | RTR RTT RRR | RTR RTT RRR")
    words = "Tight across every size, most often when reaching"
    tab = cutter.open_tab("/")
    expect tab.attribute(css(".zone-shoulders"), "data-tip") == "Shoulders: {words}"

    tab.visit("/revisions/{trial.revision_id}")
    expect tab.attribute(css(".zone-shoulders"), "data-tip") == "Shoulders: {words}"
    expect tab.texts(css(".findings .swatch"))[0] == "Shoulders: {words}"
    expect tab.texts(css(".charts .swatch"))[0] == words
    tab.click("How a verdict is reached")
    expect tab.has_text(css("details"), "Each finding names the movement")

    tab.click(css(".charts > :first-child"))
    expect tab.texts(css("hgroup .swatch")) == [words]

    _ = helpers.open_next_revision(cutter, trial)
    tab.visit("/trials/{trial.id}")
    expect tab.texts(css("tbody .swatch"))[..2] == [words, "No verdict yet"]
  })
}

test "the movement follows a correction, and leaves out a fitting that's set aside" {
  play(() => {
    cutter = signed_in("admin")
    trial = open_trial(cutter)
    id = trial.revision_id
    wear_shoulders(trial, "RRT RRR RRR | RTR RTR RRR | RRT RRR RRR | RRT RRR RRR")
    tab = cutter.open_tab("/revisions/{id}")
    expect tab.texts(css(".charts .swatch"))[0] == "Tight in M only, most often when reaching"

    helpers.correct(signed_in("M0"), id, report("M", "RRT"))
    tab.reload()
    tied = "Tight in M only, most often when reaching and crawling"
    expect tab.texts(css(".charts .swatch"))[0] == tied

    wear(trial, "max", report("M", "RRT"))
    tab.reload()
    expect tab.texts(css(".charts .swatch"))[0] == "Tight in M only, most often when crawling"
    helpers.set_aside(cutter, id, "max")
    tab.reload()
    expect tab.texts(css(".charts .swatch"))[0] == tied
  })
}
