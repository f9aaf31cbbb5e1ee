import test_tabs { BrowserTab, css }
import server/scenarios
import /share/fit { Report, rating }
import /share/jacket { Area, Sheet, SizeName, usual_sheet }
import /src/account { signed_in }
import /src/helpers { open_trial, wear, worn_trial }
import /src/main { play }
import ./tab_helpers { Medium, show_on }

with scenarios, test_tabs

const phones: List<Medium> = [:phone, :small_phone]
const desktop_and_paper: List<Medium> = Medium.all.filter(it => not phones.has(it))

// 34, 36 and so on.
fn even_sizes(count: Int, suffix: Str = "") -> List<SizeName> {
  List.filled_by(count, i => "{34 + 2 * i}{suffix}")
}

// Each bar's one color, from left to right.
fn colors(tab: BrowserTab, chart: Int) -> Text {
  List
    .filled_by(12, i => {
      bar = ".charts > :nth-child({chart}) .column:nth-child({i + 1})"
      expect tab.texts(css("{bar} .segment")) == ["3"]
      if tab.is_visible(css("{bar} .tone-tight")) { "T" } else { "R" }
    })
    .join("")
}

fn expect_one_row(tab: BrowserTab, sizes: [SizeName]) {
  expect not tab.overflows_horizontally(css("html, .chart, .column b"))
  for chart in 1..=tab.count(css(".chart")) {
    names = css(".charts > :nth-child({chart}) .column b")
    expect tab.texts(names) == sizes
    boxes = tab.bounding_boxes(names)
    for i in 1..boxes.size {
      expect boxes[i].y == boxes[0].y and boxes[i].x >= boxes[i - 1].x + boxes[i - 1].width
    }
  }
}

test "the largest of twelve sizes are in view, on a desktop and on paper" {
  set_time_limit(3m)
  play(() => {
    cutter = signed_in("admin")
    sheet = Sheet { ..usual_sheet(), sizes: even_sizes(12) }
    trial = open_trial(cutter, sheet: sheet)
    wearers = List.filled(9, "RRR RRR RRR") + List.filled(3, "RTR RTR RTR")
    helpers.wear_sizes(trial, wearers.join("|"), sheet.sizes, (size, shoulders) => Report {
      size,
      ratings: sheet.areas.map(area => {
        rating(area.name, if area.name == "Shoulders" { shoulders } else { "RRR" })
      }),
    })

    verdict = "Grows tight toward the large end, in 52, 54, and 56, most often when reaching"
    tab = cutter.open_tab("/revisions/{trial.revision_id}")
    for medium in [Medium.desktop, :letter_wide_margins] {
      show_on(tab, medium)
      expect_one_row(tab, sheet.sizes)
      expect colors(tab, 2) == "RRRRRRRRRTTT"
      expect tab.texts(css(".charts > :nth-child(2) .swatch")) == [verdict]
    }

    tab.click(css(".charts > :nth-child(2)"))
    for medium in [Medium.desktop, :letter_wide_margins] {
      show_on(tab, medium)
      expect_one_row(tab, sheet.sizes)
      expect [1, 2, 3, 4].map(chart => colors(tab, chart))
        == ["RRRRRRRRRTTT", "RRRRRRRRRRRR", "RRRRRRRRRTTT", "RRRRRRRRRRRR"]
      expect tab.texts(css("hgroup .swatch")) == [verdict]
    }
  })
}

test "24 sizes with long names are all in view, in order, on a desktop and on paper" {
  set_time_limit(3m)
  play(() => {
    cutter = signed_in("admin")
    sizes = even_sizes(24, " Regular")
    id = open_trial(cutter, sheet: Sheet { ..helpers.small_sheet(), sizes }).revision_id
    for address in ["/revisions/{id}", "/revisions/{id}/areas/0"] {
      tab = cutter.open_tab(address)
      for medium in desktop_and_paper {
        show_on(tab, medium)
        expect_one_row(tab, sizes)
      }
    }
  })
}

type NumberOfSizes = Int where 2 <= it <= 24
type NameLength = Int where 1 <= it <= 12

// What follows a size's first letter, for as long as its name goes on.
table Spelling | rest: Str {
  digits       | "00000000000"
  word         | "egularshort"
  words        | "4 Long Tall"
  widest       | "WWWWWWWWWWW"
}

fn expect_whole_charts(tab: BrowserTab, sizes: [SizeName]) {
  for medium in desktop_and_paper {
    show_on(tab, medium)
    expect_one_row(tab, sizes)
  }

  // A phone has no room for one row, but leaves nothing out either.
  for medium in phones {
    show_on(tab, medium)
    expect not tab.overflows_horizontally(css("html, .chart, .column b"))
  }
}

test "whatever a revision's sizes, no chart or plot leaves one out or cuts off its name" (
  count: NumberOfSizes,
  length: NameLength,
  spelling: Spelling,
) {
  set_time_limit(3m)
  sizes: List<SizeName> =
    List.filled_by(count, i => "{Char(u8('A' + i))}{spelling.rest[..length - 1].trim()}")
  play(() => {
    cutter = signed_in("admin")
    chart = helpers.even_chart(sizes)
    id = open_trial(cutter, sheet: Sheet { ..helpers.small_sheet(), sizes, chart }).revision_id
    tab = cutter.open_tab("/revisions/{id}")
    expect_whole_charts(tab, sizes)

    tab.visit("/revisions/{id}/areas/0")
    expect_whole_charts(tab, sizes)
    for medium in desktop_and_paper {
      show_on(tab, medium)
      expect tab.texts(css(".plot .size b")) == sizes + sizes
      expect not tab.overflows_horizontally(css(".plot .rows, .plot .size"))
    }
  })
}

test "however thin a share of a bar is, its count can be read, and the bar stays in proportion" {
  set_time_limit(3m)

  // Each area has one of these splits of twenty wearers into loose, right and tight.
  shares = [0, 1, 9, 10, 19]
  splits = shares
    .flat_map(loose => shares.map(right => [loose, right, 20 - loose - right]))
    .filter(split => split[2] >= 0)
  areas = List.filled_by(splits.size, i => Area { name: "Area {i}", zone: :undrawn })
  play(() => {
    cutter = signed_in("admin")
    trial = open_trial(cutter, sheet: Sheet { sizes: even_sizes(24), areas })
    for wearer in 0..20 {
      ratings = List.filled_by(areas.size, i => {
        said = "L".repeat(splits[i][0]) + "R".repeat(splits[i][1]) + "T".repeat(splits[i][2])
        rating(areas[i].name, "RR{Char(said[wearer])}")
      })

      answers = Report { size: "80", ratings }
      wear(trial, "w{wearer}", answers)
    }

    tab = cutter.open_tab("/revisions/{trial.revision_id}")
    show_on(tab, :a4_wide_margins)
    for chart, split in splits {
      bar = ".charts > :nth-child({chart + 1}) .column:last-child .bar"
      (whole, counts) = (tab.bounding_box(css(bar)), split.filter(count => count > 0))
      for i, segment in tab.bounding_boxes(css("{bar} .segment")) {
        expect (segment.height - whole.height * F64(counts[i]) / 20.0).abs() < 0.1
      }

      numbers = css("{bar} :not(:has(*))")
      expect tab.texts(numbers) == counts.map(count => "{count}")
      var bottom = whole.y
      for number in tab.bounding_boxes(numbers) {
        expect number.height >= 14.0 and number.y >= bottom
        bottom = number.y + number.height
      }

      expect bottom <= whole.y + whole.height
    }
  })
}

// What a screen reader says of the small sheet's four bars, in a chart that's counted from 1.
pub fn bars(tab: BrowserTab, chart: Int) -> List<Text> {
  [1, 2, 3, 4].map(
    size => tab.name_of(css(".charts > :nth-child({chart}) .column:nth-child({size})"))
  )
}

test "each bar shows one size's wearers, in proportion" {
  play(() => {
    cutter = signed_in("admin")
    tab = cutter.open_tab("/revisions/{worn_trial(cutter).revision_id}")
    expect tab.texts(css(".charts h3")) == ["Shoulders", "Cuffs", "Waist"]
    expect bars(tab, 2) == [
      "S: 0 tight, 0 right, 3 loose",
      "M: 1 tight, 1 right, 2 loose",
      "L: 0 tight, 3 right, 0 loose",
      "XL: 0 tight, 0 right, 2 loose, too few to count",
    ]
    expect tab.texts(css(".unjudged b")) == ["XL", "XL", "XL"]

    cuffs_in_m = ".charts > :nth-child(2) .column:nth-child(2)"
    expect tab.texts(css("{cuffs_in_m} .segment")) == ["2", "1", "1"]
    expect tab.attribute(css("{cuffs_in_m} .tone-loose"), "style")?.contains("50") == true
    expect tab.attribute(css("{cuffs_in_m} .tone-tight"), "style")?.contains("25") == true
  })
}
