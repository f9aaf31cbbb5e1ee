import test_tabs { BrowserTab, css }
import server/scenarios
import /share/jacket { Sheet, SizeName }
import /share/size_chart { SizeChart }
import /src/account { signed_in }
import /src/helpers { even_chart, open_trial, small_sheet }
import /src/main { play }
import ./tab_helpers { Medium, show_on }

with scenarios, test_tabs

fn open_tags(name: Str, sizes: [SizeName], chart: SizeChart?) -> BrowserTab {
  cutter = signed_in("admin")
  trial = open_trial(cutter, name, Sheet { ..small_sheet(), sizes, chart })
  cutter.open_tab("/trials/{trial.id}/tags/1")
}

test "each hang tag gives its size's ranges" {
  play(() => {
    cutter = signed_in("admin")
    tab = cutter.open_tab("/trials/{helpers.charted_trial(cutter).id}")
    tab.click("Hang tags")
    expect tab.texts(css(".tag .size, .tag dt, .tag dd")).chunks(5).map(tag => tag.join(" ")) == [
      "S Chest 88–96 cm Waist 72–84 cm",
      "M Chest 96–104 cm Waist 80–92 cm",
      "L Chest 104–112 cm Waist 88–100 cm",
    ]
  })
}

// These are in pixels. A line of a size's name is at most the first, and one of any other text is
// under the second.
const size_line = 40.0
const text_line = 28.0

test "a long size name leaves the trial's name and the revision on one line each" {
  set_time_limit(3m)
  has_chart = each(false, true)
  sizes: List<SizeName> = ["M", "Medium Short", "MEDIUM LONG", "44 Regular"]
  play(() => {
    chart = if has_chart { some(even_chart(sizes)) } else { none }
    tab = open_tags("Structural turnout coat", sizes, chart)
    for medium in Medium.all {
      show_on(tab, medium)
      expect tab.texts(css(".tag hgroup"))
        == sizes.map(_ => Text("Structural turnout coat Revision 1"))
      expect tab.bounding_boxes(css(".tag hgroup > *")).all(box => box.height < text_line)
      for i, box in tab.bounding_boxes(css(".tag .size")) {
        expect box.height <= size_line * F64(sizes[i].words().list().size)
      }
    }
  })
}

// What a name is spelled with, over and over.
table Spelling | letters: Str {
  words        | "Medium Long "
  one_word     | "Extralarge"
  widest       | "W"
}

// A name that's this many tenths of the longest that's allowed.
data Name { spelling: Spelling, tenths: Int where 1 <= it <= 10 }

fn Name.text(self, limit: Int) -> Text {
  @spelling.letters.repeat(limit).first_chars(limit * @tenths / 10).trim()
}

test "whatever the names on a tag, none is squeezed by another or runs over its edge" (
  trial: Name,
  size: Name,
  measurement: Name?,
) {
  set_time_limit(3m)
  sizes: List<SizeName> = [size.text(12), "WWWWWWWWWWWX"]
  play(() => {
    chart = measurement.map(name => even_chart(sizes, [name.text(30)]))
    tab = open_tags(trial.text(80), sizes, chart)
    for medium in Medium.all {
      show_on(tab, medium)
      expect not tab.overflows_horizontally(css("html, .tag, .tag *"))
      expect tab.bounding_boxes(css(".tag hgroup p")).all(box => box.height < text_line)

      // A text only takes a second line once it has the tag's whole width, as the code does.
      whole = tab.bounding_boxes(css(".tag .code"))[0].width
      for box in tab.bounding_boxes(css(".tag :is(h2, dt, dd)")) {
        expect box.height < text_line or box.width > whole - 1.0
      }

      for i, box in tab.bounding_boxes(css(".tag .size")) {
        expect 16.0 <= box.height <= size_line * F64(sizes[i].words().list().size)
      }
    }
  })
}
