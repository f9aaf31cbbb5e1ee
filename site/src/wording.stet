// How a verdict is put into words and colors.
import locale
import ../../share/fit { Movement }
import ../../share/tally { Complaint, Tally }
import ../../share/verdict { Finding }
import ../../share/verdict/placing { Spread }
import ../../src/results { AreaResult, Results, SizeCount }
import ./diagram { Mark, Tone }

pub table cause(spread: Spread) -> Str {
  :every_size              => "Basic pattern"
  :large_end or :small_end => "Grading"
  :one_size                => "Single size"
  :scattered               => "Several sizes"
  :undecided               => "Too early to place"
}

pub table advice(spread: Spread, complaint: Complaint) -> Str {
  :every_size | :tight => "Add ease to the basic pattern, and grade it again."
  :every_size | :loose => "Take ease out of the basic pattern, and grade it again."
  :large_end  | :tight => "Add more with each step up in size."
  :large_end  | :loose => "Add less with each step up in size."
  :small_end  | :tight => "Take off less with each step down in size."
  :small_end  | :loose => "Take off more with each step down in size."
  :one_size   | _      => "Check that size's pieces, and measure its sample."
  :scattered  | _      => "Measure those samples before you change the pattern."
  :undecided  | _      => "Find wearers for more of the range before you change anything."
}

// A chart has already left out those who wore the wrong size.
pub table split_advice(has_chart: Bool) -> Str {
  false => "Check that they wore the right size before you change the pattern."
  true  => "See whether that size's range is too wide before you change the pattern."
}

// Only a flaw in the basic pattern gets the full color.
pub table finding_tone(spread: Spread, complaint: Complaint) -> Tone {
  :every_size | :tight => :tight
  :every_size | :loose => :loose
  _           | :tight => :partly_tight
  _           | :loose => :partly_loose
}

fn size_names(tallies: [Tally], sizes: [SizeCount], is_named: fn(Tally) -> Bool) -> List<Text> {
  var names = List<Text>()
  for i, size in sizes {
    if is_named(tallies[i]) { names.push(size.name) }
  }

  names
}

pub fn headline(finding: Finding, tallies: [Tally], sizes: [SizeCount]) -> Text {
  names = size_names(tallies, sizes, tally => tally.has(finding.complaint))
  (complaint, named) = (finding.complaint, locale.list(names))
  place = match finding.spread {
    :every_size if names.size == sizes.size => "{complaint.label} across every size"
    :every_size => "{complaint.label} across every size judged"
    :large_end => "Grows {complaint.name} toward the large end, in {named}"
    :small_end => "Grows {complaint.name} toward the small end, in {named}"
    :one_size => "{complaint.label} in {named} only"
    :scattered => "{complaint.label} in {named}, with no trend"
    :undecided => "{complaint.label} in {named} so far"
  }

  "{place}, {when(finding.movements)}"
}

fn when(movements: [Movement]) -> Text {
  if movements.size == Movement.all.size { return "in all three movements alike" }
  "most often when {movements.map(it => it.name).join(" and ")}"
}

pub fn disagreement(tallies: [Tally], sizes: [SizeCount]) -> Text {
  "Wearers disagree in {locale.list(size_names(tallies, sizes, tally => tally.is_split()))}"
}

pub fn summary(area: AreaResult, sizes: [SizeCount]) -> (Tone, Text) {
  // The jacket shows an area as fitting, split or without a verdict just when that's its verdict.
  claim (result.0 == :right) == (area.verdict is :fits)
  claim (result.0 == :split) == (area.verdict is :split)
  claim (result.0 == :unknown) == (area.verdict is :too_few_wearers)

  // Wherever these words are shown, a verdict that some size has had no say in says so.
  claim if area.verdict is not :too_few_wearers and area.tallies.any(tally => tally.wearers() < 3) {
    result.1.ends_with(" (provisional)")
  }

  is_settled = area.tallies.all(tally => tally.is_judged())
  (tone, words): (Tone, Text) = match area.verdict {
    :too_few_wearers => return (:unknown, "No verdict yet")
    :fits if is_settled => (:right, "Fits in every size")
    :fits => (:right, "Fits in the sizes judged")
    :split => (:split, disagreement(area.tallies, sizes))
    :flawed(findings) => {
      var parts = findings.map(finding => headline(finding, area.tallies, sizes))
      if area.tallies.any(tally => tally.is_split()) {
        parts.push(disagreement(area.tallies, sizes))
      }

      (
        if findings is [only] { finding_tone(only.spread, only.complaint) } else { :mixed },
        parts.join(". "),
      )
    }
  }

  (tone, if is_settled { words } else { "{words} (provisional)" })
}

pub fn marks_for_range(shown: Results) -> List<Mark> {
  shown.areas.map(result => {
    (tone, words) = summary(result, shown.sizes)
    Mark { zone: result.area.zone, tone, label: "{result.area.name}: {words}" }
  })
}

pub fn marks_for_size(shown: Results, position: Int) -> List<Mark> {
  claim result.size == shown.areas.size and every i, mark in result {
    shown.areas[i].tallies.get(position) is some(counted)
      and mark.zone == shown.areas[i].area.zone
      and (mark.tone == :unknown) == (counted.wearers() < 3)
      and (mark.tone is :tight | :mixed) == counted.has(:tight)
      and (mark.tone is :loose | :mixed) == counted.has(:loose)
      and (mark.tone == :split) == counted.is_split()
  }

  // An area is never green in a size where most wearers found it wrong.
  claim every i, mark in result {
    if mark.tone == :right and shown.areas[i].tallies.get(position) is some(counted) {
      counted.right >= counted.tight + counted.loose
    }
  }

  shown.areas.map(it => {
    counted = it.tallies[position]
    tone =
      size_tone(counted.is_judged(), counted.has(:tight), counted.has(:loose), counted.is_split())
    Mark { zone: it.area.zone, tone, label: "{it.area.name}: {counts(counted)}" }
  })
}

table size_tone(is_judged: Bool, is_tight: Bool, is_loose: Bool, is_split: Bool) -> Tone {
  false | _     | _     | _     => :unknown
  true  | true  | true  | _     => :mixed
  true  | true  | false | _     => :tight
  true  | false | true  | _     => :loose
  true  | false | false | true  => :split
  true  | false | false | false => :right
}

pub fn counts(counted: Tally) -> Text {
  "{counted.tight} tight, {counted.right} right, {counted.loose} loose"
}
