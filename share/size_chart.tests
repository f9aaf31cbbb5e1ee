const sizes: List<SizeName> = ["S", "M", "L"]

// The chart that most tests use. S, M and L meet at the chest, and overlap at the waist.
pub fn usual_chart() -> SizeChart {
  SizeChart {
    unit: :centimeters,
    measurements: [
      measurement("Chest", [(88, 96), (96, 104), (104, 112)]),
      measurement("Waist", [(72, 84), (80, 92), (88, 100)]),
    ],
  }
}

// The ranges are for S, M and L.
pub fn measurement(name: Str, ends: [(Length, Length)]) -> Measurement {
  ranges =
    List.filled_by(ends.size, i => SizeRange { size: sizes[i], low: ends[i].0, high: ends[i].1 })

  Measurement { name, ranges }
}

pub fn body(chest: Length, waist: Length, unit: Unit = :centimeters) -> List<Measured> {
  [Measured { name: "Chest", length: chest, unit }, Measured { name: "Waist", length: waist, unit }]
}

fn suiting(wearer: [Measured]) -> Text { usual_chart().sizes_suiting(sizes, wearer).join(" ") }

test "a size suits a wearer if all their measurements lie in its ranges, ends included" {
  expect suiting(body(96, 82)) == "S M"
  expect suiting(body(104.01, 90)) == "L"
  expect suiting(body(90, 95)) == ""
  expect suiting(body(88, 72)) == "S" and suiting(body(112, 100)) == "L"
  expect suiting(body(87.99, 72)) == "" and suiting(body(112, 100.01)) == ""
}

test "no size suits measurements that are in another unit, or incomplete" {
  expect suiting(body(96, 82, :inches)) == ""
  expect suiting(body(96, 82)[..1]) == ""
}

test "a number is above 0 and at most 300, with two decimals at most" {
  expect Length.of(0.01) is not none and Length.of(300) is not none
  expect Length.of(each(-1, 0, 300.01)) is none
  expect Hundredths.read("96.125") is none
}

test "a chart has 1 to 4 measurements, whose names differ by more than case" {
  named = ["Chest", "Waist", "Neck", "Arm", "Hip"].map(name => measurement(name, []))
  for count in 0..=5 {
    expect (Measurements.of(named[..count].map(it => it)) is not none) == (1 <= count <= 4)
  }

  expect Measurements.of([measurement("Chest", []), measurement("chest", [])]) is none
}

test "a chart covers the sizes that it has a range for, in their order" {
  expect usual_chart().covers(sizes)
  expect not usual_chart().covers(["S", "M"]) and not usual_chart().covers(["S", "M", "L", "XL"])
  expect not usual_chart().covers(["S", "L", "M"])
}
