test "a range has at least two sizes, and none twice" {
  expect Sizes.of(["S", "M"]) is not none
  expect Sizes.of(["S"]) is none
  expect Sizes.of(["XL", "M", " xl"]) is none
}

test "areas share neither a name nor a part of the diagram" {
  (cuffs, pocket) = (Area { name: "Cuffs", zone: :cuffs }, Area { name: "Pocket", zone: :undrawn })
  expect Areas.of([cuffs, pocket, Area { name: "Hood", zone: :undrawn }]) is not none
  expect Areas.of([cuffs, Area { name: "Wrists", zone: :cuffs }]) is none
  expect Areas.of([cuffs, Area { name: "cuffs", zone: :hem }]) is none
  expect Areas.of([]) is none
}

test "a revision lists up to 24 sizes and 24 areas" {
  count = each(24, 25)
  areas = List.filled_by(count, i => Area { name: "Pocket {i}", zone: :undrawn })
  expect (Sizes.of(List.filled_by(count, i => "{i}")) is not none) == (count == 24)
  expect (Areas.of(areas) is not none) == (count == 24)
}
