test "a range has at least two sizes, and none twice" {
  expect Sizes.of(["S", "M"]) is not none
  expect Sizes.of(["S"]) is none
  expect Sizes.of(["XL", "M", " xl"]) is none
}

test "areas share neither a name nor a part of the diagram" {
  (cuffs, pocket) = (Area { name: "Cuffs", zone: :cuffs }, Area { name: "Pocket", zone: :undrawn })
  expect Areas.of([cuffs, pocket, Area { name: "Hood", zone: :undrawn }]) is not none
  expect Areas.of([cuffs, Area { name: "Wrists", zone: :cuffs }]) is none
  expect Areas.of([cuffs, Area { name: "cuffs", zone: :hem }]) is none
  expect Areas.of([]) is none
}
