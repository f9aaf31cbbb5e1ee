import ../verdict { Finding, answers, judge }

// Where an area's only finding is placed, and its movements.
fn finding(text: Str) -> (Spread, List<Movement>) {
  :flawed([only]) = judge(answers(text)) else panic("it has one finding")
  (only.spread, only.movements)
}

test "a single size's movement is looked for in that size alone" {
  expect finding("RRT RRR RRR | RTR RTR RRR | RRT RRT RRR RRR RRR") == (:one_size, [:reaching])
}

test "an end's movement is looked for from the size where the complaint begins" {
  expect finding("RTR RRR RRR | RTR RRR RRR | RRT RRT RRR | RTT RTT RTR")
    == (:large_end, [:crawling])
  expect finding("RLL RLL RLR | RRL RRL RRR | RLR RRR RRR | RLR RRR RRR")
    == (:small_end, [:crawling])

  // A share that rises toward the end isn't yet a complaint.
  expect finding("RRR RRR RRR | RTR RRR RRR | RTT RRT RRR") == (:large_end, [:crawling])
}

test "any other finding's movement is looked for in the sizes that are free of it too" {
  expect finding("RTR RTR RRR | RRT RRR RRR | RTT RRT RRR | RRT RRR RRR")
    == (:scattered, [:crawling])
  expect finding("TRR RRR RRR | TRR RRR RRR | RTR TTR RRR |") == (:undecided, [:standing])
}

test "a size with fewer than three wearers has no say in the movement" {
  expect finding("RTR RTT RRR | TRT TRT | RTR RTT RRR | RTT RTT RRR") == (:every_size, [:reaching])
  expect finding("RRR RRR RRR | RTR RTT RRR | TRT TRT | RTT RTT RRR | RRT")
    == (:large_end, [:reaching])
  expect finding("TRR TRR | RTR TTR RRR | TRR") == (:undecided, [:reaching])
}

test "a loose answer plays no part if its wearer counts as tight" {
  expect judge(answers("LRR LLR RLT RLT | LRR LLR RLT RLT")) == :flawed([
    Finding { complaint: :tight, spread: :every_size, movements: [:crawling] },
    Finding { complaint: :loose, spread: :every_size, movements: [:standing] },
  ])
}

test "movements that tie for most are all named, in their order" {
  expect finding("RRT TRR RRR | RRR RRR RRR") == (:one_size, [:standing, :crawling])
  expect finding("RRL RLR LRR | RRR RRR RRR") == (:one_size, [:standing, :reaching, :crawling])
}
