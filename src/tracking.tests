fn sample() -> List<Cue> {
  [
    Cue { scene: "heath", levels: Frozen.of(Map.of_pairs([(1, 30)])) },
    Cue { scene: "heath", levels: Frozen.of(Map.of_pairs([(2, 80)])) },
    Cue { scene: "hovel", levels: Frozen.of(Map.of_pairs([(1, 0)])) },
    Cue { scene: "hovel", levels: Frozen.of(Map()) },
  ]
}

test "a light is dark until it's set, and keeps its level until it's set again" {
  expect [0, 1, 2, 3].map(at => level_in(sample(), at, 1)) == [30, 30, 0, 0]
  expect [0, 1, 2, 3].map(at => level_in(sample(), at, 2)) == [0, 80, 80, 80]
}

test "a look has what a cue sets and what it inherits" {
  expect look(sample(), 0) == Map.of_pairs([(1, 30)])
  expect look(sample(), 3) == Map.of_pairs([(1, 0), (2, 80)])
}
