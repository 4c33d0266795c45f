import ./samples { describe, five_cues, follow, propose }

const ids: List<Text> = ["a", "b", "c", "d", "e"]

// Light 1 goes from 30 to 60 on the heath and in the hovel, and light 2 from 0 to 10 in one cue.
fn sample() -> Outcome { Outcome.of(ids, five_cues(), propose(1, [(1, 60), (2, 10)])) }

test "an outcome shows a follower their scenes' changes and their lights'" {
  expect describe(ids.map(id => sample().share(follow(["hovel"], [2]), id)))
    == ["", "2:0>10", "", "1:30>60", ""]
  expect sample().share(follow(["heath"], [1]), "inserted later").is_empty()
}

test "a change is kept once, however many cues inherit it" {
  expect sample().spans.map(span => (span.change.light, span.until)) == [(1, 4), (2, 2)]
}

test "a change isn't shown, found or kept in a cue that comes before its span" {
  var outcome = sample()
  outcome.spans[0].from = 3
  expect describe(ids.map(id => outcome.share(follow([], [1]), id))) == ["", "", "", "1:30>60", ""]
  expect not outcome.has_any(["b", "c"], 1) and outcome.has_any(["d"], 1)
  _ = outcome.cues.swap_remove("d")
  expect outcome.footprint() == follow(["heath"], [2])
}

test "the cues that a follower is shown are found without their changes" {
  expect sample().shown_cues(follow(["hovel"], [2])) == Set.of(["b", "d"])
  expect sample().shown_cues(follow(["court"], [3])).is_empty()
}

test "only the scenes and lights that changed are worth keeping" {
  expect follow(["court", "hovel"], [2, 3]).within(sample().footprint()) == follow(["hovel"], [2])
}

test "an outcome that was saved as version 1 shows what it did then" {
  (first, second) =
    (Change { light: 1, before: 30, after: 60 }, Change { light: 2, before: 0, after: 10 })
  saved = OutcomeV1 {
    cues: Map.of_pairs([
      ("b", ChangedCueV1 { scene: "heath", changes: 0 }),
      ("c", ChangedCueV1 { scene: "heath", changes: 1 }),
      ("d", ChangedCueV1 { scene: "hovel", changes: 1 }),
    ]),
    change_lists: [[first, second], [first]],
  }

  upgraded = Outcome.upgrade(saved)
  follows = each(follow(["hovel"], [2]), follow([], [1, 2]))
  expect ids.all(id => upgraded.share(follows, id) == sample().share(follows, id))
}
