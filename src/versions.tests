import ./cue_list { CueTag }
import ./proposals { Change }

fn affected(ids: [Str]) -> List<AffectedCue> {
  ids.map(id => AffectedCue {
    cue: CueTag { id, number: 1, label: "", scene: "heath" },
    changes: [Change { light: 9, before: 0, after: 40 }],
  })
}

test "a version from before there were moves is the same before and after a show's first one" {
  changes = `[{"light":9,"before":0,"after":40}]`
  earlier = digest("[\"b\",{changes}][\"a\",{changes}]")
  expect of_changes(affected(["b", "a"]), Moves {}) == earlier
  moves = Moves { first_order: Map.of_pairs([("b", 0), ("a", 1)]) }
  expect of_changes(affected(["a", "b"]), moves) == earlier
}

test "the order of cues that came after the first move doesn't count either" {
  moves = Moves { first_order: Map.of_pairs([("b", 0)]) }
  expect of_changes(affected(["d", "c", "b"]), moves)
    == of_changes(affected(["c", "b", "d"]), moves)
}

test "a kept notice has the version that it had in every earlier release" {
  expect of_kept("storm", "bo") == "f21ad98cbbd8c33382297dec43082491"
}
