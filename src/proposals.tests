fn cue(scene: Str, take levels: List<(Light, Level)>) -> Cue {
  Cue { scene, levels: Map.of_pairs(levels) }
}

fn propose(at: Size, take levels: List<(Light, Level)>) -> Proposal {
  Proposal { at, levels: Map.of_pairs(levels) }
}

fn sample() -> List<Cue> {
  [
    cue("court", [(1, 30)]),
    cue("heath", []),
    cue("heath", [(2, 80)]),
    cue("hovel", []),
    cue("dover", [(1, 30)]),
  ]
}

// Each cue's changes, as in "1:30>60 2:0>10".
fn describe(effect: Effect) -> List<Text> {
  effect.map(changes => changes.map(it => "{it.light}:{it.before}>{it.after}").join(" "))
}

test "a change is inherited until a cue sets the light, even to the level that it had" {
  expect describe(propose(1, [(2, 10), (1, 60)]).effect(sample()))
    == ["", "1:30>60 2:0>10", "1:30>60", "1:30>60", ""]
}

test "a change that no cue undoes lasts to the end of the show" {
  expect describe(propose(2, [(2, 0)]).effect(sample())) == ["", "", "2:80>0", "2:80>0", "2:80>0"]
}

test "proposing the level that a light already has changes nothing" {
  expect propose(1, [(1, 30), (3, 0)]).effect(sample()).all(changes => changes.is_empty())
}
