// Small cue lists and proposals, for the tests of the calculations.
import ./proposals { Effect, Proposal }
import ./tracking { Cue, Level, Light }

pub fn cue(scene: Str, take levels: List<(Light, Level)>) -> Cue {
  Cue { scene, levels: Frozen.of(Map.of_pairs(levels)) }
}

pub fn propose(at: Size, take levels: List<(Light, Level)>) -> Proposal {
  Proposal { at, levels: Map.of_pairs(levels) }
}

pub fn five_cues() -> List<Cue> {
  [
    cue("court", [(1, 30)]),
    cue("heath", []),
    cue("heath", [(2, 80)]),
    cue("hovel", []),
    cue("dover", [(1, 30)]),
  ]
}

// Each cue's changes, as in "1:30>60 2:0>10".
pub fn describe(effect: Effect) -> List<Text> {
  effect.map(changes => changes.map(it => "{it.light}:{it.before}>{it.after}").join(" "))
}
