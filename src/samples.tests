// Small values, for the tests that run no server.
import ./following { Follows }
import ./proposals { Effect, Proposal }
import ./state { Entry, Note }
import ./tracking { Cue, Level, Light }

pub fn cue(scene: Str, take levels: List<(Light, Level)>) -> Cue {
  Cue { scene, levels: Frozen.of(Map.of_pairs(levels)) }
}

pub fn propose(at: Size, take levels: List<(Light, Level)>) -> Proposal {
  Proposal { at, levels: Map.of_pairs(levels) }
}

pub fn five_cues() -> List<Cue> {
  [
    cue("court", [(1, 30)]),
    cue("heath", []),
    cue("heath", [(2, 80)]),
    cue("hovel", []),
    cue("dover", [(1, 30)]),
  ]
}

// Each cue's changes, as in "1:30>60 2:0>10".
pub fn describe(effect: Effect) -> List<Text> {
  effect.map(changes => changes.map(it => "{it.light}:{it.before}>{it.after}").join(" "))
}

pub fn follow(scenes: List<Text>, lights: List<Light>) -> Follows {
  Follows { scenes: Set.of(scenes), lights: Set.of(lights) }
}

// Ann's open note for light 1 at 60, on the cue "storm".
pub fn note() -> Note {
  Note {
    cue: "storm",
    author: "ann",
    posted_at: Moment.epoch(),
    text: "Brighter",
    levels: Map.of_pairs([(1, 60)]),
  }
}

// The entry of a change to the cue "storm".
pub fn entry(author: Str = "ann") -> Entry {
  Entry {
    kind: :change,
    author,
    made_at: Moment.epoch(),
    is_confined: false,
    note: none,
    cue: "storm",
    number: 1,
  }
}
