// A plain model of a show, written from SPEC.md. It plays the whole cue list with and without a
// note or an edit, and calls none of the server's code.

pub type SceneNumber = Int where 0 <= it < 3
pub type LightNumber = Int where 1 <= it <= 3

// `number` is in thousandths, and `sets` is pairs of a light and its level, of which the last wins.
pub data ModelCue { id: Text, number: Int, scene: SceneNumber, sets: List<(Int, Int)> }
pub data ModelNote { path: Text, cue: Text, sets: List<(Int, Int)>, is_confined: Bool = false }
pub data ModelFollows { scenes: List<SceneNumber> = [], lights: List<LightNumber> = [] }

// `read` has what they were shown of each note when they last marked it as read, and `kept` has
// what each edit or applied note did to the levels that they followed. Both go by the path of the
// note, or of the edit's entry.
pub data ModelMember {
  follows: ModelFollows = ModelFollows {},
  read: Map<Text, List<Difference>> = Map(),
  kept: Map<Text, List<Difference>> = Map(),
}

// A cue's id, a light, and its levels before and after.
pub type Difference = (Text, Int, Int, Int)

// The levels of lights 1 to 3 in each cue.
pub fn play(cues: [ModelCue]) -> List<[Int; 3]> {
  var stage = [0; 3], looks = List<[Int; 3]>()
  for cue in cues {
    for (light, level) in cue.sets { stage[light - 1] = level }
    looks.push(stage)
  }

  looks
}

pub fn write(edit cues: List<ModelCue>, id: Str, sets: [(Int, Int)]) {
  for edit cue in cues {
    if cue.id == id { cue.sets.extend(sets) }
  }
}

// The looks that a note asks for.
pub fn intended(cues: [ModelCue], note: ModelNote) -> List<[Int; 3]> {
  var edited = copy cues
  write(edit edited, note.cue, note.sets)
  (before, after) = (play(cues), play(edited))
  scene = cues.first_where(cue => cue.id == note.cue)?.scene
  List.filled_by(cues.size, at => if note.is_confined and cues[at].scene != scene {
    before[at]
  } else {
    after[at]
  })
}

pub fn differences(cues: [ModelCue], note: ModelNote, follows: ModelFollows) -> List<Difference> {
  compare(cues, play(cues), intended(cues, note), follows)
}

fn compare(
  cues: [ModelCue],
  before: [[Int; 3]],
  after: [[Int; 3]],
  follows: ModelFollows,
) -> List<Difference> {
  var found = List<Difference>()
  for at, cue in cues {
    for light in 1..=3 {
      (was, would_be) = (before[at][light - 1], after[at][light - 1])
      if was != would_be and (follows.scenes.has(cue.scene) or follows.lights.has(light)) {
        found.push((cue.id, light, was, would_be))
      }
    }
  }

  found
}

// The looks that the cues in `now` had in `was`. A moved cue has the one from its old place, and
// a new cue has the one that it would have inherited.
fn earlier_looks(was: [ModelCue], now: [ModelCue]) -> List<[Int; 3]> {
  var look = [0; 3], looks = List<[Int; 3]>()
  for cue in now {
    if was.find_where(it => it.id == cue.id) is some(at) { look = play(was)[at] }
    looks.push(look)
  }

  looks
}

// What an edit did to the levels that someone follows, in the cues that remain.
pub fn edit_differences(
  was: [ModelCue],
  now: [ModelCue],
  follows: ModelFollows,
) -> List<Difference> {
  compare(now, earlier_looks(was, now), play(now), follows)
}

// The cues once an edit that led from `was` to `now` is confined to a scene.
pub fn confined(was: [ModelCue], now: [ModelCue], scene: SceneNumber) -> List<ModelCue> {
  (before, after) = (earlier_looks(was, now), play(now))
  restored(now, List.filled_by(now.size, at => if now[at].scene == scene {
    after[at]
  } else {
    before[at]
  }))
}

// The cues once a note is applied.
pub fn applied(cues: [ModelCue], note: ModelNote) -> List<ModelCue> {
  var edited = copy cues
  write(edit edited, note.cue, note.sets)
  restored(edited, intended(cues, note))
}

// A cue is given a level only where it would otherwise look wrong.
fn restored(cues: [ModelCue], looks: [[Int; 3]]) -> List<ModelCue> {
  var edited = copy cues
  for at, look in looks {
    for light in 1..=3 {
      if play(edited)[at][light - 1] != look[light - 1] {
        edited[at].sets.push((light, look[light - 1]))
      }
    }
  }

  edited
}

// Each cue's id and the levels that it gains, if the note is confined and applied.
pub fn restores(cues: [ModelCue], note: ModelNote) -> List<(Text, List<(Int, Int)>)> {
  var found = List<(Text, List<(Int, Int)>)>()
  for at, cue in applied(cues, ModelNote { ..note, is_confined: true }) {
    gained = cue.sets[cues[at].sets.size..]
    if cue.id != note.cue and not gained.is_empty() { found.push((cue.id, copy gained)) }
  }

  found
}
