// What a note did as it was applied. Later edits would change what the cue list says about that, so
// it's stored, once for all of the note's followers.
import ./following { Follows }
import ./proposals { Change, Effect }
import ./tracking { Cue }

// `scene` is the one that the cue was in then, and `changes` is a position in `change_lists`.
pub data ChangedCue { scene: Text, changes: Size }

// `cues` is by id. A change tracks through many cues, so those that follow one another with the
// same changes share a list.
pub data Outcome { cues: Map<Text, ChangedCue>, change_lists: List<List<Change>> }

pub spec fn Outcome.has(self, id: Text, change: Change) -> Bool {
  @cues.get(id) is some(cue)
    and cue.changes < @change_lists.size
    and @change_lists[cue.changes].has(change)
}

// Whether it has this change in the cue with this id, and the follows covered that level.
pub spec fn Outcome.shows(self, follows: Follows, id: Text, change: Change) -> Bool {
  @has(id, change)
    and @cues.get(id) is some(cue)
    and (follows.scenes.has(cue.scene) or follows.lights.has(change.light))
}

// The three lists are in running order.
pub fn Outcome.of(ids: [Text], cues: [Cue], effect: Effect) -> Outcome {
  require ids.size == effect.size, cues.size == effect.size

  var outcome = Outcome { cues: Map(), change_lists: [] }
  for at, changes in effect {
    if changes.is_empty() { continue }
    if outcome.change_lists.last() != changes { outcome.change_lists.push(changes) }
    outcome.cues[ids[at]] = ChangedCue {
      scene: cues[at].scene,
      changes: outcome.change_lists.size - 1,
    }
  }

  outcome
}

// The changes in one cue that are shown to someone who had these follows.
pub fn Outcome.share(self, follows: Follows, id: Str) -> List<Change> {
  claim every change: Change { result.has(change) == @shows(follows, id, change) }

  cue = @cues.get(id) else return []
  follows_scene = follows.scenes.has(cue.scene)
  @change_lists[cue.changes].filter(change => follows_scene or follows.lights.has(change.light))
}

// Every scene and light that it changed. No other part of someone's follows has to be kept.
pub fn Outcome.footprint(self) -> Follows {
  var touched = Follows {}
  for _, cue in @cues { touched.scenes.add(cue.scene) }
  for changes in @change_lists {
    for change in changes { touched.lights.add(change.light) }
  }

  touched
}
