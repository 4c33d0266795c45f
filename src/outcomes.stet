// What a note did as it was applied. Later edits would change what the cue list says about that, so
// it's stored, once for all of the note's followers.
import ./following { Follows }
import ./proposals { Change, Effect }
import ./tracking { Cue }

// `scene` is the one that the cue was in then, and `changes` is a position in `change_lists`.
pub data ChangedCue { scene: Text, changes: Size }

// `cues` is by id. A change tracks through many cues, so those that follow one another with the
// same changes share a list.
pub data Outcome { cues: Map<Text, ChangedCue>, change_lists: List<List<Change>> }

pub spec fn Outcome.has(self, id: Text, change: Change) -> Bool {
  @cues.get(id) is some(cue)
    and cue.changes < @change_lists.size
    and @change_lists[cue.changes].has(change)
}

// Whether it has this change in the cue with this id, and the follows covered that level.
pub spec fn Outcome.shows(self, follows: Follows, id: Text, change: Change) -> Bool {
  @has(id, change)
    and @cues.get(id) is some(cue)
    and (follows.scenes.has(cue.scene) or follows.lights.has(change.light))
}

// Whether it has just these changes for the cue with this id.
pub spec fn Outcome.records(self, id: Text, cue: Cue, changes: [Change]) -> Bool {
  changed = @cues.get(id) else return changes.is_empty()
  changed.scene == cue.scene
    and changed.changes < @change_lists.size
    and @change_lists[changed.changes] == changes
}

// The three lists are in running order.
pub fn Outcome.of(ids: [Text], cues: [Cue], effect: Effect) -> Outcome {
  require ids.size == effect.size, cues.size == effect.size
  proved require every later in 0..ids.size {
    every earlier in 0..later { ids[earlier] != ids[later] }
  }

  claim every id: Text {
    if result.cues.has(id) { ids.has(id) }
  }

  claim every at in 0..ids.size { result.records(ids[at], cues[at], effect[at]) }

  var outcome = Outcome { cues: Map(), change_lists: [] }
  for at, changes in effect {
    invariant every id: Text {
      if outcome.cues.has(id) { ids[..at].has(id) }
    }

    invariant every done in 0..at { outcome.records(ids[done], cues[done], effect[done]) }

    if changes.is_empty() { continue }
    if outcome.change_lists.last() != changes { outcome.change_lists.push(changes) }
    outcome.cues[ids[at]] = ChangedCue {
      scene: cues[at].scene,
      changes: outcome.change_lists.size - 1,
    }
  }

  outcome
}

// The changes in one cue that are shown to someone who had these follows.
pub fn Outcome.share(self, follows: Follows, id: Str) -> List<Change> {
  claim every change: Change { result.has(change) == @shows(follows, id, change) }

  cue = @cues.get(id) else return []
  follows_scene = follows.scenes.has(cue.scene)
  @change_lists[cue.changes].filter(change => follows_scene or follows.lights.has(change.light))
}

// Every scene and light that it changed. No other part of someone's follows has to be kept.
pub fn Outcome.footprint(self) -> Follows {
  claim every _, cue in @cues { result.scenes.has(cue.scene) }
  claim every changes in @change_lists {
    every change in changes { result.lights.has(change.light) }
  }

  var touched = Follows {}
  for _, cue in @cues { touched.scenes.add(cue.scene) }
  for changes in @change_lists {
    for change in changes { touched.lights.add(change.light) }
  }

  touched
}
