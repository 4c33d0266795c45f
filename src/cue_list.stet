// A show's stored cues, read into the form that the calculations take.
import json
import ./access { Viewer }
import ./state { CueNumber, NumberedCue, State }
import ./tracking { Cue }

// What a reply says to identify a cue.
pub data CueTag is json.Json { id: Text, number: CueNumber, label: Text, scene: Text }

// Both lists are in running order. The calculations get only `cues`, so they can't depend on a
// number.
pub data CueList { tags: List<CueTag>, cues: List<Cue> }

pub fn load(state: State, viewer: Viewer) -> CueList {
  var tags = List<CueTag>(), cues = List<Cue>()
  for row in state.cues.all_by(it => it.number).under(viewer.show()) {
    numbered = viewer.open(row.value())
    tags.push(tag(row.key().1, numbered))
    cues.push(numbered.cue)
  }

  CueList { tags, cues }
}

pub fn tag(id: Str, numbered: NumberedCue) -> CueTag {
  CueTag { id, number: numbered.number, label: numbered.label, scene: numbered.cue.scene }
}

pub fn CueList.position(self, id: Str) -> Size? { @tags.find_where(it => it.id == id) }
