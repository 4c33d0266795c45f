// A show's stored cues, read into the form that the calculations take.
import json
import ./access { Viewer }
import ./proposals { Change, Effect, Proposal }
import ./state { CueNumber, CueTable, Note, NumberedCue, State }
import ./tracking { Cue }

// What a reply says to identify a cue.
pub data CueTag is json.Json { id: Text, number: CueNumber, label: Text, scene: Text }

// Both lists are in running order. The calculations get only `cues`, so they can't depend on a
// number.
pub data CueList { tags: List<CueTag>, cues: List<Cue> }

pub spec fn CueList.is_in_order(self) -> Bool {
  every later in 0..@tags.size {
    every earlier in 0..later { @tags[earlier].number < @tags[later].number }
  }
}

pub fn load(state: State, viewer: Viewer) -> CueList {
  var tags = List<CueTag>(), cues = List<Cue>()
  for row in state.cues.all_by(it => it.number).under(viewer.show()) {
    numbered = viewer.open(row.value())
    tags.push(tag(row.key().1, numbered))
    cues.push(numbered.cue)
  }

  CueList { tags, cues }
}

// Writes back the cues that have been edited since `load`.
pub fn CueList.save(self, edit rows: CueTable, designer: Viewer) {
  claim every key: (Text, Text) {
    key.0 == designer.show() or identical(rows.row(key), (old rows).row(key))
  }

  for at, tag in @tags {
    invariant every key: (Text, Text) {
      key.0 == designer.show() or identical(rows.row(key), (old rows).row(key))
    }

    row = designer.seal(NumberedCue { number: tag.number, label: tag.label, cue: @cues[at] })
    if rows.get(designer.key(tag.id)) != row { rows.put(designer.key(tag.id), row) }
  }
}

pub fn tag(id: Str, numbered: NumberedCue) -> CueTag {
  CueTag { id, number: numbered.number, label: numbered.label, scene: numbered.cue.scene }
}

pub fn CueList.position(self, id: Str) -> Size? { @tags.find_where(it => it.id == id) }

// What an open note proposes, at wherever its cue is now.
pub fn CueList.proposal(self, note: Note) -> Proposal {
  claim result.at < @tags.size and @tags[result.at].id == note.cue
  claim identical(result.levels, note.levels) and result.is_confined == note.is_confined

  at = @position(note.cue) else panic("an open note's cue can't be cut")
  Proposal { at, levels: note.levels, is_confined: note.is_confined }
}

pub data AffectedCue is json.Json { cue: CueTag, changes: List<Change> }

// Whether they go up by number, so that none is listed twice.
pub spec fn lists_each_cue_once(affected: [AffectedCue]) -> Bool {
  every later in 0..affected.size {
    every earlier in 0..later { affected[earlier].cue.number < affected[later].cue.number }
  }
}

// The cues in which an effect changes something.
pub fn CueList.affected(self, effect: Effect) -> List<AffectedCue> {
  require effect.size == @tags.size
  claim every at in 0..effect.size {
    effect[at].is_empty() or result.has(AffectedCue { cue: @tags[at], changes: effect[at] })
  }

  claim every shown in result {
    not shown.changes.is_empty()
      and any at in 0..effect.size { shown.cue == @tags[at] and shown.changes == effect[at] }
  }

  claim if @is_in_order() { lists_each_cue_once(result) }

  all = List.filled_by(effect.size, at => AffectedCue { cue: @tags[at], changes: effect[at] })
  all.filter(it => not it.changes.is_empty())
}
