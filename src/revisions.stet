// What an edit or an applied note did to a show's stored cues, and what it means for that to be
// true. `State.rules` has every route prove `is_true_of` of whatever it enters in the history.
import ./cue_list { CueList, CueTag }
import ./outcomes { Outcome }
import ./proposals { Change }
import ./row_keys { CueId, CueKey, NoteId, ShowId }
import ./state { contents, CueNumber, CueTable, Kind, NumberedCue }
import ./tracking { Cue, Levels, Light, level_at }

// `old_levels` is all that the cue set before. Only an applied note has a `note`, and only a move
// has an `old_number`.
pub data Revision {
  kind: Kind,
  note: NoteId? = none,
  cue: CueId,
  number: CueNumber,
  old_number: CueNumber? = none,
  is_confined: Bool,
  old_levels: Levels,
  outcome: Outcome,
}

// Whether it has just what happened to the show's stored cues between `before` and `after`.
pub spec fn Revision.is_true_of(self, show: ShowId, before: CueTable, after: CueTable) -> Bool {
  opaque
  match @kind {
    :insert => @is_true_of_splice(:insert, show, before, after)
    :change | :note => @is_true_of_splice(:rewrite, show, before, after)
    :cut => @is_true_of_splice(:cut, show, before, after)
    :move => @is_true_of_move(show, before, after)
  }
}

// What any revision but a move does to the list, at one cue. The others keep their order.
pub spec type Splice = insert | rewrite | cut

// Where the cue that's now at `at` was. For a new cue, that's the one that it inherits from.
pub spec fn Splice.position_before(self, edited: Int, at: Int) -> Int {
  if at < edited { return at }
  match self {
    :insert => at - 1
    :rewrite => at
    :cut => at + 1
  }
}

pub spec fn Revision.is_true_of_splice(
  self,
  splice: Splice,
  show: ShowId,
  before: CueTable,
  after: CueTable,
) -> Bool {
  opaque
  any was: CueList {
    any now: CueList {
      any edited: Size {
        was.is_stored_in(before, show)
          and now.is_stored_in(after, show)
          and @is_true_in(splice, was, now, edited)
      }
    }
  }
}

// The same for two cue lists.
// `edited` is its cue's position, in `was` for a cut and else in `now`.
pub spec fn Revision.is_true_in(
  self,
  splice: Splice,
  was: CueList,
  now: CueList,
  edited: Size,
) -> Bool {
  tag = (if splice == :cut { was.tags.get(edited) } else { now.tags.get(edited) }) else return false
  tag.id == @cue
    and tag.number == @number
    and @old_number is none
    and lines_up(splice, was, now, edited)
    and if splice == :insert {
      @old_levels.is_empty()
    } else {
      edited < was.cues.size and @old_levels == was.cues[edited].levels.value
    }
    and every id: CueId {
      if @outcome.cues.has(id) { now.has(id) }
    }
    and every at in 0..now.tags.size {
      @has_true_changes(now.tags[at], now.cues, at, was.cues, splice.position_before(edited, at))
    }
    // The harm: what's confined never spoils another scene.
    and every at in 0..now.tags.size {
      if @is_confined and now.tags[at].scene != tag.scene {
        every light: Light {
          level_at(now.cues, at, light)
            == level_at(was.cues, splice.position_before(edited, at), light)
        }
      }
    }
}

// Whether no cue came, went or moved, apart from the one that was inserted or cut.
spec fn lines_up(splice: Splice, was: CueList, now: CueList, edited: Size) -> Bool {
  was.tags.size == splice.position_before(edited, now.tags.size) and every at in 0..now.tags.size {
    (splice == :insert and at == edited)
      or was.tags.get(splice.position_before(edited, at))?.id == now.tags[at].id
  }
}

// Only its cue's number changed, and each cue's before is the look that the same cue had.
spec fn Revision.is_true_of_move(self, show: ShowId, before: CueTable, after: CueTable) -> Bool {
  changes_only_number(before, after, (show, @cue), @number)
    and before.row((show, @cue)) is some(stored)
    and @old_number == contents(stored).number
    and @old_levels == contents(stored).cue.levels.value
    and not @is_confined
    and any was: CueList {
      any now: CueList {
        was.is_stored_in(before, show)
          and now.is_stored_in(after, show)
          and @compares_by_id(was, now)
      }
    }
}

pub spec fn Revision.compares_by_id(self, was: CueList, now: CueList) -> Bool {
  every id: CueId {
    if @outcome.cues.has(id) { now.has(id) }
  }
    and every at in 0..now.tags.size {
      every was_at in 0..was.tags.size {
        if was.tags[was_at].id == now.tags[at].id {
          @has_true_changes(now.tags[at], now.cues, at, was.cues, was_at)
        }
      }
    }
}

// Whether one cue now has this number, and all else about every cue is as it was.
pub spec fn changes_only_number(
  before: CueTable,
  after: CueTable,
  key: CueKey,
  number: CueNumber,
) -> Bool {
  after.differs_only_at(before, key)
    and before.row(key) is some(was)
    and after.row(key) is some(now)
    and contents(now) == NumberedCue { ..contents(was), number }
}

// Whether the outcome has just the levels that differ in one cue, under that cue's scene.
spec fn Revision.has_true_changes(
  self,
  tag: CueTag,
  now: [Cue],
  at: Int,
  was: [Cue],
  was_at: Int,
) -> Bool {
  (@outcome.cues.get(tag.id)?.scene else tag.scene) == tag.scene and every change: Change {
    @outcome.has(tag.id, change) == change.leads_to(level_at(now, at, change.light), was, was_at)
  }
}
