// Writing a note, or an edit's levels, into a show's stored cues. `State.rules` has every route
// prove `is_applied` of any note that it marks as applied.
import ./access { Viewer }
import ./confinement { is_written }
import ./cue_list { CueList, CueTag }
import ./outcomes { Outcome }
import ./proposals { Change, Proposal }
import ./row_keys { CueKey }
import ./state { contents, CueNumber, CueTable, Kind, Note, NumberedCue }
import ./tracking { Cue, Levels, Light, level_at }

// Whether the show's stored cues went from `before` to `after` by applying the note.
pub spec fn is_applied(note: Note, show: Text, before: CueTable, after: CueTable) -> Bool {
  opaque
  any was: CueList {
    any now: CueList {
      any proposal: Proposal {
        was.is_stored_in(before, show)
          and now.is_stored_in(after, show)
          and now.tags == was.tags
          and was.is_proposed_by(note, proposal)
          and is_written(proposal, was.cues, now.cues)
          and has_proposed_levels(proposal, was.cues, now.cues)
          and (not note.is_confined or spares_other_scenes(proposal.at, was.cues, now.cues))
      }
    }
  }
}

spec fn has_proposed_levels(proposal: Proposal, was: [Cue], now: [Cue]) -> Bool {
  every at in 0..was.size {
    every light: Light {
      level_at(now, at, light) == proposal.level_at(was, at, light)
    }
  }
}

// The harm, said without the definition of a proposal's levels.
spec fn spares_other_scenes(noted_at: Int, was: [Cue], now: [Cue]) -> Bool {
  0 <= noted_at < was.size and every at in 0..was.size {
    if was[at].scene != was[noted_at].scene {
      every light: Light { level_at(now, at, light) == level_at(was, at, light) }
    }
  }
}

// What writing a proposal did. `cue` is an id, and `old_levels` is all that it set before. Only a
// move has an `old_number`.
pub data Written {
  cue: Text,
  number: CueNumber,
  old_number: CueNumber? = none,
  is_confined: Bool,
  old_levels: Levels,
  outcome: Outcome,
}

// Whether it has just what happened to the show's stored cues between `before` and `after`.
pub spec fn Written.is_true_of(
  self,
  kind: Kind,
  show: Text,
  before: CueTable,
  after: CueTable,
) -> Bool {
  opaque
  if kind == :move { return @is_true_of_move(show, before, after) }
  any was: CueList {
    any now: CueList {
      any edited: Size {
        was.is_stored_in(before, show)
          and now.is_stored_in(after, show)
          and @is_true_in(kind, was, now, edited)
      }
    }
  }
}

// Only its cue's number changed, and each cue's before is the look that the same cue had.
pub spec fn Written.is_true_of_move(self, show: Text, before: CueTable, after: CueTable) -> Bool {
  changes_only_number(before, after, (show, @cue), @number)
    and before.row((show, @cue)) is some(stored)
    and @old_number == contents(stored).number
    and @old_levels == contents(stored).cue.levels.value
    and not @is_confined
    and any was: CueList {
      any now: CueList {
        was.is_stored_in(before, show)
          and now.is_stored_in(after, show)
          and @compares_by_id(was, now)
      }
    }
}

pub spec fn Written.compares_by_id(self, was: CueList, now: CueList) -> Bool {
  every id: Text {
    if @outcome.cues.has(id) { now.has(id) }
  }
    and every at in 0..now.tags.size {
      every was_at in 0..was.tags.size {
        if was.tags[was_at].id == now.tags[at].id {
          @has_true_changes(now.tags[at], now.cues, at, was.cues, was_at)
        }
      }
    }
}

// Whether one cue now has this number, and all else about every cue is as it was.
pub spec fn changes_only_number(
  before: CueTable,
  after: CueTable,
  key: CueKey,
  number: CueNumber,
) -> Bool {
  after.differs_only_at(before, key)
    and before.row(key) is some(was)
    and after.row(key) is some(now)
    and contents(now) == NumberedCue { ..contents(was), number }
}

// `is_true_of` for two cue lists, and any kind but a move.
// `edited` is its cue's position, in `was` for a cut and else in `now`.
pub spec fn Written.is_true_in(self, kind: Kind, was: CueList, now: CueList, edited: Size) -> Bool {
  tag = (if kind == :cut { was.tags.get(edited) } else { now.tags.get(edited) }) else return false
  tag.id == @cue
    and tag.number == @number
    and @old_number is none
    and lines_up(kind, was, now, edited)
    and if kind == :insert {
      @old_levels.is_empty()
    } else {
      edited < was.cues.size and @old_levels == was.cues[edited].levels.value
    }
    and every id: Text {
      if @outcome.cues.has(id) { now.has(id) }
    }
    and every at in 0..now.tags.size {
      @has_true_changes(now.tags[at], now.cues, at, was.cues, old_position(kind, edited, at))
    }
    // The harm: what's confined never spoils another scene.
    and every at in 0..now.tags.size {
      if @is_confined and now.tags[at].scene != tag.scene {
        every light: Light {
          level_at(now.cues, at, light) == level_at(was.cues, old_position(kind, edited, at), light)
        }
      }
    }
}

// Where the cue that's now at `at` was before. For a new cue, that's the one that it inherits from.
// A move's claims go by ids, and don't use this.
pub spec fn old_position(kind: Kind, edited: Int, at: Int) -> Int {
  if at < edited { return at }
  match kind {
    :insert => at - 1
    :cut => at + 1
    :change | :note | :move => at
  }
}

// Whether no cue came, went or moved, apart from the one that was inserted or cut.
spec fn lines_up(kind: Kind, was: CueList, now: CueList, edited: Size) -> Bool {
  was.tags.size == old_position(kind, edited, now.tags.size) and every at in 0..now.tags.size {
    (kind == :insert and at == edited)
      or was.tags.get(old_position(kind, edited, at))?.id == now.tags[at].id
  }
}

// Whether the outcome has just the levels that differ in one cue, under that cue's scene.
spec fn Written.has_true_changes(
  self,
  tag: CueTag,
  now: [Cue],
  at: Int,
  was: [Cue],
  was_at: Int,
) -> Bool {
  (@outcome.cues.get(tag.id)?.scene else tag.scene) == tag.scene and every change: Change {
    @outcome.has(tag.id, change) == change.leads_to(level_at(now, at, change.light), was, was_at)
  }
}

// Whether the tables differ only in what this show's cues set.
pub spec fn has_same_tags(show: Text, before: CueTable, after: CueTable) -> Bool {
  every key: CueKey {
    match (before.row(key), after.row(key)) {
      (some(was), some(now)) => contents(was).number == contents(now).number
        and contents(was).label == contents(now).label
        and contents(was).cue.scene == contents(now).cue.scene
        and (key.0 == show or identical(was, now))
      (none, none) => true
      else => false
    }
  }
}

pub fn write_note(edit rows: CueTable, designer: Viewer, note: Note) -> Written {
  claim is_applied(note, designer.show(), old rows, rows)
  claim result.is_true_of(:note, designer.show(), old rows, rows)
  claim result.cue == note.cue and result.is_confined == note.is_confined
  claim has_same_tags(designer.show(), old rows, rows)

  var list = cue_list.load(rows, designer)
  spec was = list
  proposal = list.proposal(note)
  written = write(edit rows, designer, edit list, proposal)
  prove written.is_true_in(:note, was, list, proposal.at)
  written
}

// Replaces all that the cue with this id sets.
pub fn write_levels(
  edit rows: CueTable,
  designer: Viewer,
  id: Str,
  levels: Levels,
  is_confined: Bool,
) -> Written {
  claim result.is_true_of(:change, designer.show(), old rows, rows)
  claim result.cue == id and result.is_confined == is_confined
  claim has_same_tags(designer.show(), old rows, rows)
  claim rows.row((designer.show(), id)) is some(stored)
    and contents(stored).cue.levels.value == levels

  var list = cue_list.load(rows, designer)
  at = list.position(id) else panic("the caller has found the cue")
  write(edit rows, designer, edit list, Proposal { at, levels, is_confined, replaces: true })
}

// The restores are worked out here, so they fit the cue list that they're written into.
fn write(edit rows: CueTable, designer: Viewer, edit list: CueList, proposal: Proposal) -> Written {
  proved require list.is_stored_in(rows, designer.show())
  require proposal.at < list.tags.size
  claim list.is_stored_in(rows, designer.show()) and list.tags == (old list).tags
  claim has_same_tags(designer.show(), old rows, rows)
  claim is_written(proposal, (old list).cues, list.cues)
  claim has_proposed_levels(proposal, (old list).cues, list.cues)
  claim not proposal.is_confined or spares_other_scenes(proposal.at, (old list).cues, list.cues)
  claim result.is_true_in(:change, old list, list, proposal.at)
  claim result.is_confined == proposal.is_confined

  written = Written {
    cue: list.tags[proposal.at].id,
    number: list.tags[proposal.at].number,
    is_confined: proposal.is_confined,
    old_levels: list.cues[proposal.at].levels,
    outcome: Outcome.of(list.tags.map(tag => copy tag.id), list.cues, proposal),
  }

  list.cues = confinement.apply(proposal, replace(edit list.cues, []))
  until = if proposal.is_confined { list.tags.size } else { proposal.at + 1 }
  list.save(edit rows, designer, proposal.at, until)
  written
}
