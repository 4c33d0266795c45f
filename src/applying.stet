// Writing a note, or an edit's levels, into a show's stored cues. `State.rules` has every route
// prove `is_applied` of any note that it marks as applied.
import ./access { Viewer }
import ./confinement { is_written }
import ./cue_list { CueList }
import ./outcomes { Outcome }
import ./proposals { Proposal }
import ./revisions { Revision }
import ./row_keys { CueKey, NoteId }
import ./state { contents, CueTable, Kind, Note }
import ./tracking { Cue, Levels, Light, level_at }

// Whether the show's stored cues went from `before` to `after` by applying the note.
pub spec fn is_applied(note: Note, show: Text, before: CueTable, after: CueTable) -> Bool {
  opaque
  any was: CueList {
    any now: CueList {
      any proposal: Proposal {
        was.is_stored_in(before, show)
          and now.is_stored_in(after, show)
          and now.tags == was.tags
          and was.is_proposed_by(note, proposal)
          and is_written(proposal, was.cues, now.cues)
          and has_proposed_levels(proposal, was.cues, now.cues)
          and (not note.is_confined or spares_other_scenes(proposal.at, was.cues, now.cues))
      }
    }
  }
}

spec fn has_proposed_levels(proposal: Proposal, was: [Cue], now: [Cue]) -> Bool {
  every at in 0..was.size {
    every light: Light {
      level_at(now, at, light) == proposal.level_at(was, at, light)
    }
  }
}

// The harm, said without the definition of a proposal's levels.
spec fn spares_other_scenes(noted_at: Int, was: [Cue], now: [Cue]) -> Bool {
  0 <= noted_at < was.size and every at in 0..was.size {
    if was[at].scene != was[noted_at].scene {
      every light: Light { level_at(now, at, light) == level_at(was, at, light) }
    }
  }
}

// Whether the tables differ only in what this show's cues set.
pub spec fn has_same_tags(show: Text, before: CueTable, after: CueTable) -> Bool {
  every key: CueKey {
    match (before.row(key), after.row(key)) {
      (some(was), some(now)) => contents(was).number == contents(now).number
        and contents(was).label == contents(now).label
        and contents(was).cue.scene == contents(now).cue.scene
        and (key.0 == show or identical(was, now))
      (none, none) => true
      else => false
    }
  }
}

pub fn write_note(edit rows: CueTable, designer: Viewer, id: Str, note: Note) -> Revision {
  claim is_applied(note, designer.show(), old rows, rows)
  claim result.kind == :note and result.note == id
  claim result.is_true_of(designer.show(), old rows, rows)
  claim result.cue == note.cue and result.is_confined == note.is_confined
  claim has_same_tags(designer.show(), old rows, rows)

  var list = cue_list.load(rows, designer)
  proposal = list.proposal(note)
  write(edit rows, designer, edit list, proposal, :note, id)
}

// Replaces all that the cue with this id sets, for an edit of this kind.
pub fn write_levels(
  edit rows: CueTable,
  designer: Viewer,
  kind: Kind,
  id: Str,
  levels: Levels,
  is_confined: Bool,
) -> Revision {
  claim result.is_true_of_splice(:rewrite, designer.show(), old rows, rows)
  claim result.kind == kind and result.cue == id and result.is_confined == is_confined
  claim has_same_tags(designer.show(), old rows, rows)
  claim rows.row((designer.show(), id)) is some(stored)
    and contents(stored).cue.levels.value == levels

  var list = cue_list.load(rows, designer)
  at = list.position(id) else panic("the caller has found the cue")
  write(edit rows, designer, edit list, Proposal { at, levels, is_confined, replaces: true }, kind)
}

// The restores are worked out here, so they fit the cue list that they're written into.
fn write(
  edit rows: CueTable,
  designer: Viewer,
  edit list: CueList,
  proposal: Proposal,
  kind: Kind,
  note: NoteId? = none,
) -> Revision {
  proved require list.is_stored_in(rows, designer.show())
  require proposal.at < list.tags.size
  claim list.is_stored_in(rows, designer.show()) and list.tags == (old list).tags
  claim has_same_tags(designer.show(), old rows, rows)
  claim is_written(proposal, (old list).cues, list.cues)
  claim has_proposed_levels(proposal, (old list).cues, list.cues)
  claim not proposal.is_confined or spares_other_scenes(proposal.at, (old list).cues, list.cues)
  claim result.is_true_in(:rewrite, old list, list, proposal.at)
  claim result.kind == kind and result.note == note and result.is_confined == proposal.is_confined

  revision = Revision {
    kind,
    note,
    cue: list.tags[proposal.at].id,
    number: list.tags[proposal.at].number,
    is_confined: proposal.is_confined,
    old_levels: list.cues[proposal.at].levels,
    outcome: Outcome.of(list.tags.map(tag => copy tag.id), list.cues, proposal),
  }

  list.cues = confinement.apply(proposal, replace(edit list.cues, []))
  until = if proposal.is_confined { list.tags.size } else { proposal.at + 1 }
  list.save(edit rows, designer, proposal.at, until)
  revision
}
