// Writing a note, or an edit's levels, into a show's stored cues. `State.rules` has every route
// prove `is_applied` of any note that it marks as applied.
import ./access { Viewer }
import ./confinement { is_written }
import ./cue_list { CueList }
import ./outcomes { Outcome }
import ./proposals { Change, Proposal }
import ./state { CueNumber, CueTable, Note }
import ./tracking { Cue, Levels, Light, level_at }

// Whether the show's stored cues went from `before` to `after` by applying the note.
pub spec fn is_applied(note: Note, show: Text, before: CueTable, after: CueTable) -> Bool {
  opaque
  any was: CueList {
    any now: CueList {
      any proposal: Proposal {
        was.is_stored_in(before, show)
          and now.is_stored_in(after, show)
          and now.tags == was.tags
          and was.is_proposed_by(note, proposal)
          and is_written(proposal, was.cues, now.cues)
          and has_proposed_levels(proposal, was.cues, now.cues)
          and (not note.is_confined or spares_other_scenes(proposal.at, was.cues, now.cues))
      }
    }
  }
}

spec fn has_proposed_levels(proposal: Proposal, was: [Cue], now: [Cue]) -> Bool {
  every at in 0..was.size {
    every light: Light {
      level_at(now, at, light) == proposal.level_at(was, at, light)
    }
  }
}

// The harm, said without the definition of a proposal's levels.
spec fn spares_other_scenes(noted_at: Int, was: [Cue], now: [Cue]) -> Bool {
  0 <= noted_at < was.size and every at in 0..was.size {
    if was[at].scene != was[noted_at].scene {
      every light: Light { level_at(now, at, light) == level_at(was, at, light) }
    }
  }
}

// What writing a proposal did. `cue` is an id, and `old_levels` is all that it set before.
pub data Written {
  cue: Text,
  number: CueNumber,
  is_confined: Bool,
  old_levels: Levels,
  outcome: Outcome,
}

// Whether it has just what happened to the show's stored cues between `before` and `after`.
pub spec fn Written.is_true_of(self, show: Text, before: CueTable, after: CueTable) -> Bool {
  opaque
  any was: CueList {
    any now: CueList {
      was.is_stored_in(before, show)
        and now.is_stored_in(after, show)
        and now.tags == was.tags
        and every id: Text {
          if @outcome.cues.has(id) { now.has(id) }
        }
        and every at, tag in now.tags {
          (@outcome.cues.get(tag.id)?.scene else tag.scene) == tag.scene and every change: Change {
            @outcome.has(tag.id, change)
              == change.leads_to(level_at(now.cues, at, change.light), was.cues, at)
          }
        }
    }
  }
}

pub fn write_note(edit rows: CueTable, designer: Viewer, note: Note) -> Written {
  claim is_applied(note, designer.show(), old rows, rows)
  claim result.is_true_of(designer.show(), old rows, rows)
  claim every key: (Text, Text) {
    key.0 == designer.show() or identical(rows.row(key), (old rows).row(key))
  }

  list = cue_list.load(rows, designer)
  proposal = list.proposal(note)
  write(edit rows, designer, list, proposal)
}

// Replaces all that the cue with this id sets.
pub fn write_levels(
  edit rows: CueTable,
  designer: Viewer,
  id: Str,
  levels: Levels,
  is_confined: Bool,
) -> Written {
  list = cue_list.load(rows, designer)
  at = list.position(id) else panic("the caller has found the cue")
  write(edit rows, designer, list, Proposal { at, levels, is_confined, replaces: true })
}

// The restores are worked out here, so they fit the cue list that they're written into.
fn write(edit rows: CueTable, designer: Viewer, take list: CueList, proposal: Proposal) -> Written {
  proved require list.is_stored_in(rows, designer.show())
  require proposal.at < list.tags.size

  written = Written {
    cue: list.tags[proposal.at].id,
    number: list.tags[proposal.at].number,
    is_confined: proposal.is_confined,
    old_levels: list.cues[proposal.at].levels,
    outcome: Outcome.of(list.tags.map(tag => copy tag.id), list.cues, proposal),
  }

  CueList { tags, cues } = take list
  until = if proposal.is_confined { tags.size } else { proposal.at + 1 }
  now = CueList { tags, cues: confinement.apply(proposal, cues) }
  now.save(edit rows, designer, proposal.at, until)
  written
}
