// Writing a note into a show's stored cues. `State.rules` has every route prove `is_applied` of any
// note that it marks as applied.
import ./access { Viewer }
import ./confinement { is_written }
import ./cue_list { CueList }
import ./proposals { Proposal }
import ./state { CueTable, Note }
import ./tracking { Cue, Light, level_at }

// Whether the show's stored cues went from `before` to `after` by applying the note.
pub spec fn is_applied(note: Note, show: Text, before: CueTable, after: CueTable) -> Bool {
  opaque
  any was: CueList {
    any now: CueList {
      any proposal: Proposal {
        was.is_stored_in(before, show)
          and now.is_stored_in(after, show)
          and now.tags == was.tags
          and was.is_proposed_by(note, proposal)
          and is_written(proposal, was.cues, now.cues)
          and has_proposed_levels(proposal, was.cues, now.cues)
          and (not note.is_confined or spares_other_scenes(proposal.at, was.cues, now.cues))
      }
    }
  }
}

spec fn has_proposed_levels(proposal: Proposal, was: [Cue], now: [Cue]) -> Bool {
  every at in 0..was.size {
    every light: Light {
      level_at(now, at, light) == proposal.level_at(was, at, light)
    }
  }
}

// The harm, said without the definition of a proposal's levels.
spec fn spares_other_scenes(noted_at: Int, was: [Cue], now: [Cue]) -> Bool {
  0 <= noted_at < was.size and every at in 0..was.size {
    if was[at].scene != was[noted_at].scene {
      every light: Light { level_at(now, at, light) == level_at(was, at, light) }
    }
  }
}

// The restores are worked out here, so they fit the cue list that they're written into.
pub fn write_note(edit rows: CueTable, designer: Viewer, note: Note) {
  claim is_applied(note, designer.show(), old rows, rows)
  claim every key: (Text, Text) {
    key.0 == designer.show() or identical(rows.row(key), (old rows).row(key))
  }

  list = cue_list.load(rows, designer)
  proposal = list.proposal(note)
  applied = confinement.apply(proposal, list.cues)
  now = CueList { tags: list.tags, cues: applied }
  now.save(edit rows, designer)
}
