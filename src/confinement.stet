// The restoring changes that keep a proposal inside its scene, and applying a proposal.
import ./proposals { Change, Proposal }
import ./tracking { Cue, Level, Levels, Light, level_at }

// A light needs restoring wherever its changed level would cross the edge of the scene. On the way
// out it gets its old level back. If the scene resumes later, it gets the new one again.
pub spec fn restoring_level(proposal: Proposal, cues: [Cue], at: Int, light: Light) -> Level? {
  (before, after) = (level_at(cues, at, light), proposal.tracked_level(cues, at, light))
  is_inside = proposal.is_in_scene(cues, at)
  if at <= proposal.at or before == after or is_inside == proposal.is_in_scene(cues, at - 1) {
    return none
  }

  if is_inside { after } else { before }
}

// For each cue of the list, the levels to write into it so as to confine the proposal.
pub fn restores(proposal: Proposal, cues: [Cue]) -> List<Levels> {
  require proposal.at < cues.size
  claim result.size == cues.size
  claim every at in 0..cues.size {
    every light: Light {
      result[at].get(light) == restoring_level(proposal, cues, at, light)
    }
  }

  scene = cues[proposal.at].scene
  tracked = proposal.tracked_effect(cues)
  var restores = List<Levels>()
  for at, cue in cues {
    invariant restores.size == at

    is_inside = cue.scene == scene
    is_at_edge = at > proposal.at and is_inside != (cues[at - 1].scene == scene)
    levels = if is_at_edge {
      Map.of(
        tracked[at],
        change => (change.light, if is_inside { change.after } else { change.before }),
      )
    } else {
      Levels()
    }

    prove every light: Light {
      levels.get(light) == restoring_level(proposal, cues, at, light)
    } by {
      spec change = Change {
        light,
        before: level_at(cues, at, light),
        after: proposal.tracked_level(cues, at, light),
      }

      prove tracked[at].has(change) == (change.before != change.after)
    }

    restores.push(levels)
  }

  restores
}

// Returns the cue list with the proposal written into it, and its restores too if it's confined.
pub fn apply(proposal: Proposal, take cues: List<Cue>) -> List<Cue> {
  require proposal.at < cues.size
  claim result.size == cues.size
  claim every at in 0..cues.size { result[at].scene == cues[at].scene }

  // The stage gets just the levels that followers were shown.
  claim every at in 0..cues.size {
    every light: Light {
      level_at(result, at, light) == proposal.level_at(cues, at, light)
    }
  }

  // The harm: a confined proposal never spoils another scene.
  claim every at in 0..cues.size {
    if proposal.is_confined and cues[at].scene != cues[proposal.at].scene {
      every light: Light { level_at(result, at, light) == level_at(cues, at, light) }
    }
  }

  // What's written is the new levels and the restores that the thread showed, and nothing else.
  claim is_written(proposal, cues, result)

  // The harm: a later note has to track as far as it would have. So another cue keeps all that it
  // sets, and only comes to set a light if inheriting it would give the wrong level.
  claim every at in 0..cues.size {
    every light: Light {
      if at != proposal.at and result[at].levels.get(light) != cues[at].levels.get(light) {
        proposal.is_confined
          and not cues[at].levels.has(light)
          and level_at(result, at - 1, light) != level_at(result, at, light)
      }
    }
  }

  var edits = if proposal.is_confined {
    restores(proposal, cues)
  } else {
    List.filled(cues.size, Levels())
  }

  edits[proposal.at] = proposal.levels
  spec was = cues
  var applied = take cues
  if proposal.replaces { applied[proposal.at].levels = Frozen.of(Levels()) }
  spec emptied = applied
  for at, levels in edits {
    invariant every done in 0..at {
      applied[done].scene == was[done].scene and every light: Light {
        applied[done].levels.get(light)
          == (edits[done].get(light) else emptied[done].levels.get(light))
      }
    }

    if not levels.is_empty() { applied[at] = applied[at].with_levels(levels) }
  }

  prove every at in 0..was.size {
    every light: Light {
      level_at(applied, at, light) == proposal.level_at(was, at, light)
    }
  } by {
    tracks_as_proposed(proposal, was, applied, at, light)
  }

  applied
}

// Whether `applied` sets what the proposal and its restores do, and otherwise what `cues` does.
pub spec fn is_written(proposal: Proposal, cues: [Cue], applied: [Cue]) -> Bool {
  proposal.at < cues.size and applied.size == cues.size and every at in 0..cues.size {
    every light: Light {
      kept = if at == proposal.at and proposal.replaces { none } else { cues[at].levels.get(light) }
      applied[at].levels.get(light) == (written_level(proposal, cues, at, light) else kept)
    }
  }
}

spec fn written_level(proposal: Proposal, cues: [Cue], at: Int, light: Light) -> Level? {
  if at == proposal.at { return proposal.levels.get(light) }
  if proposal.is_confined { restoring_level(proposal, cues, at, light) } else { none }
}

proof fn tracks_as_proposed(
  proposal: Proposal,
  cues: [Cue],
  applied: [Cue],
  at: Int,
  light: Light,
) {
  require is_written(proposal, cues, applied), at < cues.size
  claim level_at(applied, at, light) == proposal.level_at(cues, at, light)
  claim if at < proposal.at {
    proposal.tracked_level(cues, at, light) == level_at(cues, at, light)
  }

  if at >= 0 { tracks_as_proposed(proposal, cues, applied, at - 1, light) }
}
