// What a proposal of new levels in one cue would do to the whole cue list.
import ./tracking { Cue, Level, Levels, Light, level_at, level_in }

// New levels for the cue at position `at`.
pub data Proposal { at: Size, levels: Levels }

pub data Change { light: Light, before: Level, after: Level }

// For each cue of the list, in order, the levels that would differ there.
pub type Effect = List<List<Change>>

// The level that a light would have, if the proposal's levels were written into its cue.
pub spec fn Proposal.level_at(self, cues: [Cue], at: Int, light: Light) -> Level {
  if not 0 <= at < cues.size { return 0 }
  if at == @at and @levels.get(light) is some(level) { return level }
  cues[at].levels.get(light) else @level_at(cues, at - 1, light)
}

// Whether the proposal would really make this change in the cue at `at`.
pub spec fn Proposal.makes(self, cues: [Cue], at: Int, change: Change) -> Bool {
  change.before == level_at(cues, at, change.light)
    and change.after == @level_at(cues, at, change.light)
    and change.before != change.after
}

pub fn Proposal.effect(self, cues: [Cue]) -> Effect {
  require @at < cues.size
  claim result.size == cues.size
  claim every at in 0..cues.size {
    every change: Change { result[at].has(change) == @makes(cues, at, change) }
  }

  var effect = Effect(), inherited = List<Change>()
  for at, cue in cues {
    invariant effect.size == at
    invariant every change: Change { inherited.has(change) == @makes(cues, at - 1, change) }
    invariant if at <= @at {
      every light: Light {
        @level_at(cues, at - 1, light) == level_at(cues, at - 1, light)
      }
    }

    invariant every done in 0..at {
      every change: Change { effect[done].has(change) == @makes(cues, done, change) }
    }

    if at == @at {
      inherited = @own_changes(cues)
    } else {
      inherited.retain(change => not cue.levels.has(change.light))
    }

    effect.push(inherited)
  }

  effect
}

// The changes in the proposal's own cue.
fn Proposal.own_changes(self, cues: [Cue]) -> List<Change> {
  require @at < cues.size
  claim every change: Change {
    result.has(change)
      == (@levels.get(change.light) == change.after
        and change.before == level_at(cues, @at, change.light)
        and change.before != change.after)
  }

  wanted =
    @levels.map((light, after) => Change { light, before: level_in(cues, @at, light), after })
  wanted.filter(change => change.before != change.after).sorted_by(change => change.light)
}
