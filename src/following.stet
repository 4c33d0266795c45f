// Which levels someone follows, and so whether a proposal concerns them.
import ./proposals { Change, Effect, Proposal, lists_each_light_once }
import ./tracking { Cue, Light, level_at }

pub data Follows { scenes: Set<Text> = Set(), lights: Set<Light> = Set() }

// To follow a scene is to follow every light in its cues. To follow a light is to follow it in
// every cue.
pub spec fn Follows.covers(self, cue: Cue, light: Light) -> Bool {
  @scenes.has(cue.scene) or @lights.has(light)
}

// Whether a level that they follow would differ.
pub spec fn Follows.is_affected_by(self, proposal: Proposal, cues: [Cue]) -> Bool {
  any at in 0..cues.size {
    any light: Light {
      @covers(cues[at], light) and level_at(cues, at, light) != proposal.level_at(cues, at, light)
    }
  }
}

pub fn Follows.within(self, other: Follows) -> Follows {
  Follows { scenes: @scenes.intersection(other.scenes), lights: @lights.intersection(other.lights) }
}

pub fn Follows.is_empty(self) -> Bool { @scenes.is_empty() and @lights.is_empty() }

// The part of an effect that this follower is shown.
pub fn Follows.share(self, cues: [Cue], effect: Effect) -> Effect {
  require effect.size == cues.size
  claim result.size == cues.size
  claim every at in 0..cues.size {
    if lists_each_light_once(effect[at]) { lists_each_light_once(result[at]) }
  }

  claim every at in 0..cues.size {
    every change: Change {
      result[at].has(change) == (effect[at].has(change) and @covers(cues[at], change.light))
    }
  }

  List.filled_by(cues.size, at => {
    follows_scene = @scenes.has(cues[at].scene)
    effect[at].filter(change => follows_scene or @lights.has(change.light))
  })
}

pub spec fn Follows.is_touched_by(self, cues: [Cue], effect: Effect) -> Bool {
  effect.size == cues.size and any at in 0..cues.size {
    any change in effect[at] { @covers(cues[at], change.light) }
  }
}

pub fn Follows.is_notified(self, cues: [Cue], effect: Effect) -> Bool {
  require effect.size == cues.size
  claim result == @is_touched_by(cues, effect)

  for at, changes in effect {
    if changes.is_empty() { continue }
    if @scenes.has(cues[at].scene) or changes.any(change => @lights.has(change.light)) {
      return true
    }
  }

  false
}

// This is for proofs that already have the effect.
pub proof fn is_notified_if_affected(
  follows: Follows,
  cues: [Cue],
  proposal: Proposal,
  effect: Effect,
) {
  require proposal.has_effect(cues, effect)
  claim follows.is_touched_by(cues, effect) == follows.is_affected_by(proposal, cues)

  prove every at in 0..cues.size {
    every light: Light {
      if level_at(cues, at, light) != proposal.level_at(cues, at, light) {
        effect[at].has(Change {
          light,
          before: level_at(cues, at, light),
          after: proposal.level_at(cues, at, light),
        })
      }
    }
  }
}

// Nobody is surprised: if a level that they follow would differ, they're told, and shown it.
pub proof fn no_change_is_missed(
  follows: Follows,
  cues: [Cue],
  proposal: Proposal,
  at: Size,
  light: Light,
) {
  require proposal.at < cues.size, at < cues.size, follows.covers(cues[at], light)
  require level_at(cues, at, light) != proposal.level_at(cues, at, light)

  spec change = Change {
    light,
    before: level_at(cues, at, light),
    after: proposal.level_at(cues, at, light),
  }

  claim follows.is_notified(cues, proposal.effect(cues))
  claim follows.share(cues, proposal.effect(cues))[at].has(change)
}

// Nobody is bothered for nothing: if every level that they follow stays the same, they aren't told.
pub proof fn no_false_alarm(follows: Follows, cues: [Cue], proposal: Proposal) {
  require proposal.at < cues.size
  require every at in 0..cues.size {
    every light: Light {
      if follows.covers(cues[at], light) {
        level_at(cues, at, light) == proposal.level_at(cues, at, light)
      }
    }
  }

  claim not follows.is_notified(cues, proposal.effect(cues))
}
