// What a proposal of new levels in one cue would do to the whole cue list.
import json
import ./tracking { Cue, Level, Levels, Light, inherited_level, level_at, level_in }

// New levels for the cue at position `at`, whose scene is the one that they're intended for. A
// note adds its levels to those that the cue sets, and an edit replaces them.
pub data Proposal { at: Size, levels: Levels, is_confined: Bool = false, replaces: Bool = false }

pub data Change is json.Json { light: Light, before: Level, after: Level }

// For each cue of the list, in order, the levels that would differ there.
pub type Effect = List<List<Change>>

// A change that tracks up to the cue at `until`, which doesn't have it, and isn't in any before
// `from`. A proposal's spans all start at its own cue, so they needn't give that.
pub data Span { change: Change, from: Size = 0, until: Size }

pub fn Span.reaches(self, at: Int) -> Bool { @from <= at < @until }
pub fn Span.is_within(self, other: Span) -> Bool { other.from <= @from and @until <= other.until }

// The level that a light would have, if the new levels were written into their cue and left to
// track.
pub spec fn Proposal.tracked_level(self, cues: [Cue], at: Int, light: Light) -> Level {
  if not 0 <= at < cues.size { return 0 }
  if at == @at and @levels.get(light) is some(level) { return level }
  if at == @at and @replaces { return @tracked_level(cues, at - 1, light) }
  cues[at].levels.get(light) else @tracked_level(cues, at - 1, light)
}

pub spec fn Proposal.is_in_scene(self, cues: [Cue], at: Int) -> Bool {
  0 <= at < cues.size and @at < cues.size and cues[at].scene == cues[@at].scene
}

// The level that the proposal asks for. `confinement.apply` is proved to bring it about.
pub spec fn Proposal.level_at(self, cues: [Cue], at: Int, light: Light) -> Level {
  if @is_confined and not @is_in_scene(cues, at) {
    level_at(cues, at, light)
  } else {
    @tracked_level(cues, at, light)
  }
}

// Whether a light would really go from `change.before` to `level` in the cue at `at`.
pub spec fn Change.leads_to(self, level: Level, cues: [Cue], at: Int) -> Bool {
  @before == level_at(cues, at, @light) and @after == level and @before != @after
}

// Whether a cue's changes go up by light, so that none is listed twice.
pub spec fn lists_each_light_once(changes: [Change]) -> Bool {
  every later in 0..changes.size {
    every earlier in 0..later { changes[earlier].light < changes[later].light }
  }
}

// Whether `effect` has each level that would differ, once, and nothing else.
pub spec fn Proposal.has_effect(self, cues: [Cue], effect: Effect) -> Bool {
  effect.size == cues.size and every at in 0..cues.size {
    lists_each_light_once(effect[at]) and every change: Change {
      effect[at].has(change) == change.leads_to(@level_at(cues, at, change.light), cues, at)
    }
  }
}

pub fn Proposal.effect(self, cues: [Cue]) -> Effect {
  require @at < cues.size
  claim result.size == cues.size
  claim @has_effect(cues, result)

  var effect = @tracked_effect(cues)
  if @is_confined {
    for at, cue in cues {
      if cue.scene != cues[@at].scene { effect[at].clear() }
    }
  }

  effect
}

// The effect that the proposal has unless it's confined.
pub fn Proposal.tracked_effect(self, cues: [Cue]) -> Effect {
  require @at < cues.size
  claim result.size == cues.size
  claim every changes in result { lists_each_light_once(changes) }
  claim every at in 0..cues.size {
    every change: Change {
      result[at].has(change) == change.leads_to(@tracked_level(cues, at, change.light), cues, at)
    }
  }

  var effect = Effect(), inherited = List<Change>()
  for at, cue in cues {
    invariant effect.size == at
    invariant lists_each_light_once(inherited)
    invariant every change: Change {
      inherited.has(change)
        == change.leads_to(@tracked_level(cues, at - 1, change.light), cues, at - 1)
    }

    invariant every done in 0..at {
      every change: Change {
        effect[done].has(change)
          == change.leads_to(@tracked_level(cues, done, change.light), cues, done)
      }
    }

    if at == @at {
      inherited = @own_changes(cues)
    } else {
      inherited.retain(change => not cue.levels.has(change.light))
    }

    effect.push(inherited)
  }

  effect
}

// The same as `tracked_effect`, with each change given once however many cues inherit it.
pub fn Proposal.spans(self, cues: [Cue]) -> List<Span> {
  require @at < cues.size
  claim every at in @at..cues.size {
    every change: Change {
      (any span in result { span.change == change and span.reaches(at) })
        == change.leads_to(@tracked_level(cues, at, change.light), cues, at)
    }
  }

  @own_changes(cues).map(change => Span { change, until: next_setting(cues, @at, change.light) })
}

// The position of the first cue after `at` that sets the light, or else the end of the list.
pub fn next_setting(cues: [Cue], at: Size, light: Light) -> Size {
  require at < cues.size
  claim at < result <= cues.size
  claim every between in at + 1..result { not cues[between].levels.has(light) }
  claim result == cues.size or cues[result].levels.has(light)

  for later in at + 1..cues.size {
    if cues[later].levels.has(light) { return later }
  }

  cues.size
}

// The changes in the proposal's own cue.
fn Proposal.own_changes(self, cues: [Cue]) -> List<Change> {
  require @at < cues.size
  claim lists_each_light_once(result)
  claim every change: Change {
    result.has(change) == change.leads_to(@tracked_level(cues, @at, change.light), cues, @at)
  }

  wanted = @own_levels(cues)
    .map((light, after) => { Change { light, before: level_in(cues, @at, light), after } })

  wanted.filter(change => change.before != change.after).sorted_by(change => change.light)
}

// The level in its own cue of each light that the proposal sets, or stops that cue from setting.
fn Proposal.own_levels(self, cues: [Cue]) -> Levels {
  require @at < cues.size
  claim every light: Light {
    (result.get(light) else level_at(cues, @at, light)) == @tracked_level(cues, @at, light)
  }

  var levels = copy @levels
  if @replaces {
    for light, _ in cues[@at].levels {
      if not @levels.has(light) { levels[light] = inherited_level(cues, @at, light) }
    }
  }

  prove every light: Light {
    @tracked_level(cues, @at - 1, light) == level_at(cues, @at - 1, light)
  } by {
    leaves_earlier_cues(self, cues, @at - 1, light)
  }

  levels
}

proof fn leaves_earlier_cues(proposal: Proposal, cues: [Cue], at: Int, light: Light) {
  require at < proposal.at
  claim proposal.tracked_level(cues, at, light) == level_at(cues, at, light)

  if at >= 0 { leaves_earlier_cues(proposal, cues, at - 1, light) }
}
