// How levels track through a cue list: a light keeps its level until a later cue changes it.
//
// A cue list is a slice of cues in running order, and `at` is a position in one.

pub type Light = Int where 1 <= it <= 99_999  // a channel number
pub type Level = Int where 0 <= it <= 100     // percent

pub type Levels = Map<Light, Level>

// `levels` has only the lights that this cue sets. The others are inherited. Every edit loads the
// whole cue list, so they're shared with the stored row and not copied.
pub data Cue { scene: Text, levels: Frozen<Levels> }

pub fn Cue.with_levels(self, levels: Levels) -> Cue {
  claim result.scene == @scene
  claim every light: Light {
    result.levels.get(light) == (levels.get(light) else @levels.get(light))
  }

  var merged = copy @levels.value
  for light, level in levels { merged[light] = level }
  Cue { scene: @scene, levels: Frozen.of(merged) }
}

// What "the level of a light in a cue" means in every claim. A show starts in the dark.
pub spec fn level_at(cues: [Cue], at: Int, light: Light) -> Level {
  if not 0 <= at < cues.size { return 0 }
  cues[at].levels.get(light) else level_at(cues, at - 1, light)
}

pub fn level_in(cues: [Cue], at: Size, light: Light) -> Level {
  require at < cues.size
  claim result == level_at(cues, at, light)

  for earlier in reverse 0..at + 1 {
    if cues[earlier].levels.get(light) is some(level) { return level }
  }

  0
}

// The level that a light has in a cue that doesn't set it.
pub fn inherited_level(cues: [Cue], at: Size, light: Light) -> Level {
  require at < cues.size
  claim result == level_at(cues, at - 1, light)

  if at == 0 { 0 } else { level_in(cues, at - 1, light) }
}

// What's on stage in a cue: the level of each light that it or an earlier cue has set.
pub fn look(cues: [Cue], at: Size) -> Levels {
  require at < cues.size
  claim every light: Light { (result.get(light) else 0) == level_at(cues, at, light) }

  var levels = Levels()
  for next in 0..at + 1 {
    for light, level in cues[next].levels { levels[light] = level }
  }

  levels
}
