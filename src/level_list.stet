// Levels as clients send and receive them, as in [{"light":12,"level":50}].
import json { Json }
import ./tracking { Level, Levels, Light }

pub data LightLevel is Json { light: Light, level: Level }

pub type LevelList = List<LightLevel>
  where Set.of(it.map(entry => entry.light)).size == it.size, "can't name a light twice"

pub fn to_levels(list: LevelList) -> Levels {
  claim every entry in list { result.has(entry.light) }
  claim every light, level in result { list.has(LightLevel { light, level }) }

  Map.of(list, entry => (entry.light, entry.level))
}

// Whether `list` has just these levels, each once, going up by light.
pub spec fn lists(list: [LightLevel], levels: Levels) -> Bool {
  every entry: LightLevel { list.has(entry) == (levels.get(entry.light) == entry.level) }
    and every later in 0..list.size {
      every earlier in 0..later { list[earlier].light < list[later].light }
    }
}

pub fn from_levels(levels: Levels) -> List<LightLevel> {
  claim lists(result, levels)

  levels.map((light, level) => LightLevel { light, level }).sorted_by(entry => entry.light)
}
