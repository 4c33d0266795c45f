// Levels as clients send and receive them, as in [{"light":12,"level":50}].
import json { Json }
import ./tracking { Level, Levels, Light }

pub data LightLevel is Json { light: Light, level: Level }

pub type LevelList = List<LightLevel>
  where Set.of(it.map(entry => entry.light)).size == it.size, "can't name a light twice"

pub fn to_levels(list: LevelList) -> Levels { Map.of(list, entry => (entry.light, entry.level)) }

pub fn from_levels(levels: Levels) -> List<LightLevel> {
  levels.map((light, level) => LightLevel { light, level }).sorted_by(entry => entry.light)
}
