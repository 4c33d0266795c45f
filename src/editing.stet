// Inserting, changing and cutting a stored cue. A cue that sets nothing changes no level, so each
// of these comes down to replacing what one cue sets.
import ./access { Viewer }
import ./applying { Written }
import ./state { CueTable, NumberedCue }
import ./tracking { Cue, Levels }

pub fn insert(
  edit rows: CueTable,
  designer: Viewer,
  id: Str,
  numbered: NumberedCue,
  is_confined: Bool,
) -> Written {
  rows.insert(designer.key(id), designer.seal(with_levels(numbered, Levels())))
  applying.write_levels(edit rows, designer, id, numbered.cue.levels, is_confined)
}

// Returns none if the cue sets what it did before, since that's no edit.
pub fn change(
  edit rows: CueTable,
  designer: Viewer,
  id: Str,
  numbered: NumberedCue,
  is_confined: Bool,
) -> Written? {
  stored = rows.get(designer.key(id)) else panic("the caller has found the cue")
  old_levels = designer.pick(stored, it => copy it.cue.levels)
  rows.put(designer.key(id), designer.seal(with_levels(numbered, old_levels)))
  if numbered.cue.levels == old_levels { return none }
  applying.write_levels(edit rows, designer, id, numbered.cue.levels, is_confined)
}

pub fn cut(edit rows: CueTable, designer: Viewer, id: Str, is_confined: Bool) -> Written {
  var written = applying.write_levels(edit rows, designer, id, Levels(), is_confined)
  rows.remove(designer.key(id))

  // Nobody is told of the levels in the cut cue itself.
  _ = written.outcome.cues.swap_remove(id)
  written
}

fn with_levels(numbered: NumberedCue, levels: Levels) -> NumberedCue {
  NumberedCue { ..numbered, cue: Cue { scene: numbered.cue.scene, levels: Frozen.of(levels) } }
}
