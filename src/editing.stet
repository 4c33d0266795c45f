// Inserting, changing and cutting a stored cue. A cue that sets nothing changes no level, so each
// of these comes down to replacing what one cue sets.
part proofs/editing

import ./access { Viewer }
import ./applying
import ./renumbering { keeps_order }
import ./revisions { Revision }
import ./row_keys { CueKey }
import ./state { contents, CueTable, NumberedCue }
import ./tracking { Cue, Levels }

pub spec fn leaves_other_shows(show: Text, before: CueTable, after: CueTable) -> Bool {
  every key: CueKey { key.0 == show or identical(after.row(key), before.row(key)) }
}

pub fn insert(
  edit rows: CueTable,
  designer: Viewer,
  id: Str,
  numbered: NumberedCue,
  is_confined: Bool,
) -> Revision {
  claim result.kind == :insert and result.is_true_of(designer.show(), old rows, rows)
  claim result.cue == id and result.is_confined == is_confined
  claim keeps_order(old rows, rows) and leaves_other_shows(designer.show(), old rows, rows)

  rows.insert(designer.key(id), designer.seal(with_levels(numbered, Levels())))
  spec staged = rows
  revision =
    applying.write_levels(edit rows, designer, :insert, id, numbered.cue.levels, is_confined)
  proof insertion_is_true(revision, designer.show(), old rows, staged, rows)
  revision
}

// Returns none if the cue sets what it did before, since that's no edit.
pub fn change(
  edit rows: CueTable,
  designer: Viewer,
  id: Str,
  numbered: NumberedCue,
  is_confined: Bool,
) -> Revision? {
  claim if succeeds and result is some(revision) {
    revision.kind == :change
      and revision.is_true_of(designer.show(), old rows, rows)
      and revision.cue == id
      and revision.is_confined == is_confined
  }

  claim if succeeds {
    (old rows).row((designer.show(), id)) is some(was)
      and (result is none) == (contents(was).cue.levels == numbered.cue.levels)
  }

  claim if succeeds and result is none {
    rows.differs_only_at(old rows, (designer.show(), id))
      and rows.row((designer.show(), id)) is some(now)
      and contents(now) == numbered
  }

  claim if fails { identical(rows, old rows) }
  claim keeps_order(old rows, rows) and leaves_other_shows(designer.show(), old rows, rows)

  was = designer.open(rows.get(designer.key(id)) else panic("the caller has found the cue"))

  // The store sees to this, but a proof starts from any rows at all.
  if rows.count_by(it => it.number, (designer.show(), was.number.units)) > 1 {
    panic("no two cues share a number")
  }

  prove every other: Text {
    if rows.row((designer.show(), other)) is some(stored) and other != id {
      contents(stored).number != was.number
    }
  }

  renumbering.check_stays_in_place(rows, designer, was.number, numbered.number)
  rows.put(designer.key(id), designer.seal(with_levels(numbered, was.cue.levels)))
  spec staged = rows
  proof renumbering.staying_in_place_keeps_order(
    old rows,
    staged,
    (designer.show(), id),
    was.number,
    numbered.number,
  )

  if numbered.cue.levels == was.cue.levels { return none }
  revision =
    applying.write_levels(edit rows, designer, :change, id, numbered.cue.levels, is_confined)
  proof change_is_true(revision, designer.show(), old rows, staged, rows)
  revision
}

pub fn cut(edit rows: CueTable, designer: Viewer, id: Str, is_confined: Bool) -> Revision {
  claim result.kind == :cut and result.is_true_of(designer.show(), old rows, rows)
  claim result.cue == id and result.is_confined == is_confined
  claim keeps_order(old rows, rows) and leaves_other_shows(designer.show(), old rows, rows)

  var revision = applying.write_levels(edit rows, designer, :cut, id, Levels(), is_confined)
  spec staged = rows
  spec emptying = revision
  rows.remove(designer.key(id))

  // Nobody is told of the levels in the cut cue itself.
  _ = revision.outcome.cues.swap_remove(id)
  proof cut_is_true(emptying, revision, designer.show(), old rows, staged, rows)
  revision
}

fn with_levels(numbered: NumberedCue, levels: Levels) -> NumberedCue {
  NumberedCue { ..numbered, cue: Cue { scene: numbered.cue.scene, levels: Frozen.of(levels) } }
}
