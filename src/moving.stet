// Moving a stored cue to wherever a new number falls.
part proofs/moving

import ./access { Viewer }
import ./cue_list { CueList }
import ./outcomes { Outcome }
import ./renumbering { keeps_order }
import ./reordering { Move }
import ./revisions { Revision }
import ./state { CueNumber, CueTable, Moves, MoveTable, NumberedCue }

// No other cue may have the number. Returns none if the cue passes no other, since that's no edit.
pub fn move(
  edit rows: CueTable,
  edit moves: MoveTable,
  designer: Viewer,
  id: Str,
  number: CueNumber,
) -> Revision? {
  claim revisions.changes_only_number(old rows, rows, (designer.show(), id), number)
  claim (result is none) == keeps_order(old rows, rows)
  claim if result is some(revision) {
    revision.kind == :move
      and revision.cue == id
      and revision.is_true_of(designer.show(), old rows, rows)
  }

  was = cue_list.load(rows, designer)
  origin = was.position(id) else panic("the caller has found the cue")
  numbered = NumberedCue { number, label: was.tags[origin].label, cue: was.cues[origin] }
  rows.put(designer.key(id), designer.seal(numbered))
  now = cue_list.load(rows, designer)
  target = now.position(id) else panic("the cue was just stored")
  moved = Move { origin, target }
  proof others_keep_their_order(old rows, rows, designer.show(), was, now, moved)
  proof levels_go_with_their_cues(old rows, rows, designer.show(), was, now, moved)
  proof order_is_kept_in_place(old rows, rows, designer.show(), was, now, moved)
  if target == origin { return none }

  count_move(edit moves, rows, designer, id, was)
  revision = Revision {
    kind: :move,
    cue: id,
    number,
    old_number: was.tags[origin].number,
    is_confined: false,
    old_levels: numbered.cue.levels,
    outcome: Outcome.of_move(now.tags.map(tag => copy tag.id), was.cues, now.cues, moved),
  }

  prove revision.compares_by_id(was, now)
  revision
}

// This also forgets the cues that have been cut, so there are no more counts than cues.
fn count_move(edit moves: MoveTable, rows: CueTable, designer: Viewer, id: Str, was: CueList) {
  var made = load(moves, designer)
  if made.first_order.is_empty() {
    for at, tag in was.tags { made.first_order[tag.id] = at }
  }

  made.counts.retain((cue, _) => rows.has(designer.key(cue)))
  made.counts[id] = made.count(id) + 1
  moves.put(designer.show(), designer.seal(made))
}

// How many times the cue has been moved past another.
pub fn count(moves: MoveTable, viewer: Viewer, id: Str) -> Int {
  viewer.pick(moves.get(viewer.show()) else return 0, made => made.count(id))
}

pub fn load(moves: MoveTable, viewer: Viewer) -> Moves {
  viewer.open(moves.get(viewer.show()) else return Moves {})
}
