// A version stands for what someone was shown, so that they can say what they're acting on.
// Clients and receipts hold versions, so no formula here may change. A new one would make every
// notice unread, and would refuse or ignore the versions that were given out.
import codec
import json
import sha256
import ./access { Viewer }
import ./audiences { Reach }
import ./cue_list { AffectedCue }
import ./moving
import ./state { Moves, State }

// All that an open note would do, and who is told.
pub fn of_note(state: State, viewer: Viewer, reach: Reach) -> Text {
  changes = of_changes(reach.affected, moving.load(state.moves, viewer))
  digest(changes + json.encode(reach.audience))
}

// One follower's changes in an open note.
pub fn of_open_notice(state: State, viewer: Viewer, affected: [AffectedCue]) -> Text {
  of_changes(affected, moving.load(state.moves, viewer))
}

// A notice of an edit or an applied note keeps one version. It can only lose cues, so whoever has
// read it has seen all that it will ever show.
//
// The word "applied" is from when only applied notes had kept notices. It has to stay for edits
// too, since it's in the versions of theirs that have been given out.
pub fn of_kept(subject: Str, member: Str) -> Text { digest("applied {subject} {member}") }

// Of a cue, only its id counts, so renumbering changes no version.
fn of_changes(affected: [AffectedCue], moves: Moves) -> Text {
  var hash = sha256.Sha256.new()
  for at in fixed_order(affected, moves) {
    hash.add(json.encode((affected[at].cue.id, affected[at].changes)))
  }

  codec.hex(hash.digest()[..16])
}

// The positions of the affected cues, in an order that no move changes. Until a show's first move
// that's the running order, as it is in older receipts. Cues that are inserted after it come last.
fn fixed_order(affected: [AffectedCue], moves: Moves) -> List<Size> {
  positions = List.filled_by(affected.size, at => Size(at))
  if moves.first_order.is_empty() { return positions }
  positions.sorted_by(at => {
    id = affected[at].cue.id[..]
    (moves.first_order.get(id) else moves.first_order.size, id)
  })
}

fn digest(text: Str) -> Text { codec.hex(sha256.sha256(text)[..16]) }
