// A version stands for what someone was shown, so that they can say what they're acting on.
import codec
import json
import sha256
import ./audiences { Reach }
import ./cue_list { AffectedCue }
import ./state { Moves }

// Of a cue, only its id counts, so renumbering changes no version. Receipts hold these, so a new
// formula would make every notice unread.
pub fn of_changes(affected: [AffectedCue], moves: Moves) -> Text {
  var hash = sha256.Sha256.new()
  for at in fixed_order(affected, moves) {
    hash.add(json.encode((affected[at].cue.id, affected[at].changes)))
  }

  codec.hex(hash.digest()[..16])
}

// The positions of the affected cues, in an order that no move changes. Until a show's first move
// that's the running order, as it is in older receipts. Cues that are inserted after it come last.
fn fixed_order(affected: [AffectedCue], moves: Moves) -> List<Size> {
  positions = List.filled_by(affected.size, at => Size(at))
  if moves.first_order.is_empty() { return positions }
  positions.sorted_by(at => {
    id = affected[at].cue.id[..]
    (moves.first_order.get(id) else moves.first_order.size, id)
  })
}

pub fn of_note(reach: Reach, moves: Moves) -> Text {
  digest(of_changes(reach.affected, moves) + json.encode(reach.audience))
}

// A notice of an edit or an applied note keeps one version. It can only lose cues, so whoever has
// read it has seen all that it will ever show.
pub fn of_kept(subject: Str, member: Str) -> Text { digest("applied {subject} {member}") }

fn digest(text: Str) -> Text { codec.hex(sha256.sha256(text)[..16]) }
