// A version stands for what someone was shown, so that they can say what they're acting on.
import codec
import json
import sha256
import ./audiences { Reach }
import ./cue_list { AffectedCue }

// Of a cue, only its id counts, so renumbering changes no version. Receipts hold these, so a new
// formula would make every notice unread.
pub fn of_changes(affected: [AffectedCue]) -> Text {
  var hash = sha256.Sha256.new()
  for cue in affected { hash.add(json.encode((cue.cue.id, cue.changes))) }
  codec.hex(hash.digest()[..16])
}

pub fn of_note(reach: Reach) -> Text {
  digest(of_changes(reach.affected) + json.encode(reach.audience))
}

// A notice of an edit or an applied note keeps one version. It can only lose cues, so whoever has
// read it has seen all that it will ever show.
pub fn of_kept(subject: Str, member: Str) -> Text { digest("applied {subject} {member}") }

fn digest(text: Str) -> Text { codec.hex(sha256.sha256(text)[..16]) }
