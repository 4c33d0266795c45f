// How much a member or a show may have, and what they're told past that. rules.stet holds every
// change to these. A message has to be a literal, so quotas.tests checks that it gives its limit.

pub table Quota   | limit: Int | message: Literal {
  founded_shows   | 100        | "You can found at most 100 shows."
  members         | 200        | "A company can have at most 200 members."
  scenes          | 500        | "A show can have at most 500 scenes."
  cues            | 2_000      | "A show can have at most 2,000 cues."
  lights_in_cue   | 1_000      | "A cue can set at most 1,000 lights."
  open_notes      | 200        | too_many_notes
  notes           | 20_000     | too_many_notes
  posts_in_thread | 100        | "You can have at most 100 posts in a thread."
}

const too_many_notes: Literal = "A show can have at most 200 open notes, and 20,000 in all."

pub fn Quota.allows(self, count: Int) -> Bool { count <= @limit }

// In a show's history. A new entry takes the place of the oldest, so none is refused.
pub const max_entries = 1_000
