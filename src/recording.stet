// Entering what was done to a show's cues in its history, and telling the followers.
import server/saved_state { Tx }
import ./access { Viewer }
import ./applying { Written }
import ./notices
import ./state { Entry, HistoryTable, Kind, max_entries, Record, State }

// If a note was applied, `note` is its id.
pub fn enter(
  edit state: State,
  edit tx: Tx,
  designer: Viewer,
  kind: Kind,
  take written: Written,
  note: Text? = none,
) {
  id = tx.new_id()
  Written { cue, number, is_confined, old_levels, outcome } = take written
  entry = Entry { kind, author: designer.name, made_at: tx.now, is_confined, note, cue, number }
  told = notices.add(edit state.notices, state.follows, designer, note else id, outcome)
  if note is none and not told.is_empty() {
    state.notices.edits.insert(designer.key(id), designer.seal(entry))
  }

  audience = told.map(member => name_of(state, designer, member)).sorted()
  record = Record { entry, old_levels, outcome, audience }
  append(edit state.history, designer, id, record)
}

// In a full history, it takes the place of the oldest entry.
fn append(edit history: HistoryTable, designer: Viewer, id: Str, take record: Record) {
  is_full = history.count_under(designer.show()) >= max_entries
  oldest = history.all().under(designer.show()).limit(1).keys()
  history.insert(designer.key(id), designer.seal(record))
  if is_full { history.remove(oldest[0]) }
}

fn name_of(state: State, viewer: Viewer, member: Str) -> Text {
  viewer.open(state.seats.get(viewer.key(member)) else panic("a follower is in the company")).name
}
