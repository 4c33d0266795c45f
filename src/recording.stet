// Entering what was done to a show's cues in its history, and telling the followers.
import server/saved_state { Tx }
import ./access { Viewer }
import ./notices
import ./outcomes { Outcome }
import ./quotas { max_entries }
import ./revisions { Revision }
import ./row_keys { CueKey, EntryKey, MemberKey, SubjectKey }
import ./state {
  contents, CueTable, Entry, FollowTable, HistoryTable, Notices, Record, SeatTable, State,
}

// Whether a cue is in neither table, or sets the same levels in both.
pub spec fn sets_the_same(before: CueTable, after: CueTable, key: CueKey) -> Bool {
  match (before.row(key), after.row(key)) {
    (some(was), some(now)) => contents(was).cue.levels == contents(now).cue.levels
    (none, none) => true
    else => false
  }
}

// The record with this key, if `after` has one and `before` doesn't.
pub spec fn new_record(before: HistoryTable, after: HistoryTable, key: EntryKey) -> Record? {
  if before.row(key) is not none { return none }
  stored = after.row(key) else return none
  contents(stored)
}

// Whether the show has a new entry for the note with this id, or if that's none, for an edit.
pub spec fn has_new_entry(
  before: HistoryTable,
  after: HistoryTable,
  show: Text,
  note: Text?,
) -> Bool {
  opaque
  any id: Text {
    new_record(before, after, (show, id)) is some(record) and record.entry.note == note
  }
}

// What a record says was done.
pub spec fn revision_in(record: Record) -> Revision {
  Revision {
    kind: record.entry.kind,
    note: record.entry.note,
    cue: record.entry.cue,
    number: record.entry.number,
    old_number: record.entry.old_number,
    is_confined: record.entry.is_confined,
    old_levels: record.old_levels,
    outcome: record.outcome,
  }
}

// Whether the followers of a new record's changes, and nobody else, got notices and are its
// audience.
pub spec fn is_announced(record: Record, key: EntryKey, before: State, now: Notices) -> Bool {
  opaque
  (show, entry) = key
  subject: SubjectKey = (show, record.entry.note else entry)
  notices.are_given(before.notices, now, subject, record.outcome, before.follows)
    and is_audience(record.audience, before.seats, before.follows, show, record.outcome)
}

spec fn is_audience(
  names: [Text],
  seats: SeatTable,
  followers: FollowTable,
  show: Text,
  outcome: Outcome,
) -> Bool {
  opaque
  every name: Text {
    names.has(name) == any member: Text {
      has_name(seats, (show, member), name) and notices.is_told(followers, (show, member), outcome)
    }
  }
}

pub fn enter(edit state: State, edit tx: Tx, designer: Viewer, take revision: Revision) {
  claim has_new_entry((old state).history, state.history, designer.show(), revision.note)
  claim every key: EntryKey {
    if new_record((old state).history, state.history, key) is some(record) {
      key.0 == designer.show()
        and identical(revision_in(record), revision)
        and is_announced(record, key, old state, state.notices)
    }
  }

  claim notices.only_adds((old state).notices, state.notices)

  id = tx.new_id()
  Revision { kind, note, cue, number, old_number, is_confined, old_levels, outcome } = take revision
  entry = Entry {
    kind,
    author: designer.name,
    made_at: tx.now,
    is_confined,
    note,
    cue,
    number,
    old_number,
  }

  edit_entry = if note is none { some(entry) } else { none }
  told = notices.add(edit state.notices, state.follows, designer, note else id, outcome, edit_entry)
  audience = names_of(state, designer, told, outcome)
  record = Record { entry, old_levels, outcome, audience }
  append(edit state.history, designer, id, record)
}

// In a full history, it takes the place of the oldest entry.
fn append(edit history: HistoryTable, designer: Viewer, id: Str, take record: Record) {
  claim identical(new_record(old history, history, (designer.show(), id)), some(record))
  claim every key: EntryKey {
    key == (designer.show(), id) or new_record(old history, history, key) is none
  }

  is_full = history.count_under(designer.show()) >= max_entries
  oldest = history.all().under(designer.show()).limit(1).keys()
  history.insert(designer.key(id), designer.seal(record))
  if is_full { history.remove(oldest[0]) }
}

fn names_of(state: State, viewer: Viewer, members: [Text], outcome: Outcome) -> List<Text> {
  proved require every member: Text {
    members.has(member) == notices.is_told(state.follows, (viewer.show(), member), outcome)
  }

  claim is_audience(result, state.seats, state.follows, viewer.show(), outcome)

  var names = List<Text>()
  for done, member in members {
    invariant every name: Text {
      names.has(name)
        == any i in 0..done { has_name(state.seats, (viewer.show(), members[i]), name) }
    }

    seat = state.seats.get(viewer.key(member)) else panic("a follower is in the company")
    names.push(viewer.open(seat).name)
  }

  names.sorted()
}

spec fn has_name(seats: SeatTable, key: MemberKey, name: Text) -> Bool {
  seats.row(key) is some(seat) and contents(seat).name == name
}
