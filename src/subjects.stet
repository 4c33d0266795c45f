// All that may be in a member's inbox, newest first: the show's open notes, merged with the
// member's kept notices. Both go by ids, which rise with time, so a note keeps its place as it's
// applied.
import server/private_rows { Private }
import server/store
import ./access { Viewer }
import ./following { Follows }
import ./row_keys { NoteId, NoteKey, NoticeKey, SubjectId }
import ./state { contents, Note, State }

// A kept notice may be gone or dropped, and an open note may not concern the member.
pub type Subject = open_note(NoteId) | kept(SubjectId)

pub fn Subject.id(self) -> SubjectId {
  match self {
    :open_note(id) | :kept(id) => id
  }
}

// The note with this key, if it's open.
pub spec fn open_note(state: State, key: NoteKey) -> Note? {
  stored = state.notes.row(key) else return none
  if contents(stored).status == :open { contents(stored) } else { none }
}

// Whether it's one of the viewer's subjects, and is older than any `until`.
pub spec fn Subject.is_listed(self, state: State, viewer: Viewer, until: SubjectId?) -> Bool {
  match self {
    :open_note(id) =>
      open_note(state, (viewer.show(), id)) is not none and not (until is some(end) and id >= end)
    :kept(id) => state.notices.unread.row((viewer.show(), viewer.id, id)) is not none
      and is_before((viewer.show(), viewer.id, id), until)
  }
}

// What the store's `before` means. The prover can't relate that to `<` for a key of three parts.
spec fn is_before(key: NoticeKey, until: SubjectId?) -> Bool {
  id = until else return true
  (show, member, _) = key
  end: store.Prefix<NoticeKey> = (show, member, id)
  end.follows(key)
}

// Those that are still to come. There may be any number of kept notices, so they're read one ahead.
pub type Subjects {
  open_notes: List<NoteId>,  // oldest first
  next_kept: NoticeKey?,
  older_kept: KeptWalk,
}
  claim every later in 0..@open_notes.size {
    every earlier in 0..later { @open_notes[earlier] <= @open_notes[later] }
  }

  claim is_newest_first(@older_kept)
  claim every key: NoticeKey {
    (show, member, id) = key
    if is_left(@older_kept, key) {
      @next_kept is some((next_show, next_member, next))
        and (show, member) == (next_show, next_member)
        and id < next
    }
  }

pub spec fn Subjects.has(self, subject: Subject) -> Bool {
  match subject {
    :open_note(id) => @open_notes.has(id)
    :kept(id) => @next_kept is some((show, member, next))
      and (id == next or is_left(@older_kept, (show, member, id)))
  }
}

pub fn older_than(state: State, viewer: Viewer, until: SubjectId?) -> Subjects {
  claim every subject: Subject {
    result.has(subject) == subject.is_listed(state, viewer, until)
  }

  var walk = state.notices.unread.all().under((viewer.show(), viewer.id))
  if until is some(end) { walk = walk.before((viewer.show(), viewer.id, end)) }
  walk = walk.reversed()
  prove every key: NoticeKey {
    (show, member, id) = key
    is_left(walk, key)
      == (show == viewer.show()
        and member == viewer.id
        and Subject.kept(id).is_listed(state, viewer, until))
  }

  Subjects {
    open_notes: open_notes(state, viewer)
      .filter(id => not (until is some(end) and id >= end))
      .sorted(),
    next_kept: take_newest(edit walk),
    older_kept: walk,
  }
}

// An open note comes before a kept notice with the same id, though no note has both.
pub fn Subjects.next(edit self) -> Subject? {
  claim every subject: Subject {
    (old self).has(subject) == (result == subject or @has(subject))
  }

  claim every later: Subject {
    if @has(later) { result is some(subject) and later.id() <= subject.id() }
  }

  claim every later: Subject {
    if @has(later) and result is some(:kept(id)) { later.id() < id }
  }

  if @next_kept is some((_, _, id)) and not (@open_notes.last() is some(note) and note >= id) {
    subject = Subject.kept(id)
    @next_kept = take_newest(edit @older_kept)
    return subject
  }

  :open_note(try @open_notes.pop())
}

fn open_notes(state: State, viewer: Viewer) -> List<NoteId> {
  claim every id: NoteId {
    result.has(id) == (open_note(state, (viewer.show(), id)) is not none)
  }

  keys = state.notes.all_with_key(it => it.open_in_show, viewer.show()).keys()
  prove every key: NoteKey {
    keys.has(key) == (key.0 == viewer.show() and open_note(state, key) is not none)
  }

  prove every key in keys { key == (viewer.show(), key.1) }
  keys.map(((_, id)) => copy id)
}

type KeptWalk = store.Iter<NoticeKey, Private<Follows>>

spec fn is_newest_first(walk: KeptWalk) -> Bool {
  walk.plan.is_exact and walk.plan.is_reversed and not walk.plan.is_limited
}

spec fn is_left(walk: KeptWalk, key: NoticeKey) -> Bool { walk.rows_left().get(key) is not none }

fn take_newest(edit walk: KeptWalk) -> NoticeKey? {
  proved require is_newest_first(walk)
  claim is_newest_first(walk)
  claim every key: NoticeKey {
    is_left(old walk, key) == (result == key or is_left(walk, key))
  }

  claim every key: NoticeKey {
    if is_left(walk, key) { result is some(newest) and key < newest }
  }

  (try walk.next()).key()
}
