// A notice as an inbox shows it. notices.stet explains the kinds.
import json { Json }
import ./access { Viewer }
import ./audiences
import ./cue_list { AffectedCue, CueList }
import ./followers { stored_follows }
import ./following { Follows }
import ./history { EntryReply }
import ./notes { NoteReply }
import ./notices
import ./row_keys { SubjectId }
import ./state { contents, Note, State }
import ./subjects { open_note }
import ./versions

// Its subject is a note or else an edit's entry. `affected` has only the levels that this member
// follows.
pub data Notice {
  note: NoteReply? = none,
  entry: EntryReply? = none,
  affected: List<AffectedCue>,
  version: Text,
  is_unread: Bool,
} where (note is none) != (entry is none)

pub Notice is Json { entry as "edit" }

pub spec fn Notice.is_about(self, subject: Str) -> Bool {
  @note?.id == subject or @entry?.id == subject
}

// Whether it's of one of the show's open notes, and shows just what the viewer's follows cover, or
// else of an edit or an applied note, and shows just what was kept for them.
pub spec fn Notice.is_true(self, state: State, viewer: Viewer, list: CueList) -> Bool {
  opaque
  if @entry is some(entry) {
    return @note is none and @is_kept(state, viewer, list, entry.id)
  }

  note = @note else return false
  stored = state.notes.row((viewer.show(), note.id)) else return false
  match contents(stored).status {
    :open => audiences.is_share(@affected, list, contents(stored), stored_follows(state, viewer))
    :applied => @is_kept(state, viewer, list, note.id)
    :withdrawn => false
  }
}

spec fn Notice.is_kept(self, state: State, viewer: Viewer, list: CueList, id: SubjectId) -> Bool {
  @is_unread and notices.is_share(@affected, state.notices, (viewer.show(), viewer.id, id), list)
}

// Returns none if the viewer isn't told of the note.
pub fn of_open_note(
  state: State,
  viewer: Viewer,
  list: CueList,
  follows: Follows,
  id: Str,
) -> Notice? {
  proved require list.is_in_order(), identical(follows, stored_follows(state, viewer))
  proved require open_note(state, (viewer.show(), id)) is not none
  claim match result {
    some(notice) => notice.is_about(id) and notice.is_true(state, viewer, list)
    none => open_note(state, (viewer.show(), id)) is some(note)
      and audiences.is_spared(list, note, follows)
  }

  note = find_note(state, viewer, id)
  affected = try audiences.share(list, note, follows)
  version = versions.of_open_notice(state, viewer, affected)
  receipt = state.receipts.get((viewer.show(), viewer.id, id)).map(it => viewer.open(it))
  is_unread = receipt?.version != version
  Notice { note: notes.note_reply(state, viewer, id, note), affected, version, is_unread }
}

// For a kept notice that's shown.
pub fn of_kept(state: State, viewer: Viewer, list: CueList, id: Str) -> Notice {
  proved require list.is_in_order()
  proved require notices.is_shown_in(state.notices, (viewer.show(), viewer.id, id), list)
  claim result.is_about(id) and result.is_true(state, viewer, list)

  entry = state.notices.edits.get(viewer.key(id))
    .map(stored => history.entry_reply(state, viewer, id, viewer.open(stored)))
  Notice {
    note: if entry is none { applied_note_reply(state, viewer, id) } else { none },
    entry,
    affected: notices.share(state.notices, viewer, list, id),
    version: versions.of_kept(id, viewer.id),
    is_unread: true,
  }
}

fn applied_note_reply(state: State, viewer: Viewer, id: Str) -> NoteReply {
  note = find_note(state, viewer, id)
  if note.status != :applied { panic("a note's notice is only kept once it's applied") }
  notes.note_reply(state, viewer, id, note)
}

fn find_note(state: State, viewer: Viewer, id: Str) -> Note {
  viewer.open(state.notes.get(viewer.key(id)) else panic("a note is never removed"))
}
