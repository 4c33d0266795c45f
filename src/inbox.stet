// The routes for the notes and edits that a member is told of.
import codec
import json { Json }
import server/http { Request, Response, SignedIn }
import server/store
import server/verbs { Verbs }
import ./access { Viewer }
import ./audiences
import ./budgets
import ./cue_list { AffectedCue, CueList }
import ./followers { own_follows, stored_follows }
import ./following { Follows }
import ./history { EntryReply }
import ./moving
import ./notes { NoteReply }
import ./notices { Found }
import ./paging { Wanted }
import ./row_keys { NoteKey }
import ./state { contents, database, Note, Receipt, State, Version }
import ./versions

pub fn add_routes(edit router: http.Router<Text>) {
  router.with(budgets.largest_reply, group => group.read("GET /shows/:show/inbox", list_notices))
  router.with(
    budgets.long_write,
    group => group.write("PUT /shows/:show/inbox/:subject", mark_read),
  )
}

// It has either a note or an edit's entry. `affected` has only the levels that this member follows.
data Notice {
  note: NoteReply? = none,
  entry: EntryReply? = none,
  affected: List<AffectedCue>,
  version: Text,
  is_unread: Bool,
}

Notice is Json { entry as "edit" }

data InboxReply is Json { notices: List<Notice>, next: Text? }

fn list_notices(caller: SignedIn<Text>, request: Request, show: Str, wanted: Wanted) -> Response {
  database.read(request, state => {
    http.json_of(200, inbox_page(state, access.viewer_for(state, caller, show), wanted))
  })
}

// Whether it's of one of the show's open notes, and shows just what the viewer's follows cover, or
// else of an edit or an applied note, and shows just what was kept for them.
spec fn Notice.is_true(self, state: State, viewer: Viewer, list: CueList) -> Bool {
  opaque
  if @entry is some(entry) {
    return @note is none and @is_kept(state, viewer, list, entry.id)
  }

  note = @note else return false
  stored = state.notes.row((viewer.show(), note.id)) else return false
  match contents(stored).status {
    :open => audiences.is_share(@affected, list, contents(stored), stored_follows(state, viewer))
    :applied => @is_kept(state, viewer, list, note.id)
    :withdrawn => false
  }
}

spec fn Notice.is_kept(self, state: State, viewer: Viewer, list: CueList, subject: Text) -> Bool {
  @is_unread
    and notices.is_share(@affected, state.notices, (viewer.show(), viewer.id, subject), list)
}

// The notices of open notes aren't stored, so they match the cue list and the follows as they are
// now.
//
// Every notice is true. That none is missing takes the claims of `notices.find`,
// `subjects_to_look_at` and `notice`, and the store's paging, which a proof can't follow.
fn inbox_page(
  state: State,
  viewer: Viewer,
  wanted: Wanted,
  max_passed: Size = 1_000_000,
) -> InboxReply {
  claim any list: CueList {
    list.is_stored_in(state.cues, viewer.show())
      and every item in result.notices { item.is_true(state, viewer, list) }
  }

  follows = own_follows(state, viewer)
  list = cue_list.load(state.cues, viewer)

  // One more than fits tells whether there's another page. Passing over `max_passed` notices that
  // have gone takes a few seconds, so the page ends there, and the next goes on.
  until = read_cursor(wanted.from)
  found = notices.find(state.notices, viewer, list.ids(), until, wanted.limit + 1, max_passed)
  ids = subjects_to_look_at(state, viewer, found, until)
  page =
    ids.all().reversed().page("", wanted.limit, (id, _) => notice(state, viewer, list, follows, id))
  prove every item in page.items { item.is_true(state, viewer, list) }
  next = if page.next is none {
    found.stopped_at
  } else {
    page.items.last().map(it => it.subject())
  }

  InboxReply { notices: page.items, next }
}

// A cursor is the id that its page ended at. Anything else gets the first page, as in other lists.
fn read_cursor(from: Str) -> Text? {
  if from.size == 32 and codec.from_hex(from) is not none { from } else { none }
}

fn Notice.subject(self) -> Text {
  @note?.id else (@entry?.id else panic("it has one or the other"))
}

// Whether a search from `until` covered this id. Ids go up with time.
fn is_in_stretch(found: Found, until: Text?, id: Str) -> Bool {
  found.goes_back_to(id) and not (until is some(end) and id >= end)
}

// The ids of the notices that were found, and of the open notes in the same stretch. They're put in
// one table so that a cursor keeps its place when a note is applied.
fn subjects_to_look_at(
  state: State,
  viewer: Viewer,
  found: Found,
  until: Text?,
) -> store.Table<Text, (), store.Unsaved> {
  claim every id: Text {
    (result.row(id) is not none)
      == (found.ids.has(id)
        or (is_in_stretch(found, until, id)
          and state.notes.row((viewer.show(), id)) is some(stored)
          and contents(stored).status == :open))
  }

  open = state.notes.all_with_key(it => it.open_in_show, viewer.show()).keys()
  prove every key: NoteKey {
    open.has(key)
      == (key.0 == viewer.show()
        and state.notes.row(key) is some(stored)
        and contents(stored).status == :open)
  }

  prove every key in open { key == (viewer.show(), key.1) }
  all = open.map(key => copy key.1).filter(id => is_in_stretch(found, until, id)) + found.ids
  prove every id: Text {
    all.has(id)
      == ((open.has((viewer.show(), id)) and is_in_stretch(found, until, id)) or found.ids.has(id))
  }

  var ids = store.Table<Text, (), store.Unsaved>()
  for done, next in all {
    invariant every id: Text { (ids.row(id) is not none) == all[..done].has(id) }

    ids.put(next, ())
  }

  ids
}

// Returns none if the viewer isn't told of this note or edit.
fn notice(state: State, viewer: Viewer, list: CueList, follows: Follows, id: Str) -> Notice? {
  claim if result is some(found)
      and list.is_in_order()
      and identical(follows, stored_follows(state, viewer)) {
    found.is_true(state, viewer, list)
  }

  claim if result is none {
    is_gone = notices.is_gone(state.notices, (viewer.show(), viewer.id, id), list)
    if state.notices.edits.row((viewer.show(), id)) is not none {
      is_gone
    } else {
      state.notes.row((viewer.show(), id)) is some(stored) and match contents(stored).status {
        :open => audiences.is_spared(list, contents(stored), follows)
        :applied => is_gone
        :withdrawn => true
      }
    }
  }

  if state.notices.edits.get(viewer.key(id)) is some(stored) {
    return Notice {
      affected: try notices.share(state.notices, viewer, list, id),
      entry: history.entry_reply(state, viewer, id, viewer.open(stored)),
      version: versions.of_kept(id, viewer.id),
      is_unread: true,
    }
  }

  note = viewer.open(state.notes.get(viewer.key(id)) else panic("a note is never removed"))
  (affected, version, is_unread) = match note.status {
    :open => {
      affected = try audiences.share(list, note, follows)
      version = versions.of_changes(affected, moving.load(state.moves, viewer))
      receipt = state.receipts.get((viewer.show(), viewer.id, id)).map(it => viewer.open(it))
      is_unread = receipt?.version != version
      (affected, version, is_unread)
    }
    :applied =>
      (try notices.share(state.notices, viewer, list, id), versions.of_kept(id, viewer.id), true)
    :withdrawn => return none
  }

  Notice { note: notes.note_reply(state, viewer, id, note), affected, version, is_unread }
}

data NewReceipt is Json { version: Version }

// The member names the version that they read, so a change that came after it still shows as
// unread. Any other version does nothing, so a late mark can't undo a newer one.
fn mark_read(
  caller: SignedIn<Text>,
  request: Request,
  show: Str,
  subject: Str,
  new: NewReceipt,
) -> Response {
  database.write(request, caller, (state, tx) => {
    viewer = access.writer_for(state, tx, show)
    if not has_kept_notice(state, viewer, subject) {
      _ = notes.find_open(state, viewer, subject)
      if present_version(state, viewer, subject) == new.version {
        state.receipts.put((show, viewer.id, subject), viewer.seal(Receipt {
          version: new.version,
        }))
      }
    } else if new.version == versions.of_kept(subject, viewer.id) {
      notices.remove(edit state.notices, show, viewer.id, subject)
    }

    http.empty(204)
  })
}

// Returns none if the viewer isn't told of the note.
fn present_version(state: State, viewer: Viewer, note: Str) -> Text? {
  list = cue_list.load(state.cues, viewer)
  notice(state, viewer, list, own_follows(state, viewer), note)?.version
}

fn has_kept_notice(state: State, viewer: Viewer, id: Str) -> Bool {
  // The first test saves loading the cue list twice for an open note.
  state.notices.unread.has((viewer.show(), viewer.id, id))
    and notices.is_shown(state.notices, viewer, cue_list.load(state.cues, viewer).ids(), id)
}
