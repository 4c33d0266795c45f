// The route that lists the notes and edits that a member is told of.
import codec
import json { Json }
import server/http { Request, Response, SignedIn }
import server/store
import server/verbs { Verbs }
import ./access { Viewer }
import ./audiences
import ./budgets
import ./cue_list { CueList }
import ./followers { own_follows }
import ./following { Follows }
import ./history { EntryReply }
import ./moving
import ./notes { NoteReply }
import ./notice_replies { Notice }
import ./notices { Found }
import ./paging { Wanted }
import ./row_keys { NoteKey }
import ./state { contents, database, State }
import ./versions

pub fn add_routes(edit router: http.Router<Text>) {
  router.with(budgets.largest_reply, group => group.read("GET /shows/:show/inbox", list_notices))
}

data InboxReply is Json { notices: List<Notice>, next: Text? }

fn list_notices(caller: SignedIn<Text>, request: Request, show: Str, wanted: Wanted) -> Response {
  database.read(request, state => {
    http.json_of(200, inbox_page(state, access.viewer_for(state, caller, show), wanted))
  })
}

// The notices of open notes aren't stored, so they match the cue list and the follows as they are
// now.
//
// Every notice is true. That none is missing takes the claims of `notices.find`,
// `subjects_to_look_at` and `notice`, and the store's paging, which a proof can't follow.
fn inbox_page(
  state: State,
  viewer: Viewer,
  wanted: Wanted,
  max_passed: Size = 1_000_000,
) -> InboxReply {
  claim any list: CueList {
    list.is_stored_in(state.cues, viewer.show())
      and every item in result.notices { item.is_true(state, viewer, list) }
  }

  follows = own_follows(state, viewer)
  list = cue_list.load(state.cues, viewer)

  // One more than fits tells whether there's another page. Passing over `max_passed` notices that
  // have gone takes a few seconds, so the page ends there, and the next goes on.
  until = read_cursor(wanted.from)
  found = notices.find(state.notices, viewer, list.ids(), until, wanted.limit + 1, max_passed)
  ids = subjects_to_look_at(state, viewer, found, until)
  page = ids.all().reversed().page("", wanted.limit, (id, _) => {
    if found.ids.has(id) { return some(notice_replies.of_kept(state, viewer, list, id)) }
    notice_replies.of_open_note(state, viewer, list, follows, id)
  })

  prove every item in page.items { item.is_true(state, viewer, list) }
  next = if page.next is none {
    found.stopped_at
  } else {
    page.items.last()?.note?.id else page.items.last()?.entry?.id
  }

  InboxReply { notices: page.items, next }
}

// A cursor is the id that its page ended at. Anything else gets the first page, as in other lists.
fn read_cursor(from: Str) -> Text? {
  if from.size == 32 and codec.from_hex(from) is not none { from } else { none }
}

// Whether a search from `until` covered this id. Ids go up with time.
fn is_in_stretch(found: Found, until: Text?, id: Str) -> Bool {
  found.goes_back_to(id) and not (until is some(end) and id >= end)
}

// The ids of the notices that were found, and of the open notes in the same stretch. They're put in
// one table so that a cursor keeps its place when a note is applied.
fn subjects_to_look_at(
  state: State,
  viewer: Viewer,
  found: Found,
  until: Text?,
) -> store.Table<Text, (), store.Unsaved> {
  claim every id: Text {
    (result.row(id) is not none)
      == (found.ids.has(id)
        or (is_in_stretch(found, until, id)
          and state.notes.row((viewer.show(), id)) is some(stored)
          and contents(stored).status == :open))
  }

  open = state.notes.all_with_key(it => it.open_in_show, viewer.show()).keys()
  prove every key: NoteKey {
    open.has(key)
      == (key.0 == viewer.show()
        and state.notes.row(key) is some(stored)
        and contents(stored).status == :open)
  }

  prove every key in open { key == (viewer.show(), key.1) }
  all = open.map(key => copy key.1).filter(id => is_in_stretch(found, until, id)) + found.ids
  prove every id: Text {
    all.has(id)
      == ((open.has((viewer.show(), id)) and is_in_stretch(found, until, id)) or found.ids.has(id))
  }

  var ids = store.Table<Text, (), store.Unsaved>()
  for done, next in all {
    invariant every id: Text { (ids.row(id) is not none) == all[..done].has(id) }

    ids.put(next, ())
  }

  ids
}
