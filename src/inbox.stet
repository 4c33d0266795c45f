// The routes for what a member follows, and for the notes that they're told of as a result.
import error
import json { Json }
import server/http { Request, Response, SignedIn }
import server/verbs { Verbs }
import ./access { Viewer }
import ./audiences
import ./budgets
import ./cue_list { AffectedCue, CueList }
import ./following { Follows }
import ./notes { NoteReply }
import ./paging { Wanted }
import ./state { contents, database, Note, Receipt, State, Version }
import ./tracking { Light }
import ./versions

pub fn add_routes(edit router: http.Router<Text>) {
  router.write("PUT /shows/:show/follows", set_follows)
  router.read("GET /shows/:show/follows", show_follows)
  router.with(budgets.long_read, group => group.read("GET /shows/:show/inbox", list_notices))
  router.write("PUT /shows/:show/inbox/:note", mark_read)
}

type FollowedLights = List<Light> where it.size <= 5_000, "can have at most 5,000 lights"
data FollowList is Json { scenes: List<Text> = [], lights: FollowedLights = [] }

fn set_follows(caller: SignedIn<Text>, request: Request, show: Str, list: FollowList) -> Response {
  database.write(request, caller, (state, tx) => {
    viewer = access.writer_for(state, tx, show)
    if not list.scenes.all(scene => state.scenes.has(viewer.key(scene))) {
      fail error.bad_request("This show has no such scene.", code: "unknown_scene")
    }

    follows = Follows { scenes: Set.of(list.scenes), lights: Set.of(list.lights) }
    state.follows.put(viewer.key(viewer.id), viewer.seal(follows))
    http.json_of(200, follows_reply(follows))
  })
}

fn show_follows(caller: SignedIn<Text>, request: Request, show: Str) -> FollowsReply {
  database.read(
    request,
    state => follows_reply(own_follows(state, access.viewer_for(state, caller, show))),
  )
}

data FollowsReply is Json { scenes: List<Text>, lights: List<Light> }

fn follows_reply(follows: Follows) -> FollowsReply {
  FollowsReply { scenes: follows.scenes.keys(), lights: follows.lights.keys() }
}

spec fn stored_follows(state: State, viewer: Viewer) -> Follows {
  stored = state.follows.row((viewer.show(), viewer.id)) else return Follows {}
  contents(stored)
}

fn own_follows(state: State, viewer: Viewer) -> Follows {
  claim identical(result, stored_follows(state, viewer))

  viewer.open(state.follows.get(viewer.key(viewer.id)) else return Follows {})
}

// `affected` has only the levels that this member follows.
data Notice is Json { note: NoteReply, affected: List<AffectedCue>, version: Text, is_unread: Bool }
data InboxReply is Json { notices: List<Notice>, next: Text? }

fn list_notices(caller: SignedIn<Text>, request: Request, show: Str, wanted: Wanted) -> Response {
  database.read(request, state => {
    http.json_of(200, inbox_page(state, access.viewer_for(state, caller, show), wanted))
  })
}

// Whether it's of one of the show's open notes, and shows just what the viewer's follows cover.
spec fn Notice.is_true(self, state: State, viewer: Viewer, list: CueList) -> Bool {
  opaque
  stored = state.notes.row((viewer.show(), @note.id)) else return false
  contents(stored).status == :open
    and audiences.is_share(@affected, list, contents(stored), stored_follows(state, viewer))
}

// An inbox isn't stored, so it always matches the cue list and the follows as they are now.
//
// Every notice is true. That none is missing takes the claim of `notice` and the store's paging,
// which a proof can't follow.
fn inbox_page(state: State, viewer: Viewer, wanted: Wanted) -> InboxReply {
  claim any list: CueList {
    list.is_stored_in(state.cues, viewer.show())
      and every item in result.notices { item.is_true(state, viewer, list) }
  }

  follows = own_follows(state, viewer)
  list = cue_list.load(state.cues, viewer)
  newest_first = state.notes.all_with_key(it => it.open_in_show, viewer.show()).reversed()

  // The pages go through just the show's open notes.
  prove every key: (Text, Text) {
    (newest_first.plan.rows.get(key) is not none)
      == (key.0 == viewer.show()
        and state.notes.row(key) is some(stored)
        and contents(stored).status == :open)
  }

  page = newest_first.page(
    wanted.from,
    wanted.limit,
    ((_, id), _) => notice(state, viewer, list, follows, id),
  )
  prove every item in page.items { item.is_true(state, viewer, list) }
  InboxReply { notices: page.items, next: page.next }
}

// Returns none if the viewer isn't told of this open note.
fn notice(state: State, viewer: Viewer, list: CueList, follows: Follows, id: Str) -> Notice? {
  claim if result is some(found)
      and list.is_in_order()
      and identical(follows, stored_follows(state, viewer)) {
    found.is_true(state, viewer, list)
  }

  claim if result is none {
    state.notes.row((viewer.show(), id)) is some(stored)
      and audiences.is_spared(list, contents(stored), follows)
  }

  stored = state.notes.get(viewer.key(id)) else panic("an index only has stored rows")
  note = viewer.open(stored)
  if note.status != :open { panic("the index only has open notes") }
  affected = try audiences.share(list, note, follows)
  version = versions.of_changes(affected)
  receipt = state.receipts.get((viewer.show(), viewer.id, id)).map(it => viewer.open(it))
  Notice {
    note: notes.note_reply(state, viewer, id, note),
    affected,
    version,
    is_unread: receipt?.version != version,
  }
}

data NewReceipt is Json { version: Version }

// The member names the version that they read, so a change that came after it still shows as
// unread.
fn mark_read(
  caller: SignedIn<Text>,
  request: Request,
  show: Str,
  note: Str,
  new: NewReceipt,
) -> Response {
  database.write(request, caller, (state, tx) => {
    viewer = access.writer_for(state, tx, show)
    _ = notes.find_open(state, viewer, note)
    state.receipts.put((show, viewer.id, note), viewer.seal(Receipt { version: new.version }))
    http.empty(204)
  })
}
