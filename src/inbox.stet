// The routes for what a member follows, and for the notes that they're told of as a result.
import codec
import error
import json { Json }
import sha256
import server/http { Request, Response, SignedIn }
import server/verbs { Verbs }
import ./access { Viewer }
import ./budgets
import ./cue_list { AffectedCue }
import ./following { Follows }
import ./notes { NoteReply }
import ./paging { Wanted }
import ./state { database, Receipt, State, Version }
import ./tracking { Light }

pub fn add_routes(edit router: http.Router<Text>) {
  router.write("PUT /shows/:show/follows", set_follows)
  router.read("GET /shows/:show/follows", show_follows)
  router.with(budgets.long_read, group => group.read("GET /shows/:show/inbox", list_notices))
  router.write("PUT /shows/:show/inbox/:note", mark_read)
}

type FollowedLights = List<Light> where it.size <= 5_000, "can have at most 5,000 lights"
data FollowList is Json { scenes: List<Text> = [], lights: FollowedLights = [] }

fn set_follows(caller: SignedIn<Text>, request: Request, show: Str, list: FollowList) -> Response {
  database.write(request, caller, (state, tx) => {
    viewer = access.writer_for(state, tx, show)
    if not list.scenes.all(scene => state.scenes.has(viewer.key(scene))) {
      fail error.bad_request("This show has no such scene.", code: "unknown_scene")
    }

    follows = Follows { scenes: Set.of(list.scenes), lights: Set.of(list.lights) }
    state.follows.put(viewer.key(viewer.id), viewer.seal(follows))
    http.json_of(200, follows_reply(follows))
  })
}

fn show_follows(caller: SignedIn<Text>, request: Request, show: Str) -> FollowsReply {
  database.read(
    request,
    state => follows_reply(own_follows(state, access.viewer_for(state, caller, show))),
  )
}

data FollowsReply is Json { scenes: List<Text>, lights: List<Light> }

fn follows_reply(follows: Follows) -> FollowsReply {
  FollowsReply { scenes: follows.scenes.keys(), lights: follows.lights.keys() }
}

fn own_follows(state: State, viewer: Viewer) -> Follows {
  viewer.open(state.follows.get(viewer.key(viewer.id)) else return Follows {})
}

// `affected` has only the levels that this member follows.
data Notice is Json { note: NoteReply, affected: List<AffectedCue>, version: Text, is_unread: Bool }
data InboxReply is Json { notices: List<Notice>, next: Text? }

// An inbox isn't stored, so it always matches the cue list and the follows as they are now.
fn list_notices(caller: SignedIn<Text>, request: Request, show: Str, wanted: Wanted) -> Response {
  database.read(request, state => {
    viewer = access.viewer_for(state, caller, show)
    follows = own_follows(state, viewer)
    list = cue_list.load(state.cues, viewer)
    newest_first = state.notes.all_with_key(it => it.open_in_show, show).reversed()
    page = newest_first.page(wanted.from, wanted.limit, ((_, id), stored) => {
      note = viewer.open(stored)
      effect = list.proposal(note).effect(list.cues)
      if not follows.is_notified(list.cues, effect) { return none }
      affected = list.affected(follows.share(list.cues, effect))
      version = version_of(affected)
      receipt = state.receipts.get((show, viewer.id, id)).map(it => viewer.open(it))
      Notice {
        note: notes.note_reply(state, viewer, id, note),
        affected,
        version,
        is_unread: receipt?.version != version,
      }
    })

    http.json_of(200, InboxReply { notices: page.items, next: page.next })
  })
}

// This leaves out numbers and labels, so that renumbering doesn't make a notice unread.
fn version_of(affected: [AffectedCue]) -> Text {
  var hash = sha256.Sha256.new()
  for cue in affected { hash.add(json.encode((cue.cue.id, cue.changes))) }
  codec.hex(hash.digest()[..16])
}

data NewReceipt is Json { version: Version }

// The member names the version that they read, so a change that came after it still shows as
// unread.
fn mark_read(
  caller: SignedIn<Text>,
  request: Request,
  show: Str,
  note: Str,
  new: NewReceipt,
) -> Response {
  database.write(request, caller, (state, tx) => {
    viewer = access.writer_for(state, tx, show)
    _ = notes.find_open(state, viewer, note)
    state.receipts.put((show, viewer.id, note), viewer.seal(Receipt { version: new.version }))
    http.empty(204)
  })
}
