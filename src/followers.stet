// The routes for the scenes and the lights that a member follows.
import error
import json { Json }
import server/http { Request, Response, SignedIn }
import server/verbs { Verbs }
import ./access { Viewer }
import ./following { Follows }
import ./state { contents, database, State }
import ./tracking { Light }

pub fn add_routes(edit router: http.Router<Text>) {
  router.write("PUT /shows/:show/follows", set_follows)
  router.read("GET /shows/:show/follows", show_follows)
}

type FollowedLights = List<Light> where it.size <= 5_000, "can have at most 5,000 lights"
data FollowList is Json { scenes: List<Text> = [], lights: FollowedLights = [] }

fn set_follows(caller: SignedIn<Text>, request: Request, show: Str, list: FollowList) -> Response {
  database.write(request, caller, (state, tx) => {
    viewer = access.writer_for(state, tx, show)
    if not list.scenes.all(scene => state.scenes.has(viewer.key(scene))) {
      fail error.bad_request("This show has no such scene.", code: "unknown_scene")
    }

    follows = Follows { scenes: Set.of(list.scenes), lights: Set.of(list.lights) }
    state.follows.put(viewer.key(viewer.id), viewer.seal(follows))
    http.json_of(200, follows_reply(follows))
  })
}

fn show_follows(caller: SignedIn<Text>, request: Request, show: Str) -> FollowsReply {
  database.read(
    request,
    state => follows_reply(own_follows(state, access.viewer_for(state, caller, show))),
  )
}

data FollowsReply is Json { scenes: List<Text>, lights: List<Light> }

fn follows_reply(follows: Follows) -> FollowsReply {
  FollowsReply { scenes: follows.scenes.keys(), lights: follows.lights.keys() }
}

pub spec fn stored_follows(state: State, viewer: Viewer) -> Follows {
  stored = state.follows.row((viewer.show(), viewer.id)) else return Follows {}
  contents(stored)
}

pub fn own_follows(state: State, viewer: Viewer) -> Follows {
  claim identical(result, stored_follows(state, viewer))

  viewer.open(state.follows.get(viewer.key(viewer.id)) else return Follows {})
}
