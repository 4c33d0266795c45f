// The routes for a show's scenes. Cues and followers refer to a scene by its id, so it can be
// renamed.
import error
import json { Json }
import server/http { Created, Reply, Request, Response, SignedIn }
import server/verbs { Verbs }
import ./access
import ./state { database, Name, Scene }

pub fn add_routes(edit router: http.Router<Text>) {
  router.write("POST /shows/:show/scenes", add_scene)
  router.read("GET /shows/:show/scenes", list_scenes)
  router.write("PUT /shows/:show/scenes/:scene", rename_scene)
}

data NewScene is Json { name: Name }
data SceneReply is Json { id: Text, name: Text }
data ScenesReply is Json { scenes: List<SceneReply> }

fn add_scene(caller: SignedIn<Text>, request: Request, show: Str, new: NewScene) -> Response {
  database.write(request, caller, (state, tx) => {
    designer = access.designer_for(state, tx, show)
    id = tx.new_id()
    state.scenes.insert(designer.key(id), designer.seal(Scene { name: new.name }))
    Created(SceneReply { id, name: new.name }).respond()
  })
}

fn list_scenes(caller: SignedIn<Text>, request: Request, show: Str) -> ScenesReply {
  database.read(request, state => {
    viewer = access.viewer_for(state, caller, show)
    scenes = state.scenes.all()
      .under(show)
      .map(row => SceneReply { id: row.key().1, name: viewer.open(row.value()).name })
    ScenesReply { scenes }
  })
}

fn rename_scene(
  caller: SignedIn<Text>,
  request: Request,
  show: Str,
  scene: Str,
  new: NewScene,
) -> Response {
  database.write(request, caller, (state, tx) => {
    designer = access.designer_for(state, tx, show)
    _ = error.found(state.scenes.get(designer.key(scene)))
    state.scenes.put(designer.key(scene), designer.seal(Scene { name: new.name }))
    http.json_of(200, SceneReply { id: scene, name: new.name })
  })
}
