// The scene is played with and without the work on King Lear, and nobody outside its company may be
// sent anything different. Every id in a scene is tried in every route, so keep this one small.
import server/scenarios
import server/two_worlds
import ./stage { add_scene, cue_json, found_show, note_json, sign_up, with_server }

test "a rival who has left a show can't tell what happens in it" with scenarios {
  set_time_limit(5m)
  two_worlds.run(with_server, worlds => {
    (ann, bo) = (sign_up("ann"), sign_up("bo"))
    (lear, hamlet) = (found_show(ann, "Lear"), found_show(bo, "Hamlet"))
    (heath, castle) = (add_scene(ann, lear, "Heath"), add_scene(bo, hamlet, "Castle"))
    expect ann.put("{lear}/company/bo", `{"role":"staff"}`).status() == 200
    for show in [lear, hamlet] {
      expect bo.put("{show}/follows", `{"lights":[1]}`).status() == 200
    }

    expect ann.delete("{lear}/company/bo").status() == 204

    _ = worlds.secretly(owner: ann, outsiders: [bo], () => {
      cue = ann.post("{lear}/cues", cue_json("1", heath, [(1, 30)])).text_at("id")
      note = ann.post("{lear}/notes", note_json(cue, [(1, 60)])).text_at("id")
      ann.post("{lear}/notes/{note}/thread", `{"text":"No"}`)
    })

    // The rival's own cue has the same number and light as the secret one.
    expect bo.post("{hamlet}/cues", cue_json("1", castle, [(1, 10)])).status() == 201
  })
}
