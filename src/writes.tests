// A sample of every write to a show, for the tests that each refuses a request that it only partly
// understands.
import server/scenarios { served_routes }
import ./stage { Rehearsal, cue_json, note_json, show_with_open_note, with_server }

// `route` is the method and the pattern. `body` is a JSON object.
pub data Sample { route: Text, path: Text, body: Text }

fn sample(route: Str, path: Str, body: Str = `{}`) -> Sample { Sample { route, path, body } }

// A request for each route, in an order in which they all succeed.
fn samples(lear: Rehearsal, note: Str) -> List<Sample> {
  (show, cue) = (lear.path, "{lear.path}/cues/{lear.cues[2]}")
  (other, id) = (lear.post_note(lear.cues[0], [(12, 90)]), stage.id_in(note))
  [
    sample("POST /shows", "/shows", `{"title":"Hamlet"}`),
    sample("PUT /shows/:show/company/:name", "{show}/company/cy", `{"role":"designer"}`),
    sample("DELETE /shows/:show/company/:name", "{show}/company/cy"),
    sample("POST /shows/:show/scenes", "{show}/scenes", `{"name":"Camp"}`),
    sample("PUT /shows/:show/scenes/:scene", "{show}/scenes/{lear.court}", `{"name":"Palace"}`),
    sample("POST /shows/:show/cues", "{show}/cues", cue_json("4", lear.dover, [])),
    sample("PATCH /shows/:show/cues/:cue", cue, `{"label":"Cliff"}`),
    sample("POST /shows/:show/cues/:cue/move", "{cue}/move", `{"number":0.5}`),
    sample("DELETE /shows/:show/cues/:cue", cue),
    sample("POST /shows/:show/renumber", "{show}/renumber", `{"first":10,"step":10}`),
    sample("PUT /shows/:show/follows", "{show}/follows", `{"lights":[12]}`),
    sample("PUT /shows/:show/inbox/:subject", "{show}/inbox/{id}", `{"version":"1"}`),
    sample("POST /shows/:show/notes", "{show}/notes", note_json(lear.cues[1], [(12, 5)])),
    sample("POST /shows/:show/notes/:note/thread", "{note}/thread", `{"text":"No"}`),
    sample("POST /shows/:show/notes/:note/confine", "{note}/confine"),
    sample("POST /shows/:show/notes/:note/apply", "{note}/apply"),
    sample("POST /shows/:show/notes/:note/withdraw", "{other}/withdraw"),
  ]
}

fn everything(lear: Rehearsal, note: Str) -> List<Text> {
  lists = ["company", "scenes", "cues", "follows", "inbox", "notes", "history"].map(
    it => "{lear.path}/{it}"
  )
  (lists + ["/shows", "{note}/thread"]).map(path => copy lear.ann.get(path).body)
}

// `spoil` returns wrong forms of a request. Each has to get 400 and change nothing, and the request
// itself then has to work.
pub fn check_every_write(spoil: fn(Sample) -> List<Sample>) {
  with_server(() => {
    (lear, note) = show_with_open_note()
    requests = samples(lear, note)
    writes =
      served_routes().filter(((method, path)) => method != "GET" and path.starts_with("/shows"))
    expect Set.of(requests.map(it => copy it.route))
      == Set.of(writes.map(((method, path)) => "{method} {path}"))

    var careless = List<Text>()
    for request in requests {
      method = request.route.cut(' ').0
      before = everything(lear, note)
      statuses = spoil(request).map(it => lear.ann.call(method, it.path, it.body).status())
      if statuses.any(status => status != 400) or everything(lear, note) != before {
        careless.push(request.route)
      } else {
        expect lear.ann.call(method, request.path, request.body).status() is 200 | 201 | 204
      }
    }

    expect careless == []
  })
}
