// No route that changes a show may act on a request that it only partly understands.
import server/scenarios { served_routes }
import ./stage {
  Rehearsal, cue_json, note_json, show_of_three_cues, show_with_open_note, version_json,
  with_server,
}

with scenarios

// `route` is the method and the pattern. `body` is a JSON object.
data Sample { route: Text, path: Text, body: Text }

fn sample(route: Str, path: Str, body: Str = `{}`) -> Sample { Sample { route, path, body } }

// A request for each route, in an order in which they all succeed.
fn samples(lear: Rehearsal, note: Str) -> List<Sample> {
  (show, cue) = (lear.path, "{lear.path}/cues/{lear.cues[2]}")
  (other, id) = (lear.post_note(lear.cues[0], [(12, 90)]), stage.id_in(note))
  [
    sample("POST /shows", "/shows", `{"title":"Hamlet"}`),
    sample("PUT /shows/:show/company/:name", "{show}/company/cy", `{"role":"designer"}`),
    sample("DELETE /shows/:show/company/:name", "{show}/company/cy"),
    sample("POST /shows/:show/scenes", "{show}/scenes", `{"name":"Camp"}`),
    sample("PUT /shows/:show/scenes/:scene", "{show}/scenes/{lear.court}", `{"name":"Palace"}`),
    sample("POST /shows/:show/cues", "{show}/cues", cue_json("4", lear.dover, [])),
    sample("PATCH /shows/:show/cues/:cue", cue, `{"label":"Cliff"}`),
    sample("POST /shows/:show/cues/:cue/move", "{cue}/move", `{"number":0.5}`),
    sample("DELETE /shows/:show/cues/:cue", cue),
    sample("POST /shows/:show/renumber", "{show}/renumber", `{"first":10,"step":10}`),
    sample("PUT /shows/:show/follows", "{show}/follows", `{"lights":[12]}`),
    sample("PUT /shows/:show/inbox/:subject", "{show}/inbox/{id}", `{"version":"1"}`),
    sample("POST /shows/:show/notes", "{show}/notes", note_json(lear.cues[1], [(12, 5)])),
    sample("POST /shows/:show/notes/:note/thread", "{note}/thread", `{"text":"No"}`),
    sample("POST /shows/:show/notes/:note/confine", "{note}/confine"),
    sample("POST /shows/:show/notes/:note/apply", "{note}/apply"),
    sample("POST /shows/:show/notes/:note/withdraw", "{other}/withdraw"),
  ]
}

// The object with an unknown field, broken in several ways, and other things in its place.
fn spoiled(body: Str) -> List<Text> {
  unclosed = body.trim_suffix("}")
  comma = if body == `{}` { "" } else { "," }
  [
    "{unclosed}{comma}\"unknown\":true}",
    unclosed,
    body + body,
    "[{body}]",
    "[]",
    "null",
    " ",
    "a=1",
  ]
}

fn everything(lear: Rehearsal, note: Str) -> List<Text> {
  lists = ["company", "scenes", "cues", "follows", "inbox", "notes", "history"].map(
    it => "{lear.path}/{it}"
  )
  (lists + ["/shows", "{note}/thread"]).map(path => copy lear.ann.get(path).body)
}

// `spoil` returns wrong forms of a request. Each has to get 400 and change nothing, and the request
// itself then has to work.
fn check_every_write(spoil: fn(Sample) -> List<Sample>) {
  with_server(() => {
    (lear, note) = show_with_open_note()
    requests = samples(lear, note)
    writes =
      served_routes().filter(((method, path)) => method != "GET" and path.starts_with("/shows"))
    expect Set.of(requests.map(it => copy it.route))
      == Set.of(writes.map(((method, path)) => "{method} {path}"))

    var careless = List<Text>()
    for request in requests {
      method = request.route.cut(' ').0
      before = everything(lear, note)
      statuses = spoil(request).map(it => lear.ann.call(method, it.path, it.body).status())
      if statuses.any(status => status != 400) or everything(lear, note) != before {
        careless.push(request.route)
      } else {
        expect lear.ann.call(method, request.path, request.body).status() is 200 | 201 | 204
      }
    }

    expect careless == []
  })
}

test "every route that changes a show refuses a body with anything wrong, and changes nothing" {
  check_every_write(request => spoiled(request.body).map(body => Sample { ..request, body }))
}

type ParameterName = Text where 1 <= it.size <= 20
type ParameterValue = Text where it.size <= 20

test "every route that changes a show refuses any query parameter, and changes nothing" (
  name: ParameterName,
  value: ParameterValue,
) {
  (key, setting) = (name.percent_encode(), value.percent_encode())

  // The last two are known to the reads.
  queries: List<Text> = [key, "{key}={setting}", "&{key}=", "={key}", "limit=1", "from="]
  check_every_write(request => queries.flat_map(query => {
    paths: List<Text> = [request.path, request.path.replace("/shows", "/%73hows")]
    paths.map(path => Sample { ..request, path: "{path}?{query}" })
  }))
}

test "an edit that's confined in its query is refused, and not made unconfined" {
  with_server(() => {
    lear = show_of_three_cues()
    path = "{lear.cue_path(0)}?is_confined=true"
    expect lear.ann.delete(path).status() == 400
    expect lear.ann.patch(path, `{"levels":[{"light":12,"level":70}]}`).status() == 400
    expect lear.settings() == ["12@30", "", "12@50"]
    expect lear.history() == ["insert 3 ann", "insert 2 ann", "insert 1 ann"]
    expect lear.inbox(lear.bo).is_empty()

    expect lear.ann.call("DELETE", lear.cue_path(0), `{"is_confined":true}`).status() == 204
    expect lear.settings() == ["12@30", "12@50"] and lear.inbox(lear.bo).is_empty()
  })
}

test "a note isn't applied with its version in the query, though a read ignores its query" {
  with_server(() => {
    (lear, note) = show_with_open_note()
    version = lear.ann.get(note).text_at("version")
    _ = lear.insert_cue("2.5", lear.dover, [])
    expect lear.ann.post("{note}/apply?version={version}", "").status() == 400
    stale = lear.ann.post("{note}/apply", version_json(version))
    expect stale.status() == 409 and stale.text_at("error") == "stale_note"
    expect lear.ann.get(note).text_at("note.status") == "open"
    expect lear.ann.get("{lear.path}/cues?x=1").status() == 200
  })
}

test "a query is refused where an unknown field is, and an empty one has nothing to refuse" {
  with_server(() => {
    lear = show_of_three_cues()
    (path, body) = ("{lear.path}/scenes", `{"name":"Camp"}`)
    for client in [lear.bo, stage.sign_up("ed"), scenarios.anonymous()] {
      (by_query, by_field) =
        (client.post("{path}?x=1", body), client.post(path, `{"name":"Camp","x":1}`))
      expect by_query.status() == by_field.status()
      expect by_query.text_at("error") == by_field.text_at("error")
    }

    expect lear.ann.post("{path}?", body).status() == 201
    expect lear.ann.post("/logout?x=1", "").status() == 204
  })
}
