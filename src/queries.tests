import server/scenarios
import ./stage { show_of_three_cues, show_with_open_note, version_json, with_server }
import ./writes { check_every_write, Sample }

with scenarios

type ParameterName = Text where 1 <= it.size <= 20
type ParameterValue = Text where it.size <= 20

test "every route that changes a show refuses any query parameter, and changes nothing" (
  name: ParameterName,
  value: ParameterValue,
) {
  (key, setting) = (name.percent_encode(), value.percent_encode())

  // The last two are known to the reads.
  queries: List<Text> = [key, "{key}={setting}", "&{key}=", "={key}", "limit=1", "from="]
  check_every_write(request => queries.flat_map(query => {
    paths: List<Text> = [request.path, request.path.replace("/shows", "/%73hows")]
    paths.map(path => Sample { ..request, path: "{path}?{query}" })
  }))
}

test "an edit that's confined in its query is refused, and not made unconfined" {
  with_server(() => {
    lear = show_of_three_cues()
    path = "{lear.cue_path(0)}?is_confined=true"
    expect lear.ann.delete(path).status() == 400
    expect lear.ann.patch(path, `{"levels":[{"light":12,"level":70}]}`).status() == 400
    expect lear.settings() == ["12@30", "", "12@50"]
    expect lear.history() == ["insert 3 ann", "insert 2 ann", "insert 1 ann"]
    expect lear.inbox(lear.bo).is_empty()

    expect lear.ann.call("DELETE", lear.cue_path(0), `{"is_confined":true}`).status() == 204
    expect lear.settings() == ["12@30", "12@50"] and lear.inbox(lear.bo).is_empty()
  })
}

test "a note isn't applied with its version in the query, though a read ignores its query" {
  with_server(() => {
    (lear, note) = show_with_open_note()
    version = lear.ann.get(note).text_at("version")
    _ = lear.insert_cue("2.5", lear.dover, [])
    expect lear.ann.post("{note}/apply?version={version}", "").status() == 400
    stale = lear.ann.post("{note}/apply", version_json(version))
    expect stale.status() == 409 and stale.text_at("error") == "stale_note"
    expect lear.ann.get(note).text_at("note.status") == "open"
    expect lear.ann.get("{lear.path}/cues?x=1").status() == 200
  })
}

test "a query is refused where an unknown field is, and an empty one has nothing to refuse" {
  with_server(() => {
    lear = show_of_three_cues()
    (path, body) = ("{lear.path}/scenes", `{"name":"Camp"}`)
    for client in [lear.bo, stage.sign_up("ed"), scenarios.anonymous()] {
      (by_query, by_field) =
        (client.post("{path}?x=1", body), client.post(path, `{"name":"Camp","x":1}`))
      expect by_query.status() == by_field.status()
      expect by_query.text_at("error") == by_field.text_at("error")
    }

    expect lear.ann.post("{path}?", body).status() == 201
    expect lear.ann.post("/logout?x=1", "").status() == 204
  })
}
