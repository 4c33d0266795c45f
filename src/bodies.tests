import server/scenarios
import ./stage { show_with_open_note, with_server }
import ./writes { check_every_write, Sample }

with scenarios

// The object with an unknown field, broken in several ways, and other things in its place.
fn spoiled(body: Str) -> List<Text> {
  unclosed = body.trim_suffix("}")
  comma = if body == `{}` { "" } else { "," }
  [
    "{unclosed}{comma}\"unknown\":true}",
    unclosed,
    body + body,
    "[{body}]",
    "[]",
    "null",
    " ",
    "a=1",
  ]
}

test "every route that changes a show refuses a body with anything wrong, and changes nothing" {
  check_every_write(request => spoiled(request.body).map(body => Sample { ..request, body }))
}

test "a body that asks for something else is refused, and the note stays as it was" {
  with_server(() => {
    (lear, note) = show_with_open_note()
    expect lear.ann.post("{note}/apply", `{"is_confined":true}`).status() == 400
    expect lear.ann.post("{note}/apply", `{`).status() == 400
    expect lear.ann.post("{note}/confine", `{"is_confined":false}`).status() == 400
    expect lear.ann.post("{note}/withdraw", `{"text":"no"}`).status() == 400
    reply = lear.ann.get(note)
    expect reply.text_at("note.status") == "open" and reply.json_at("note.is_confined") == "false"
    expect lear.levels_of_light_12() == [30, 30, 50]

    expect lear.ann.post("{note}/apply", `{}`).status() == 200
    expect lear.levels_of_light_12() == [70, 70, 50]
  })
}
