import tasks
import server/scenarios
import ./stage { levels, show_of_two_lights, with_server }

with scenarios

fn reply_json(parent: Str) -> Text {
  json.object().put("text", "Agreed").put("reply_to", parent).finish()
}

test "an objection and its reply are threaded under the note, with the restores" {
  with_server(() => {
    lear = show_of_two_lights()
    note = lear.post_note(lear.cues[1], [(1, 60), (2, 10)])
    objection = lear.bo.post("{note}/thread", `{"text":"The hovel has to stay dim."}`).text_at("id")
    expect lear.ann.post("{note}/thread", reply_json(objection)).status() == 201

    thread = lear.cy.get("{note}/thread")
    expect thread.text_at("posts.0.kind") == "objection"
      and thread.text_at("posts.0.author") == "bo"
    expect thread.text_at("posts.1.kind") == "reply"
      and thread.text_at("posts.1.reply_to") == objection
    expect thread.int_at("restores.size") == 1
      and thread.text_at("restores.0.cue.id") == lear.cues[3]
    expect thread.json_at("restores.0.levels") == levels([(1, 30)])
  })
}

test "the restores go in a cue that's inserted right after the scene" {
  with_server(() => {
    lear = show_of_two_lights()
    note = lear.post_note(lear.cues[1], [(1, 60)])
    inserted = lear.insert_cue("3.5", lear.hovel, [])
    thread = lear.bo.get("{note}/thread")
    expect thread.int_at("restores.size") == 1 and thread.text_at("restores.0.cue.id") == inserted
  })
}

test "a reply stays in its own thread, and a closed note's thread is kept but takes no more" {
  with_server(() => {
    lear = show_of_two_lights()
    (note, other) =
      (lear.post_note(lear.cues[1], [(1, 60)]), lear.post_note(lear.cues[1], [(2, 5)]))
    objection = lear.bo.post("{note}/thread", `{"text":"No."}`).text_at("id")
    expect lear.ann.post("{other}/thread", reply_json(objection)).text_at("error") == "unknown_post"

    expect lear.ann.post("{note}/withdraw", "").status() == 200
    expect lear.ann.post("{note}/thread", reply_json(objection)).text_at("error") == "note_closed"
    thread = lear.bo.get("{note}/thread")
    expect thread.int_at("posts.size") == 1 and thread.int_at("restores.size") == 0
  })
}

test "whatever fails, an acknowledged objection is kept and a retry doesn't repeat it" {
  with_server(() => {
    lear = show_of_two_lights()
    path = lear.post_note(lear.cues[1], [(1, 60)]) + "/thread"
    objectors = [lear.bo, lear.cy].map(member => member.with_header("idempotency-key", "k"))
    replies = simulate(() => tasks.map_index(2, i => objectors[i].post(path, `{"text":"No."}`)))
    for reply in replies {
      if reply.end is :status(201) { expect lear.ann.get(path).contains(reply.text_at("id")) }
    }

    for objector in objectors { expect objector.post(path, `{"text":"No."}`).status() == 201 }
    expect lear.ann.get(path).int_at("posts.size") == 2
  })
}
