// Tests of the whole server, which cover every route.
import json
import server/access_test { Customer }
import server/request_search
import server/scenarios { kill, start }
import ./stage { add_scene, cue_json, found_show, log_in, note_json, sign_up, with_server }

test "a show is founded once for each idempotency key, even across a crash" with scenarios {
  with_server(() => {
    ann = sign_up("ann").with_header("idempotency-key", "k")
    id = ann.post("/shows", `{"title":"King Lear"}`).text_at("id")
    kill()
    start([])
    expect ann.post("/shows", `{"title":"King Lear"}`).text_at("id") == id
    expect ann.get("/shows").int_at("shows.size") == 1
    expect log_in("ann").post("/shows", `{"title":" "}`).status() == 400
  })
}

// A customer is one show's company.
fn set_up_customer(name: Str) -> Customer {
  (designer, staff, spare) = (sign_up(name), sign_up("{name}-staff"), sign_up("{name}-spare"))
  show = found_show(designer, "{name} play")
  expect designer.put("{show}/company/{name}-staff", `{"role":"staff"}`).status() == 200
  expect designer.put("{show}/company/{name}-spare", `{"role":"designer"}`).status() == 200
  (first, second) =
    (add_scene(designer, show, "{name} one"), add_scene(designer, show, "{name} two"))
  cue = designer.post("{show}/cues", cue_json("1", first, [])).text_at("id")
  expect designer.patch("{show}/cues/{cue}", cue_json("1", first, [(1, 30), (2, 80)])).status()
    == 200
  _ = designer.post("{show}/cues", stage.confined(cue_json("2", second, []))).text_at("id")
  note = designer.post("{show}/notes", note_json(cue, [(1, 60), (3, 10)])).text_at("id")
  thread = "{show}/notes/{note}/thread"
  objection = staff.post(thread, json.object().put("text", "{name} objects").finish()).text_at("id")
  reply = json.object().put("text", "{name} replies").put("reply_to", objection).finish()
  expect designer.post(thread, reply).status() == 201
  for member in [designer, staff, spare] {
    expect member.put("{show}/follows", "\{\"scenes\":[\"{second}\"],\"lights\":[1]}").status()
      == 200
  }

  applied = "{show}/notes/" + designer.post("{show}/notes", note_json(cue, [(1, 40)])).text_at("id")
  seen = stage.version_json(designer.get(applied).text_at("version"))
  expect designer.post("{applied}/apply", seen).status() == 200

  third = stage.confined(cue_json("3", second, [(1, 20)]), false)
  expect designer.post("{show}/cues", third).status() == 201
  entry = staff.get("{show}/inbox").text_at("notices.0.edit.id")
  for subject in [entry, note] {
    expect staff.put("{show}/inbox/{subject}", stage.version_json("another")).status() == 204
  }

  from = staff.get("{show}/cues?limit=1").text_at("next")
  expect staff.get("{show}/cues?from={from}").status() == 200
  expect staff.get("{show}/history?cue={cue}&light=1").int_at("entries.size") == 2
  expect designer.post("{show}/cues/{cue}/move", `{"number":2.5}`).status() == 200

  Customer {
    people: [designer, staff],
    leavers: [(spare, designer.new_request("DELETE", "{show}/company/{name}-spare", ""))],
  }
}

test "each route keeps shows apart" with scenarios {
  set_time_limit(5m)

  // People work on several shows, so a designer may add any account to their own by its name.
  access_test.run(with_server, set_up_customer, [
    :shared_input("PUT /shows/:show/company/:name", "name"),
  ])
}

test "no sequence of requests breaks a rule" (seed: request_search.Seed) with scenarios {
  request_search.run(with_server, seed, set_up_customer)
}
