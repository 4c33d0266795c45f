// An inbox with 400 notices of the largest move, before and after its cue is cut, on the built
// server.
import exec
import json
import settings
import web
import ../test/driving {
  check_count, create, follow, join, move_to_and_fro, plot_every_light, post_note, seat, send,
  start, within,
}

fn check_has_just_note(bo: web.Client, show: Str, note: Str) {
  for query in ["limit=1", ""] {
    inbox = within(5s, "his inbox after the cut", bo, "GET", "/shows/{show}/inbox?{query}")
    for part in [
      "\"id\":\"{note}\"",
      `"version"`,
      `"after"`,
      `"light":5000,"before":99,"after":1}`,
    ] {
      check_count(inbox, part, 1)
    }

    check_count(inbox, `"number":2000.000`, 2)  // the note's cue, and the affected one
    check_count(inbox, `"next"`, 0)
  }
}

fn main() {
  url = settings.url("URL") else panic("URL isn't set")
  var server = start()
  (ann, bo) = (join(url, "ann"), join(url, "bo"))
  show = create(ann, "/shows", `{"title":"King Lear"}`)
  scene = create(ann, "/shows/{show}/scenes", `{"name":"Heath"}`)
  cues = plot_every_light(ann, show, scene, scene)
  seat(ann, show, "bo")
  follow(bo, show, [], [5_000])
  move_to_and_fro(ann, show, cues[0], 200)

  inbox = within(5s, "Bo's inbox", bo, "GET", "/shows/{show}/inbox?limit=200")
  check_count(inbox, `"version"`, 200)
  check_count(inbox, `"changes"`, 200)
  check_count(inbox, "\"id\":\"{cues[0]}\"", 2 * 200)  // the edit's cue, and the affected one
  newest = json.parse(inbox).at("notices").item(0).at("affected").item(0).at("changes").json()
  check_count(newest, `[{"light":5000,"before":99,"after":0}]`, 1)

  _ = send(ann, "DELETE", "/shows/{show}/cues/{cues[0]}")
  note = post_note(ann, show, cues[1_999], 5_000, 1)
  check_has_just_note(bo, show, note)
  _ = exec.stop(server, :term, 10s)
  server = start()
  check_has_just_note(bo, show, note)
  _ = exec.stop(server, :kill, 0s)
}
