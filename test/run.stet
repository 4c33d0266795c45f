// Runs the largest show that the quotas allow through the built server, on real sockets and files.
// It starts in an empty folder, with the program's path in PROGRAM, a free port in PORT, and its
// address in URL.
import exec
import json { Json }
import settings
import unix
import web

const cue_count = 2_000
const member_count = 200
const note_count = 200

// A note has lights 1 to 200. Each cue sets 800 others, which leaves just room for the restores.
const note_lights = 200
const cue_lights = 800

data LightLevel is Json { light: Int, level: Int }

// Starts the server, and waits until it says that it's ready.
fn start() -> exec.Child {
  program = settings.program("PROGRAM") else panic("PROGRAM isn't set")
  options = exec.Start { output: :pipe, error: :inherit, overrides: exec.any_environment() }
  :started(server) = exec.start(program, options) else panic("the server didn't start")
  if Exec.stream(server, :output)?.next() is none { panic("the server didn't start") }
  server
}

// This fails unless the status is a 2xx.
fn send(client: web.Client, method: Str, path: Url, body: Str = "") -> Text {
  request = web.Request {
    method,
    body: if body == "" { :empty } else { :bytes("application/json", body) },
    max_body: 64 << 20,
  }

  client.request(path, request).text()
}

fn timed(what: Str, client: web.Client, method: Str, path: Url, body: Str = "") -> Text {
  began = Clock.monotonic()
  reply = send(client, method, path, body)
  Console.print("{what}: {(Clock.monotonic() - began).ms()} ms, {reply.size} bytes")
  reply
}

fn create(client: web.Client, path: Url, body: Str) -> Text {
  json.parse(send(client, "POST", path, body)).at("id").text()
}

fn join(url: Url, name: Str) -> web.Client {
  guest = web.Client { site: web.site(url) }
  login = json.object().put("name", name).put("password", "a long password").finish()
  token = Text(json.parse(send(guest, "POST", "/join", login)).at("token").text())
  web.Client { ..guest, auth: web.bearer_from_secret(token, url) }
}

fn levels(first: Int, count: Size, level: Int) -> List<LightLevel> {
  List.filled_by(count, i => LightLevel { light: first + i, level })
}

fn check_count(reply: Str, part: Str, expected: Int) {
  if reply.count(part) != expected {
    panic("{part} came {reply.count(part)} times, not {expected}")
  }
}

// Makes a show whose cues set nothing and whose members all follow a note's lights, and applies the
// note. Returns the ids of the show and the note.
fn apply_to_everyone(ann: web.Client, staff: [web.Client]) -> (Text, Text) {
  show = create(ann, "/shows", `{"title":"Hamlet"}`)
  scene = create(ann, "/shows/{show}/scenes", `{"name":"Castle"}`)
  cues = List.filled_by(cue_count, at => {
    create(
      ann,
      "/shows/{show}/cues",
      json.object().put("number", at + 1).put("scene", scene).finish(),
    )
  })

  follows = json.object().put("lights", List.filled_by(note_lights, i => i + 1)).finish()
  _ = send(ann, "PUT", "/shows/{show}/follows", follows)
  for i, member in staff {
    _ = send(ann, "PUT", "/shows/{show}/company/staff{i}", `{"role":"staff"}`)
    _ = send(member, "PUT", "/shows/{show}/follows", follows)
  }

  body =
    json.object().put("cue", cues[0]).put("text", "Up").put("levels", levels(1, note_lights, 50))
  note = create(ann, "/shows/{show}/notes", body.finish())
  _ = timed("applying to everyone", ann, "POST", "/shows/{show}/notes/{note}/apply")
  (show, note)
}

fn version_json(holder: json.Node) -> Text {
  json.object().put("version", holder.at("version").text()).finish()
}

fn main() {
  url = settings.url("URL") else panic("URL isn't set")
  var server = start()
  ann = join(url, "ann")
  show = create(ann, "/shows", `{"title":"King Lear"}`)

  // The two scenes alternate, so a confined note needs a restore in every cue.
  scenes =
    [`{"name":"Heath"}`, `{"name":"Court"}`].map(body => create(ann, "/shows/{show}/scenes", body))
  cues = List.filled_by(cue_count, at => {
    cue = json.object()
      .put("number", at + 1)
      .put("scene", scenes[at % 2])
      .put("levels", levels(1_001, cue_lights, at % 100))
    create(ann, "/shows/{show}/cues", cue.finish())
  })

  notes = List.filled_by(note_count, _ => {
    note = json.object()
      .put("cue", cues[0])
      .put("text", "é".repeat(4_000))
      .put("levels", levels(1, note_lights, 77))
    create(ann, "/shows/{show}/notes", note.finish())
  })

  // Ann follows everything. The staff follow as many lights as they may, and no note touches those,
  // so their inboxes have to search every note to the end.
  _ = send(ann, "PUT", "/shows/{show}/follows", json.object().put("scenes", scenes).finish())
  untouched = json.object().put("lights", List.filled_by(5_000, i => 10_000 + i)).finish()
  staff = List.filled_by(member_count - 1, i => {
    member = join(url, "staff{i}")
    _ = send(ann, "PUT", "/shows/{show}/company/staff{i}", `{"role":"staff"}`)
    _ = send(member, "PUT", "/shows/{show}/follows", untouched)
    member
  })

  every_change = cue_count * note_lights
  check_count(timed("an empty inbox", staff[0], "GET", "/shows/{show}/inbox"), `"note"`, 0)

  // A notice this large ends its page early, and the next page has to go on from it.
  var from = ""
  for id in notes.reversed().first_items(2) {
    page = timed("a full inbox", ann, "GET", "/shows/{show}/inbox?from={from}")
    check_count(page, `"after":77`, every_change)
    check_count(page, "\"id\":\"{id}\"", 1)
    from = json.parse(page).at("next").text()
  }

  note: Url = "/shows/{show}/notes/{notes[0]}"
  check_count(timed("a note", ann, "GET", note), `"after":77`, every_change)
  check_count(timed("a thread", ann, "GET", "{note}/thread"), `"light"`, every_change - note_lights)
  _ = timed("a page of notes", ann, "GET", "/shows/{show}/notes?limit=200")
  _ = timed("a page of cues", ann, "GET", "/shows/{show}/cues?limit=200")
  _ = timed("renumbering", ann, "POST", "/shows/{show}/renumber", `{"first":10,"step":10}`)
  _ = timed("a new number", ann, "PATCH", "/shows/{show}/cues/{cues[0]}", `{"number":5}`)
  _ = send(ann, "POST", "{note}/confine")
  seen = version_json(json.parse(send(ann, "GET", note)).root())
  _ = timed("applying", ann, "POST", "{note}/apply", seen)
  (hamlet, applied) = apply_to_everyone(ann, staff)

  // The applied note is really on the disk, and only in its own scene.
  _ = exec.stop(server, :kill, 0s)
  server = start()
  check_count(
    timed("a look", ann, "GET", "/shows/{show}/cues/{cues[cue_count - 2]}/look"),
    `"level":77`,
    note_lights,
  )
  check_count(send(ann, "GET", "/shows/{show}/cues/{cues[cue_count - 1]}/look"), `"level":77`, 0)

  // So is each follower's notice, which the others' reading doesn't take away.
  for member in [ann, staff[staff.size - 1]] {
    inbox = timed("an applied notice", member, "GET", "/shows/{hamlet}/inbox")
    check_count(inbox, `"before":0,"after":50`, every_change)
    version = version_json(json.parse(inbox).at("notices").item(0))
    _ = timed("marking it", member, "PUT", "/shows/{hamlet}/inbox/{applied}", version)
    check_count(send(member, "GET", "/shows/{hamlet}/inbox"), `"note"`, 0)
  }

  // On Windows, :term is a kill.
  stopped = exec.stop(server, :term, 10s)
  if stopped is not :exited(0) and Process.system() is not :windows {
    panic("the server didn't stop cleanly")
  }
}
