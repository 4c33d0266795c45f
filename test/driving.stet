// Helpers for the scripts that drive the built server. A script starts in an empty folder, with the
// program's path in PROGRAM, a free port in PORT, and its address in URL.
import exec
import json { Json }
import settings
import web

pub data LightLevel is Json { light: Int, level: Int }

// Starts the server, and waits until it says that it's ready.
pub fn start() -> exec.Child {
  program = settings.program("PROGRAM") else panic("PROGRAM isn't set")
  options = exec.Start { output: :pipe, error: :inherit, overrides: exec.any_environment() }
  :started(server) = exec.start(program, options) else panic("the server didn't start")
  if Exec.stream(server, :output)?.next() is none { panic("the server didn't start") }
  server
}

// This fails unless the status is a 2xx.
pub fn send(client: web.Client, method: Str, path: Url, body: Str = "") -> Text {
  request = web.Request {
    method,
    body: if body == "" { :empty } else { :bytes("application/json", body) },
    max_body: 256 << 20,
  }

  client.request(path, request).text()
}

pub fn timed(what: Str, client: web.Client, method: Str, path: Url, body: Str = "") -> Text {
  began = Clock.monotonic()
  reply = send(client, method, path, body)
  Console.print("{what}: {(Clock.monotonic() - began).ms()} ms, {reply.size} bytes")
  reply
}

pub fn within(limit: Duration, what: Str, client: web.Client, method: Str, path: Url) -> Text {
  began = Clock.monotonic()
  reply = timed(what, client, method, path)
  if Clock.monotonic() - began > limit { panic("{what} took over {limit}") }
  reply
}

pub fn create(client: web.Client, path: Url, body: Str) -> Text {
  json.parse(send(client, "POST", path, body)).at("id").text()
}

pub fn join(url: Url, name: Str) -> web.Client {
  guest = web.Client { site: web.site(url) }
  login = json.object().put("name", name).put("password", "a long password").finish()
  token = Text(json.parse(send(guest, "POST", "/join", login)).at("token").text())
  web.Client { ..guest, auth: web.bearer_from_secret(token, url) }
}

pub fn levels(first: Int, count: Size, level: Int) -> List<LightLevel> {
  List.filled_by(count, i => LightLevel { light: first + i, level })
}

pub fn check_count(reply: Str, part: Str, expected: Int) {
  if reply.count(part) != expected {
    panic("{part} came {reply.count(part)} times, not {expected}")
  }
}

pub fn follow(member: web.Client, show: Str, scenes: List<Text>, lights: List<Int>) {
  body = json.object().put("scenes", scenes).put("lights", lights).finish()
  _ = send(member, "PUT", "/shows/{show}/follows", body)
}

pub fn seat(ann: web.Client, show: Str, name: Str) {
  _ = send(ann, "PUT", "/shows/{show}/company/{name}", `{"role":"staff"}`)
}

// Inserts cues 1 to 2,000, and returns their ids. Each of the first 100 sets 1,000 lights of its
// own to 99, so together they set every light there is.
pub fn plot_every_light(
  ann: web.Client,
  show: Str,
  first_scene: Str,
  other_scene: Str,
) -> List<Text> {
  List.filled_by(2_000, at => {
    first = 1 + at * 1_000
    cue = json.object()
      .put("number", at + 1)
      .put("scene", if at == 0 { first_scene } else { other_scene })
      .put("levels", levels(first, (100_000 - first).clamp(0, 1_000), 99))
    create(ann, "/shows/{show}/cues", cue.finish())
  })
}

// Moves cue 1 to the end and back, so many times each way.
pub fn move_to_and_fro(ann: web.Client, show: Str, cue: Str, times: Int) {
  for _ in 0..times {
    for body in [`{"number":9999}`, `{"number":1}`] {
      _ = send(ann, "POST", "/shows/{show}/cues/{cue}/move", body)
    }
  }
}

pub fn post_note(ann: web.Client, show: Str, cue: Str, light: Int, level: Int) -> Text {
  note = json.object().put("cue", cue).put("text", "Down").put("levels", levels(light, 1, level))
  create(ann, "/shows/{show}/notes", note.finish())
}
