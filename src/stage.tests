// Helpers for the tests that run the whole server on a simulated network, disk and clock.
import json
import server/scenarios { Reply, TestClient, anonymous, as_user }
import ./main

pub fn with_server(scenario: fn()) { scenarios.run(main.main, scenario) }

pub fn sign_up(name: Str) -> TestClient { enter("/join", name) }
pub fn log_in(name: Str) -> TestClient { enter("/login", name) }

fn enter(path: Str, name: Str) -> TestClient {
  as_user(name).with_login(anonymous().post(path, "name={name}&password={name}+password", :form))
}

// Returns the new show's path.
pub fn found_show(designer: TestClient, title: Str) -> Text {
  "/shows/" + designer.post("/shows", json.object().put("title", title).finish()).text_at("id")
}

pub fn add_scene(designer: TestClient, show: Str, name: Str) -> Text {
  designer.post("{show}/scenes", json.object().put("name", name).finish()).text_at("id")
}

pub fn id_in(path: Str) -> Text { path.cut_last('/').1 else panic("a path has a slash") }

// The JSON for pairs of a light and its level.
pub fn levels(pairs: [(Int, Int)]) -> Text {
  "[" + pairs.map(((light, level)) => "\{\"light\":{light},\"level\":{level}}").join(",") + "]"
}

pub fn cue_json(number: Str, scene: Str, pairs: [(Int, Int)]) -> Text {
  "\{\"number\":{number},\"scene\":\"{scene}\",\"levels\":{levels(pairs)}}"
}

// The same JSON object, with `is_confined`.
pub fn confined(body: Str, is_confined: Bool = true) -> Text {
  "{body.trim_suffix("}")},\"is_confined\":{is_confined}}"
}

// A show that Ann designs, with Bo and Cy on its staff. The scenes and cues are ids.
pub data Rehearsal {
  path: Text,
  ann: TestClient,
  bo: TestClient,
  cy: TestClient,
  court: Text,
  heath: Text,
  hovel: Text,
  dover: Text,
  cues: List<Text> = [],
}

// The company and the scenes, with no cues yet.
pub fn assemble() -> Rehearsal { assemble_with(sign_up("ann"), sign_up("bo"), sign_up("cy")) }

pub fn assemble_with(ann: TestClient, bo: TestClient, cy: TestClient) -> Rehearsal {
  path = found_show(ann, "King Lear")
  for name in ["bo", "cy"] {
    expect ann.put("{path}/company/{name}", `{"role":"staff"}`).status() == 200
  }

  (court, heath) = (add_scene(ann, path, "Court"), add_scene(ann, path, "Heath"))
  (hovel, dover) = (add_scene(ann, path, "Hovel"), add_scene(ann, path, "Dover"))
  Rehearsal { path, ann, bo, cy, court, heath, hovel, dover }
}

// The cues of `samples.five_cues`, which nobody follows:
//   1  court  light 1 at 30
//   2  heath
//   3  heath  light 2 at 80
//   4  hovel
//   5  dover  light 1 at 30
pub fn show_of_two_lights() -> Rehearsal {
  lear = assemble()
  cues: List<Text> = [
    lear.insert_cue("1", lear.court, [(1, 30)]),
    lear.insert_cue("2", lear.heath, []),
    lear.insert_cue("3", lear.heath, [(2, 80)]),
    lear.insert_cue("4", lear.hovel, []),
    lear.insert_cue("5", lear.dover, [(1, 30)]),
  ]
  Rehearsal { ..lear, cues }
}

// One light, and one cue in each scene:
//   1  heath  light 12 at 30
//   2  hovel                  Bo follows it
//   3  dover  light 12 at 50  Cy follows it
pub fn show_of_three_cues() -> Rehearsal { with_three_cues(assemble()) }

pub fn with_three_cues(take lear: Rehearsal) -> Rehearsal {
  lear.cues = [
    lear.insert_cue("1", lear.heath, [(12, 30)]),
    lear.insert_cue("2", lear.hovel, []),
    lear.insert_cue("3", lear.dover, [(12, 50)]),
  ]
  lear.follow(lear.bo, [lear.hovel], [])
  lear.follow(lear.cy, [lear.dover], [])
  lear
}

// `show_of_three_cues`, with the path of a note that proposes 70 in cue 1.
pub fn show_with_open_note() -> (Rehearsal, Text) {
  lear = show_of_three_cues()
  note = lear.post_note(lear.cues[0], [(12, 70)])
  (lear, note)
}

// One light, and a scene that resumes after another:
//   1  heath  light 12 at 30
//   2  hovel                  Bo follows it
//   3  hovel
//   4  heath
//   5  dover  light 12 at 50  Cy follows it
pub fn show_whose_scene_resumes() -> Rehearsal {
  var lear = assemble()
  lear.cues = [
    lear.insert_cue("1", lear.heath, [(12, 30)]),
    lear.insert_cue("2", lear.hovel, []),
    lear.insert_cue("3", lear.hovel, []),
    lear.insert_cue("4", lear.heath, []),
    lear.insert_cue("5", lear.dover, [(12, 50)]),
  ]
  lear.follow(lear.bo, [lear.hovel], [])
  lear.follow(lear.cy, [lear.dover], [])
  lear
}

// The level in each cue, for the shows that have only light 12.
pub fn Rehearsal.levels_of_light_12(self) -> List<Int> {
  @cues.map(cue => @ann.get("{@path}/cues/{cue}/look").int_at("levels.0.level"))
}

pub fn Rehearsal.insert_cue(self, number: Str, scene: Str, pairs: [(Int, Int)]) -> Text {
  @ann.post("{@path}/cues", cue_json(number, scene, pairs)).text_at("id")
}

pub fn Rehearsal.cue_path(self, at: Size) -> Text { "{@path}/cues/{@cues[at]}" }

// Returns the status.
pub fn Rehearsal.set_levels(self, at: Size, pairs: [(Int, Int)]) -> Int {
  @ann.patch(@cue_path(at), "\{\"levels\":{levels(pairs)}}").status()
}

pub fn Rehearsal.move(self, at: Size, number: Str) -> Reply {
  @ann.post("{@cue_path(at)}/move", "\{\"number\":{number}}")
}

// What each cue sets, as in "7@20 12@0".
pub fn Rehearsal.settings(self) -> List<Text> {
  json.parse(@ann.get("{@path}/cues").body).at("cues").items().map(cue => {
    cue.at("levels").items().map(it => "{it.at("light").int()}@{it.at("level").int()}").join(" ")
  })
}

pub fn Rehearsal.look(self, cue: Str) -> Text {
  @bo.get("{@path}/cues/{cue}/look").json_at("levels")
}

pub fn note_json(cue: Str, pairs: [(Int, Int)]) -> Text {
  "\{\"cue\":\"{cue}\",\"text\":\"Brighter\",\"levels\":{levels(pairs)}}"
}

// Returns the new note's path.
pub fn Rehearsal.post_note(self, cue: Str, pairs: [(Int, Int)]) -> Text {
  "{@path}/notes/" + @ann.post("{@path}/notes", note_json(cue, pairs)).text_at("id")
}

pub fn version_json(version: Str) -> Text { json.object().put("version", version).finish() }

pub fn Rehearsal.follow(self, member: TestClient, scenes: List<Text>, lights: List<Int>) {
  body = json.object().put("scenes", scenes).put("lights", lights).finish()
  expect member.put("{@path}/follows", body).status() == 200
}

// The summary of each notice in a member's inbox.
pub fn Rehearsal.inbox(self, member: TestClient) -> List<List<Text>> {
  reply = member.get("{@path}/inbox")
  List.filled_by(reply.int_at("notices.size"), at => summarize(reply, "notices.{at}."))
}

// The version of the newest notice in a member's inbox.
pub fn Rehearsal.newest_version(self, member: TestClient) -> Text {
  member.get("{@path}/inbox").text_at("notices.0.version")
}

// Whether the newest notice in a member's inbox is unread.
pub fn Rehearsal.is_unread(self, member: TestClient) -> Bool {
  json.parse(member.get("{@path}/inbox").body).at("notices").item(0).at("is_unread").bool()
}

// Marks a version of a notice as read. `subject` is the path of its note or its edit's entry.
// Returns the status, and any error's code, as in "204" or "409 note_closed".
pub fn Rehearsal.mark(self, member: TestClient, subject: Str, version: Str) -> Text {
  reply = member.put("{@path}/inbox/{id_in(subject)}", version_json(version))
  if reply.status() == 204 { "204" } else { "{reply.status()} {reply.text_at("error")}" }
}

pub fn Rehearsal.add_designer(self, name: Str) -> TestClient {
  member = sign_up(name)
  expect @ann.put("{@path}/company/{name}", `{"role":"designer"}`).status() == 200
  member
}

// The first page of the history, with each entry as its kind, number and author.
pub fn Rehearsal.history(self, query: Str = "") -> List<Text> {
  reply = @cy.get("{@path}/history?{query}")
  List.filled_by(reply.int_at("entries.size"), at => {
    number = reply.json_at("entries.{at}.number").trim_suffix(".000")
    "{reply.text_at("entries.{at}.kind")} {number} {reply.text_at("entries.{at}.author")}"
  })
}

// Returns its path.
pub fn Rehearsal.newest_entry(self) -> Text {
  "{@path}/history/" + @ann.get("{@path}/history").text_at("entries.0.id")
}

// A reply's affected cues, each as its number and its changes, such as "2 1:30>60 2:0>10".
pub fn summarize(reply: Reply, prefix: Str = "") -> List<Text> {
  List.filled_by(reply.int_at("{prefix}affected.size"), at => {
    var line = Text(reply.json_at("{prefix}affected.{at}.cue.number").trim_suffix(".000"))
    for i in 0..reply.int_at("{prefix}affected.{at}.changes.size") {
      change = "{prefix}affected.{at}.changes.{i}"
      (before, after) = (reply.int_at("{change}.before"), reply.int_at("{change}.after"))
      line.add(" {reply.int_at("{change}.light")}:{before}>{after}")
    }

    line
  })
}
