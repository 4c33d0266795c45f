// Runs the largest show that the quotas allow through the built server, on real sockets and files.
import exec
import json
import settings
import unix
import web
import ./driving { check_count, create, follow, join, levels, seat, send, start, timed }

const cue_count = 2_000
const member_count = 200
const note_count = 200

// A note has lights 1 to 200. Each cue sets 800 others, which leaves just room for the restores.
const note_lights = 200
const cue_lights = 800
const every_change = cue_count * note_lights

// The ids of a show and of what's in it, oldest first.
data Show { id: Text, cues: List<Text>, notes: List<Text> }

// Each of them follows these lights.
fn add_staff(ann: web.Client, staff: [web.Client], show: Str, lights: List<Int>) {
  for i, member in staff {
    seat(ann, show, "staff{i}")
    follow(member, show, [], lights)
  }
}

// Adds the staff to the show, and has everyone follow a note's lights.
fn follow_first_lights(ann: web.Client, staff: [web.Client], show: Str) {
  lights = List.filled_by(note_lights, i => i + 1)
  follow(ann, show, [], lights)
  add_staff(ann, staff, show, lights)
}

// Makes a show whose cues set nothing and whose members all follow a note's lights, and applies the
// note. Returns the ids of the show and the note.
fn apply_to_everyone(ann: web.Client, staff: [web.Client]) -> (Text, Text) {
  show = create(ann, "/shows", `{"title":"Hamlet"}`)
  scene = create(ann, "/shows/{show}/scenes", `{"name":"Castle"}`)
  cues = List.filled_by(cue_count, at => {
    create(
      ann,
      "/shows/{show}/cues",
      json.object().put("number", at + 1).put("scene", scene).finish(),
    )
  })

  follow_first_lights(ann, staff, show)
  body =
    json.object().put("cue", cues[0]).put("text", "Up").put("levels", levels(1, note_lights, 50))
  note = create(ann, "/shows/{show}/notes", body.finish())
  _ = timed("applying to everyone", ann, "POST", "/shows/{show}/notes/{note}/apply")
  (show, note)
}

// Every page of the cue list, and then the look of each cue.
fn read_cues(ann: web.Client, show: Str, cues: [Text]) -> List<Text> {
  var pages = List<Text>(), from = ""
  loop {
    page = send(ann, "GET", "/shows/{show}/cues?limit=200&from={from}")
    pages.push(page.cut_text(`"next"`).0)  // A move changes its cue's cursors.
    from = json.parse(page).at("next").opt_text() else break
  }

  pages + cues.map(cue => send(ann, "GET", "/shows/{show}/cues/{cue}/look"))
}

fn move_there_and_back(ann: web.Client, show: Str, cues: [Text]) {
  before = read_cues(ann, show, cues)
  for number in [cue_count + 1, 1] {
    began = Clock.monotonic()
    body = json.object().put("number", number).finish()
    _ = timed("a move", ann, "POST", "/shows/{show}/cues/{cues[0]}/move", body)
    if Clock.monotonic() - began > 3s { panic("a move took over 3 seconds") }
  }

  if read_cues(ann, show, cues) != before { panic("moving a cue back didn't undo its move") }
}

// Makes a show whose cues each set 15 of lights 201 to 600, and moves its first cue to the end and
// back. That cue then sets the lights that all of its members follow. Returns the show's id.
fn edit_for_everyone(ann: web.Client, staff: [web.Client]) -> Text {
  show = create(ann, "/shows", `{"title":"Macbeth"}`)
  scene = create(ann, "/shows/{show}/scenes", `{"name":"Heath"}`)
  began = Clock.monotonic()
  cues = List.filled_by(cue_count, at => {
    sets = levels(201 + at * 15 % 386, 15, at % 100)
    cue = json.object().put("number", at + 1).put("scene", scene).put("levels", sets)
    create(ann, "/shows/{show}/cues", cue.finish())
  })

  if Clock.monotonic() - began > 1m { panic("inserting the cues took over a minute") }
  move_there_and_back(ann, show, cues)
  follow_first_lights(ann, staff, show)
  body = json.object().put("levels", levels(1, note_lights, 50) + levels(201, 15, 0)).finish()
  _ = timed("editing for everyone", ann, "PATCH", "/shows/{show}/cues/{cues[0]}", body)
  show
}

fn full_cue(first: Int, is_confined: Bool = false) -> Text {
  json.object().put("levels", levels(first, 1_000, 99)).put("is_confined", is_confined).finish()
}

// The first cue trades 1,000 lights that no other cue sets for 1,000 more. Ann follows every scene.
fn make_largest_edit(ann: web.Client, show: Str, first_cue: Str) {
  cue: Url = "/shows/{show}/cues/{first_cue}"
  for first in [20_001, 21_001, 20_001] { _ = timed("an edit", ann, "PATCH", cue, full_cue(first)) }
  found = timed("a search of the history", ann, "GET", "/shows/{show}/history?light=21001")
  check_count(found, `"kind"`, 2)
  id = Text(json.parse(found).at("entries").item(0).at("id").text())
  entry = timed("its entry", ann, "GET", "/shows/{show}/history/{id}")
  check_count(entry, `"after"`, 2_000 * cue_count)
  inbox = timed("its notice", ann, "GET", "/shows/{show}/inbox")
  check_count(inbox, `"after"`, 2_000 * cue_count)
  version = version_json(json.parse(inbox).at("notices").item(0))
  _ = timed("marking it", ann, "PUT", "/shows/{show}/inbox/{id}", version)

  // Confining it would take 2,000 restores in every cue.
  request = web.Request {
    method: "PATCH",
    body: :bytes("application/json", full_cue(21_001, true)),
  }

  if ann.send(cue, request).status() != 409 { panic("restores that don't fit weren't refused") }
}

// The first 100 cues come to set every light there is, and the first goes to the end. So it takes
// 1,000 lights from every other cue, and inherits all the rest.
fn make_largest_move(ann: web.Client, follower: web.Client, show: Str) {
  page = json.parse(send(ann, "GET", "/shows/{show}/cues?limit=100"))
  cues = page.at("cues").items().map(cue => Text(cue.at("id").text()))
  for at, cue in cues {
    _ = send(ann, "PATCH", "/shows/{show}/cues/{cue}", full_cue(min(1 + at * 1_000, 99_000)))
  }

  _ = timed("the largest move", ann, "POST", "/shows/{show}/cues/{cues[0]}/move", `{"number":9999}`)
  history = json.parse(send(ann, "GET", "/shows/{show}/history?limit=1"))
  id = Text(history.at("entries").item(0).at("id").text())
  entry = timed("its entry", ann, "GET", "/shows/{show}/history/{id}")
  check_count(entry, `"before":99,"after":0`, 1_000 * (cue_count - 1))
  check_count(entry, `"before":0,"after":99`, 99_999 - 1_000)
  inbox = timed("its notice", follower, "GET", "/shows/{show}/inbox?limit=1")
  check_count(inbox, `"before":99,"after":0`, note_lights * (cue_count - 1))
}

fn version_json(holder: json.Node) -> Text {
  json.object().put("version", holder.at("version").text()).finish()
}

// Makes a show that's at its quotas of cues, open notes and members.
fn fill_show(ann: web.Client, staff: [web.Client]) -> Show {
  id = create(ann, "/shows", `{"title":"King Lear"}`)

  // The two scenes alternate, so a confined note needs a restore in every cue.
  scenes =
    [`{"name":"Heath"}`, `{"name":"Court"}`].map(body => create(ann, "/shows/{id}/scenes", body))
  cues = List.filled_by(cue_count, at => {
    cue = json.object()
      .put("number", at + 1)
      .put("scene", scenes[at % 2])
      .put("levels", levels(1_001, cue_lights, at % 100))
    create(ann, "/shows/{id}/cues", cue.finish())
  })

  notes = List.filled_by(note_count, _ => {
    note = json.object()
      .put("cue", cues[0])
      .put("text", "é".repeat(4_000))
      .put("levels", levels(1, note_lights, 77))
    create(ann, "/shows/{id}/notes", note.finish())
  })

  // Ann follows everything. The staff follow as many lights as they may, and no note touches those,
  // so their inboxes have to search every note to the end.
  follow(ann, id, scenes, [])
  add_staff(ann, staff, id, List.filled_by(5_000, i => 10_000 + i))
  Show { id, cues, notes }
}

fn read_open_notices(ann: web.Client, staff_member: web.Client, show: Show) {
  inbox: Url = "/shows/{show.id}/inbox"
  check_count(timed("an empty inbox", staff_member, "GET", inbox), `"note"`, 0)

  // A notice this large ends its page early, and the next page has to go on from it.
  var from = ""
  for id in show.notes.reversed().first_items(2) {
    page = timed("a full inbox", ann, "GET", "{inbox}?from={from}")
    check_count(page, `"after":77`, every_change)
    check_count(page, "\"id\":\"{id}\"", 1)
    parsed = json.parse(page)
    version = version_json(parsed.at("notices").item(0))
    _ = timed("marking an open note", ann, "PUT", "{inbox}/{id}", version)
    check_count(send(ann, "GET", "{inbox}?from={from}"), `"is_unread":false`, 1)
    from = parsed.at("next").text()
  }
}

fn read_and_renumber(ann: web.Client, show: Show) {
  path: Url = "/shows/{show.id}"
  note: Url = "{path}/notes/{show.notes[0]}"
  check_count(timed("a note", ann, "GET", note), `"after":77`, every_change)
  check_count(timed("a thread", ann, "GET", "{note}/thread"), `"light"`, every_change - note_lights)
  _ = timed("a page of notes", ann, "GET", "{path}/notes?limit=200")
  _ = timed("a page of cues", ann, "GET", "{path}/cues?limit=200")
  _ = timed("renumbering", ann, "POST", "{path}/renumber", `{"first":10,"step":10}`)
  _ = timed("a new number", ann, "PATCH", "{path}/cues/{show.cues[0]}", `{"number":5}`)
}

fn apply_confined_note(ann: web.Client, show: Show) {
  note: Url = "/shows/{show.id}/notes/{show.notes[0]}"
  _ = send(ann, "POST", "{note}/confine")
  seen = version_json(json.parse(send(ann, "GET", note)).root())
  _ = timed("applying", ann, "POST", "{note}/apply", seen)
}

// Its levels are in the last cue of its own scene, and not in the other scene's.
fn check_confined_note(ann: web.Client, show: Show) {
  (inside, outside) = (show.cues[cue_count - 2], show.cues[cue_count - 1])
  look = timed("a look", ann, "GET", "/shows/{show.id}/cues/{inside}/look")
  check_count(look, `"level":77`, note_lights)
  check_count(send(ann, "GET", "/shows/{show.id}/cues/{outside}/look"), `"level":77`, 0)
}

// This also marks the notice, which mustn't take away another member's.
fn read_applied_notice(member: web.Client, show: Str, note: Str) {
  inbox = timed("an applied notice", member, "GET", "/shows/{show}/inbox")
  check_count(inbox, `"before":0,"after":50`, every_change)
  version = version_json(json.parse(inbox).at("notices").item(0))
  _ = timed("marking it", member, "PUT", "/shows/{show}/inbox/{note}", version)
  check_count(send(member, "GET", "/shows/{show}/inbox"), `"note"`, 0)
}

fn read_edit_notice(member: web.Client, show: Str) {
  inbox = timed("an edit's notice", member, "GET", "/shows/{show}/inbox")
  check_count(inbox, `"before":0,"after":50`, every_change)
  check_count(inbox, `"after"`, every_change)
}

fn main() {
  url = settings.url("URL") else panic("URL isn't set")
  var server = start()
  ann = join(url, "ann")
  staff = List.filled_by(member_count - 1, i => join(url, "staff{i}"))

  lear = fill_show(ann, staff)
  read_open_notices(ann, staff[0], lear)
  read_and_renumber(ann, lear)
  apply_confined_note(ann, lear)
  (hamlet, applied) = apply_to_everyone(ann, staff)
  macbeth = edit_for_everyone(ann, staff)

  // The applied note and the notices are really on the disk.
  _ = exec.stop(server, :kill, 0s)
  server = start()
  check_confined_note(ann, lear)
  for member in [copy ann, staff[staff.size - 1]] {
    read_applied_notice(member, hamlet, applied)
    read_edit_notice(member, macbeth)
  }

  make_largest_edit(ann, lear.id, lear.cues[0])
  make_largest_move(ann, staff[0], hamlet)

  // On Windows, :term is a kill.
  stopped = exec.stop(server, :term, 10s)
  if stopped is not :exited(0) and Process.system() is not :windows {
    panic("the server didn't stop cleanly")
  }
}
