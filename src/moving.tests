import json
import tasks
import server/scenarios { kill, start }
import ./stage { Rehearsal, levels, sign_up, summarize, version_json, with_server }

with scenarios

// The cue "Lantern" sets a light that no other does, so moving it shows. Nobody follows these:
//   1  heath             light 12 at 30
//   2  hovel  "Lantern"  light 7 at 20
//   3  hovel
//   4  hovel
//   5  dover             light 12 at 50
fn show_with_lantern() -> Rehearsal {
  var lear = stage.assemble()
  lear.cues = [
    lear.insert_cue("1", lear.heath, [(12, 30)]),
    lear.insert_cue("2", lear.hovel, [(7, 20)]),
    lear.insert_cue("3", lear.hovel, []),
    lear.insert_cue("4", lear.hovel, []),
    lear.insert_cue("5", lear.dover, [(12, 50)]),
  ]
  expect lear.ann.patch(lear.cue_path(1), `{"label":"Lantern"}`).status() == 200
  lear
}

fn listed(lear: Rehearsal) -> Text { copy lear.bo.get("{lear.path}/cues").body }

fn numbers(lear: Rehearsal) -> List<F64> {
  json.parse(listed(lear)).at("cues").items().map(cue => cue.at("number").float())
}

// A light's level in each cue, in running order.
fn track(lear: Rehearsal, light: Int) -> List<Int> {
  json.parse(listed(lear)).at("cues").items().map(cue => {
    look = json.parse(lear.look(cue.at("id").text()))
    found = look.root().items().first_where(it => it.at("light").int() == light) else return 0
    found.at("level").int()
  })
}

test "a cue moves later with all that it has, and lights track in the new order" {
  with_server(() => {
    lear = show_with_lantern()
    moved = lear.move(1, "4.5")
    expect moved.status() == 200 and moved.text_at("id") == lear.cues[1]
    expect moved.text_at("label") == "Lantern" and moved.text_at("scene") == lear.hovel
    expect moved.json_at("levels") == levels([(7, 20)])
    expect moved.body == lear.ann.patch(lear.cue_path(1), `{}`).body
    if each(false, true) {
      kill()
      start([])
    }

    expect numbers(lear) == [1.0, 3.0, 4.0, 4.5, 5.0]
    expect track(lear, 7) == [0, 0, 0, 20, 20] and track(lear, 12) == [30, 30, 30, 30, 50]
  })
}

test "a cue moves earlier, and stays in its scene" {
  with_server(() => {
    lear = show_with_lantern()
    expect lear.move(4, "0.5").status() == 200
    expect numbers(lear) == [0.5, 1.0, 2.0, 3.0, 4.0]
    expect lear.bo.get("{lear.path}/cues").text_at("cues.0.scene") == lear.dover
    expect track(lear, 12) == [50, 30, 30, 30, 30] and track(lear, 7) == [0, 0, 20, 20, 20]
  })
}

test "an open note goes with its cue, and so does its thread" {
  with_server(() => {
    lear = show_with_lantern()
    note = lear.post_note(lear.cues[2], [(9, 40)])
    before = lear.ann.get(note)
    expect summarize(before) == ["3 9:0>40", "4 9:0>40", "5 9:0>40"]
    expect lear.bo.post("{note}/thread", `{"text":"Too bright"}`).status() == 201
    expect lear.move(2, "4.5").status() == 200

    after = lear.ann.get(note)
    expect after.text_at("note.status") == "open" and after.text_at("note.cue.id") == lear.cues[2]
    expect after.json_at("note.cue.number") == "4.500"
    thread = lear.ann.get("{note}/thread")
    expect thread.text_at("posts.0.author") == "bo"
      and thread.text_at("posts.0.text") == "Too bright"
    expect summarize(after) == ["4.500 9:0>40", "5 9:0>40"]
    refused = lear.ann.post("{note}/apply", version_json(before.text_at("version")))
    expect refused.status() == 409 and refused.text_at("error") == "stale_note"
  })
}

test "a move that passes no cue changes just the number, and is no edit" {
  with_server(() => {
    lear = show_with_lantern()
    note = lear.post_note(lear.cues[2], [(9, 40)])
    (looks, history) = (lear.cues.map(cue => lear.look(cue)), lear.history())
    version = lear.ann.get(note).text_at("version")
    for _ in 0..2 { expect lear.move(2, "3.5").status() == 200 }
    expect numbers(lear) == [1.0, 2.0, 3.5, 4.0, 5.0]
    expect lear.bo.get("{lear.path}/cues").text_at("cues.2.id") == lear.cues[2]
    expect lear.cues.map(cue => lear.look(cue)) == looks and lear.history() == history
    expect lear.ann.get(note).text_at("version") == version
  })
}

test "a move that only reorders a note's affected cues keeps its version, and its notice read" {
  with_server(() => {
    lear = show_with_lantern()
    lear.follow(lear.bo, [], [9])
    note = lear.post_note(lear.cues[0], [(9, 40)])

    // In the second round, there's a cue from after the show's first move.
    for (inserted, stops) in [("1.5", ["6", "1.2"]), ("2.5", ["7", "2.2"])] {
      _ = lear.insert_cue(inserted, lear.heath, [])
      version = lear.ann.get(note).text_at("version")
      expect lear.mark(lear.bo, note, lear.newest_version(lear.bo)) == "204"
      for number in stops {
        expect lear.move(2, number).status() == 200
        expect lear.ann.get(note).text_at("version") == version
        expect not lear.is_unread(lear.bo)
      }
    }

    approved = version_json(lear.ann.get(note).text_at("version"))
    expect lear.move(3, "8").status() == 200
    expect lear.ann.post("{note}/apply", approved).status() == 200
  })
}

test "a move needs a designer, one of the show's cues, and a free number and nothing else" {
  with_server(() => {
    lear = show_with_lantern()
    before = (listed(lear), lear.history())
    taken = lear.move(1, "5")
    expect taken.status() == 409 and taken.text_at("error") == "number_taken"
    for number in ["0", "1.0005", "100000", "null"] { expect lear.move(1, number).status() == 400 }
    path = "{lear.cue_path(1)}/move"
    for body in ["", `{}`, `{"number":4.5,"label":"Lamp"}`, `{"number":4.5,"is_confined":true}`] {
      expect lear.ann.post(path, body).status() == 400
    }

    body = `{"number":4.5}`
    expect lear.bo.post(path, body).status() == 403
    expect sign_up("ed").post(path, body).status() == 404
    hamlet = stage.found_show(lear.ann, "Hamlet")
    ghost = stage.cue_json("1", stage.add_scene(lear.ann, hamlet, "Castle"), [])
    other = lear.ann.post("{hamlet}/cues", ghost).text_at("id")
    expect lear.ann.post("{lear.path}/cues/{other}/move", body).status() == 404
    expect lear.ann.patch(lear.cue_path(1), body).status() == 409
    expect (listed(lear), lear.history()) == before
  })
}

test "a move is entered in the history, and its followers keep their own before and after" {
  with_server(() => {
    lear = show_with_lantern()
    lear.follow(lear.ann, [lear.heath], [])
    lear.follow(lear.bo, [lear.hovel], [])
    lear.follow(lear.cy, [], [12])
    expect lear.move(1, "6").status() == 200
    expect lear.inbox(lear.ann).is_empty() and lear.inbox(lear.cy) == [["6 12:30>50"]]
    expect lear.inbox(lear.bo) == [["3 7:20>0", "4 7:20>0", "6 12:30>50"]]
    expect lear.history().size == 6 and lear.history()[0] == "move 6 ann"
    entry = lear.cy.get(lear.newest_entry())
    expect summarize(entry) == ["3 7:20>0", "4 7:20>0", "5 7:20>0", "6 12:30>50"]
    expect entry.json_at("old_levels") == levels([(7, 20)])
    expect entry.json_at("audience") == `["bo","cy"]`

    // The first notice keeps its changes, and shows its cues where they are now.
    expect lear.move(1, "2").status() == 200
    expect lear.inbox(lear.bo)
      == [["2 12:50>30", "3 7:0>20", "4 7:0>20"], ["2 12:30>50", "3 7:20>0", "4 7:20>0"]]
  })
}

test "a move past a cue is entered even if it changes no level, and then nobody is told" {
  with_server(() => {
    lear = show_with_lantern()
    lear.follow(lear.bo, [lear.hovel], [7, 12])
    expect lear.move(2, "4.5").status() == 200
    expect lear.history()[0] == "move 4.500 ann" and lear.inbox(lear.bo).is_empty()
    expect summarize(lear.cy.get(lear.newest_entry())).is_empty()
  })
}

test "of two cues that are moved to one number at once, just one gets it" {
  with_server(() => {
    lear = show_with_lantern()
    statuses = simulate(only: [], () => tasks.map_index(2, at => lear.move(at, "6").status()))
    expect statuses.sorted() == [200, 409] and lear.history().size == 6
    expect lear.bo.get("{lear.path}/cues").text_at("cues.4.id")
      == lear.cues[if statuses[0] == 200 { 0 } else { 1 }]
  })
}

test "whatever fails, a move comes with its entry and notices, and a retry adds none" {
  with_server(() => {
    lear = show_with_lantern()
    lear.follow(lear.bo, [lear.hovel], [])
    (ann, path) = (lear.ann.with_header("idempotency-key", "k"), "{lear.cue_path(1)}/move")
    reply = simulate(() => ann.post(path, `{"number":4.5}`))

    seen = (lear.settings().join(","), lear.history().size, lear.inbox(lear.bo).size)
    done = ("12@30,,,7@20,12@50", 6, 1)
    expect seen == done or (seen == ("12@30,7@20,,,12@50", 5, 0) and reply.end is not :status(200))
    expect ann.post(path, `{"number":4.5}`).status() == 200
    expect (lear.settings().join(","), lear.history().size, lear.inbox(lear.bo).size) == done
  })
}

test "a move's entry says where its cue came from, wherever it's shown, and no other entry does" {
  with_server(() => {
    lear = stage.show_of_three_cues()
    expect lear.move(0, "2.5").status() == 200
    expect lear.inbox(lear.bo) == [["2 12:30>0"]]
    if each(false, true) {
      expect lear.ann.post("{lear.path}/renumber", `{"first":10,"step":10}`).status() == 204
      kill()
      start([])
    }

    history = lear.bo.get("{lear.path}/history")
    for (reply, prefix) in [
      (history, "entries.0."),
      (lear.bo.get(lear.newest_entry()), ""),
      (lear.bo.get("{lear.path}/inbox"), "notices.0.edit."),
    ] {
      expect reply.json_at("{prefix}number") == "2.500"
      expect reply.json_at("{prefix}old_number") == "1.000"
    }

    for at in 1..=3 {
      expect not history.json_at("entries.{at}").contains("old_number")
    }
  })
}
