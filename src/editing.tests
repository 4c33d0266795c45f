import json
import tasks
import server/scenarios { kill, Reply, start }
import ./stage {
  Rehearsal, confined, levels, show_whose_scene_resumes, summarize, version_json, with_server,
}

with scenarios

fn cut_confined(lear: Rehearsal, at: Size) -> Reply {
  lear.ann.call("DELETE", lear.cue_path(at), `{"is_confined":true}`)
}

fn is_nobody_told(lear: Rehearsal) -> Bool {
  lear.inbox(lear.bo).is_empty() and lear.inbox(lear.cy).is_empty()
}

test "a change is entered in the history, and its followers keep a notice until they mark it" {
  with_server(() => {
    lear = show_whose_scene_resumes()
    expect lear.history() == [5, 4, 3, 2, 1].map(number => "insert {number} ann")
    expect lear.set_levels(0, [(12, 70)]) == 200
    expect lear.inbox(lear.bo) == [["2 12:30>70", "3 12:30>70"]] and lear.inbox(lear.cy).is_empty()
    inbox = lear.bo.get("{lear.path}/inbox")
    expect inbox.json_at("notices.0.edit")
      == lear.bo.get("{lear.path}/history").json_at("entries.0")
    expect inbox.json_at("notices.0.is_unread") == "true" and not inbox.contains(`"note"`)

    expect lear.history().size == 6 and lear.history()[0] == "change 1 ann"
    path = lear.newest_entry()
    entry = lear.cy.get(path)
    expect entry.json_at("old_levels") == levels([(12, 30)])
    expect summarize(entry) == [1, 2, 3, 4].map(number => "{number} 12:30>70")
    expect entry.json_at("audience") == `["bo"]`

    version = inbox.text_at("notices.0.version")
    expect lear.mark(lear.bo, path, "another") == "204" and lear.inbox(lear.bo).size == 1
    expect lear.mark(lear.bo, path, version) == "204" and lear.inbox(lear.bo).is_empty()
    expect lear.mark(lear.bo, path, version) == "404 not_found"
    kill()
    start([])
    expect lear.cy.get(path).body == entry.body
  })
}

test "a new cue's before is what it would have inherited" {
  with_server(() => {
    lear = show_whose_scene_resumes()
    _ = lear.insert_cue("1.5", lear.heath, [(7, 20), (12, 0)])
    expect lear.inbox(lear.bo) == [["2 7:0>20 12:30>0", "3 7:0>20 12:30>0"]]
    expect lear.inbox(lear.cy) == [["5 7:0>20"]]
    entry = lear.cy.get(lear.newest_entry())
    expect entry.json_at("old_levels") == "[]"
    expect summarize(entry)
      == ["1.500", "2", "3", "4"].map(number => "{number} 7:0>20 12:30>0") + ["5 7:0>20"]
  })
}

test "a cut's changes are those in the cues that remain" {
  with_server(() => {
    lear = show_whose_scene_resumes()
    expect lear.ann.delete(lear.cue_path(0)).status() == 204
    expect lear.inbox(lear.bo) == [["2 12:30>0", "3 12:30>0"]] and lear.history()[0] == "cut 1 ann"
    entry = lear.cy.get(lear.newest_entry())
    expect not json.parse(entry.body).at("cue").has_value()
    expect entry.json_at("old_levels") == levels([(12, 30)])
    expect summarize(entry) == ["2 12:30>0", "3 12:30>0", "4 12:30>0"]

    // No cue inherits from the last one, so its scene's and its light's followers aren't told.
    lear.follow(lear.ann, [], [12])
    expect lear.ann.delete(lear.cue_path(4)).status() == 204
    expect lear.history()[0] == "cut 5 ann"
    expect lear.cy.get(lear.newest_entry()).json_at("audience") == "[]"
  })
}

test "an edit goes by the scene and the number that it leaves its cue with" {
  with_server(() => {
    lear = show_whose_scene_resumes()
    in_hovel = stage.cue_json("6", lear.hovel, [(12, 60)])
    expect lear.ann.patch(lear.cue_path(4), in_hovel).status() == 200
    expect lear.inbox(lear.bo) == [["6 12:50>60"]] and lear.inbox(lear.cy).is_empty()
    expect lear.history()[0] == "change 6 ann"
  })
}

test "a new scene, or the same levels in another order, is no edit" {
  with_server(() => {
    lear = show_whose_scene_resumes()
    expect lear.set_levels(0, [(7, 0), (12, 30)]) == 200
    expect lear.history().size == 6 and summarize(lear.cy.get(lear.newest_entry())).is_empty()
    same = stage.cue_json("0.5", lear.hovel, [(12, 30), (7, 0)])
    expect lear.ann.patch(lear.cue_path(0), same).text_at("scene") == lear.hovel
    expect lear.history().size == 6 and lear.inbox(lear.bo).is_empty()
  })
}

test "a refused edit isn't entered" {
  with_server(() => {
    lear = show_whose_scene_resumes()
    _ = lear.post_note(lear.cues[0], [(12, 90)])
    expect lear.set_levels(0, [(12, 40)]) == 200
    expect cut_confined(lear, 0).text_at("error") == "has_open_notes"
    expect lear.bo.patch(lear.cue_path(1), `{"levels":[{"light":12,"level":5}]}`).status() == 403
    expect lear.ann.call("DELETE", lear.cue_path(1), `{"text":"no"}`).status() == 400
    expect lear.history().size == 6
  })
}

test "a confined change stays in its scene, even where that resumes" {
  with_server(() => {
    lear = show_whose_scene_resumes()
    body = confined(`{"levels":[{"light":12,"level":70}]}`)
    expect lear.ann.patch(lear.cue_path(0), body).status() == 200
    expect lear.levels_of_light_12() == [70, 30, 30, 70, 50] and is_nobody_told(lear)
    expect lear.settings() == ["12@70", "12@30", "", "12@70", "12@50"]
    entry = lear.cy.get(lear.newest_entry())
    expect entry.json_at("is_confined") == "true" and entry.json_at("audience") == "[]"
    expect summarize(entry) == ["1 12:30>70", "4 12:30>70"]

    expect lear.ann.patch(lear.cue_path(2), confined(`{"label":"Straw"}`)).status() == 200
    expect lear.set_levels(4, [(12, 50)]) == 200
    expect lear.ann.post("{lear.path}/renumber", `{"first":10,"step":10}`).status() == 204
    expect lear.history().size == 6 and lear.history()[0] == "change 1 ann"
    expect lear.cy.get(lear.newest_entry()).json_at("cue.number") == "10.000"
  })
}

test "a confined insertion has its restores written with it" {
  with_server(() => {
    lear = show_whose_scene_resumes()
    body = confined(stage.cue_json("1.5", lear.heath, [(7, 20), (12, 0)]))
    expect lear.ann.post("{lear.path}/cues", body).json_at("levels") == levels([(7, 20), (12, 0)])
    expect lear.settings() == ["12@30", "7@20 12@0", "7@0 12@30", "", "7@20 12@0", "7@0 12@50"]
    expect is_nobody_told(lear)
  })
}

test "a confined cut changes only the rest of its scene" {
  with_server(() => {
    lear = show_whose_scene_resumes()
    expect cut_confined(lear, 0).status() == 204
    expect lear.settings() == ["12@30", "", "12@0", "12@50"] and is_nobody_told(lear)
    expect summarize(lear.cy.get(lear.newest_entry())) == ["4 12:30>0"]
  })
}

test "a change that puts its cue in another scene is confined to that one" {
  with_server(() => {
    lear = show_whose_scene_resumes()
    body = confined(stage.cue_json("1", lear.hovel, [(12, 70)]))
    expect lear.ann.patch(lear.cue_path(0), body).status() == 200
    expect lear.levels_of_light_12() == [70, 70, 70, 30, 50]
  })
}

test "a confined edit isn't made at all if a restore doesn't fit in its cue" {
  with_server(() => {
    lear = show_whose_scene_resumes()
    expect lear.set_levels(3, List.filled_by(1_000, i => (i + 100, 0))) == 200
    before = (lear.settings(), lear.history())
    body = confined(stage.cue_json("0.5", lear.heath, [(7, 20)]))
    expect lear.ann.post("{lear.path}/cues", body).status() == 409
    expect lear.ann.patch(lear.cue_path(0), body).status() == 409
    expect cut_confined(lear, 0).status() == 409
    expect (lear.settings(), lear.history()) == before and is_nobody_told(lear)
  })
}

test "is_confined has to be true or false" {
  with_server(() => {
    lear = show_whose_scene_resumes()
    for field in [`"is_confined":null`, `"is_confined":"true"`] {
      new = "\{\"number\":9,\"scene\":\"{lear.heath}\",{field}}"
      expect lear.ann.post("{lear.path}/cues", new).status() == 400
      for method in ["PATCH", "DELETE"] {
        expect lear.ann.call(method, lear.cue_path(0), "\{{field}}").status() == 400
      }
    }
  })
}

test "two changes at once are entered in turn, each with the before that the other left" {
  with_server(() => {
    lear = show_whose_scene_resumes()
    statuses = simulate(only: [], () => tasks.map_index(2, i => lear.set_levels(0, [(12, 60 + i)])))
    expect statuses == [200, 200] and lear.history().size == 7
    last = lear.levels_of_light_12()[0]
    first = 60 + 61 - last
    expect lear.inbox(lear.bo).map(it => copy it[0]) == ["2 12:{first}>{last}", "2 12:30>{first}"]
  })
}

test "whatever fails, an edit comes with its restores, entry and notices, and a retry adds none" {
  with_server(() => {
    lear = show_whose_scene_resumes()
    lear.follow(lear.bo, [lear.heath], [])
    ann = lear.ann.with_header("idempotency-key", "k")
    body = confined(stage.cue_json("1.5", lear.heath, [(12, 70)]))
    reply = simulate(() => ann.post("{lear.path}/cues", body))

    seen = (lear.settings().join(","), lear.history().size, lear.inbox(lear.bo).size)
    done = ("12@30,12@70,12@30,,12@70,12@50", 6, 1)
    expect seen == done or (seen == ("12@30,,,,12@50", 5, 0) and reply.end is not :status(201))
    expect ann.post("{lear.path}/cues", body).status() == 201
    expect (lear.settings().join(","), lear.history().size, lear.inbox(lear.bo).size) == done
  })
}
