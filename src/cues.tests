import json
import server/scenarios
import ./stage { levels, show_of_two_lights, with_server }

with scenarios

test "cues run in the order of their numbers, and a look has what a cue inherits" {
  with_server(() => {
    lear = show_of_two_lights()
    inserted = lear.insert_cue("2.5", lear.heath, [(7, 15)])
    cues = lear.bo.get("{lear.path}/cues?limit=3")
    expect cues.text_at("cues.2.id") == inserted and cues.json_at("cues.2.number") == "2.500"
    expect lear.bo.get("{lear.path}/cues?from={cues.text_at("next")}").int_at("cues.size") == 3
    expect lear.look(lear.cues[3]) == levels([(1, 30), (2, 80), (7, 15)])
  })
}

test "a cue needs a designer, a free number, one of the show's scenes and sensible levels" {
  with_server(() => {
    lear = show_of_two_lights()
    path = "{lear.path}/cues"
    expect lear.bo.post(path, stage.cue_json("9", lear.heath, [])).status() == 403
    expect lear.ann.post(path, stage.cue_json("2.0", lear.heath, [])).text_at("error")
      == "number_taken"
    expect lear.ann.post(path, stage.cue_json("9", "other", [])).text_at("error") == "unknown_scene"
    for number in ["0", "-1", "1.0001", "100000"] {
      expect lear.ann.post(path, stage.cue_json(number, lear.heath, [])).status() == 400
    }

    for second in [(1, 50), (0, 50), (100_000, 50), (2, 101), (2, -1)] {
      expect lear.ann.post(path, stage.cue_json("9", lear.heath, [(1, 30), second])).status() == 400
    }

    expect lear.ann.get(path).int_at("cues.size") == 5
  })
}

test "a cue can set 1,000 lights and no more" {
  with_server(() => {
    lear = show_of_two_lights()
    for (count, status) in [(1_001, 409), (1_000, 200)] {
      expect lear.set_levels(0, List.filled_by(count, i => (i + 1, 50))) == status
    }

    body = stage.cue_json("9", lear.heath, List.filled_by(1_001, i => (i + 1, 50)))
    expect lear.ann.post("{lear.path}/cues", body).text_at("message")
      == "A cue can set at most 1,000 lights."
  })
}

test "a label can have 200 characters and no more, however many bytes they take" {
  with_server(() => {
    lear = show_of_two_lights()
    for (count, status) in [(200, 200), (201, 400)] {
      body = json.object().put("label", "é".repeat(count)).finish()
      expect lear.ann.patch(lear.cue_path(0), body).status() == status
    }
  })
}

test "an edit changes only the fields that it names, and a cut cue's levels go with it" {
  with_server(() => {
    lear = show_of_two_lights()
    path = "{lear.path}/cues/{lear.cues[2]}"
    expect lear.ann.patch(path, `{"label":"Thunder"}`).json_at("levels") == levels([(2, 80)])
    expect lear.ann.patch(path, `{"levels":[{"light":3,"level":5}]}`).text_at("label") == "Thunder"
    expect lear.look(lear.cues[3]) == levels([(1, 30), (3, 5)])
    expect lear.bo.patch(path, `{"label":"Mine"}`).status() == 403
    expect lear.bo.delete(path).status() == 403

    expect lear.ann.delete(path).status() == 204
    expect lear.ann.delete(path).status() == 404
    expect lear.look(lear.cues[3]) == levels([(1, 30)])
  })
}

test "a cue's new number can't take it past a neighbor" {
  with_server(() => {
    lear = show_of_two_lights()
    path = "{lear.path}/cues/{lear.cues[2]}"
    for (number, status) in [
      ("1.5", 409),
      ("2", 409),
      ("4", 409),
      ("6", 409),
      ("2.001", 200),
      ("3.999", 200),
    ] {
      expect lear.ann.patch(path, "\{\"number\":{number}}").status() == status
    }
  })
}

test "renumbering keeps every cue in its place, or else changes nothing" {
  with_server(() => {
    lear = show_of_two_lights()
    expect lear.ann.post("{lear.path}/renumber", `{"first":2,"step":1}`).status() == 204
    expect lear.ann.post("{lear.path}/renumber", `{"first":99996,"step":1}`).status() == 400
    expect lear.ann.post("{lear.path}/renumber", `{"first":1,"step":0}`).status() == 400
    cues = lear.bo.get("{lear.path}/cues")
    for at, id in lear.cues {
      expect cues.text_at("cues.{at}.id") == id
        and cues.json_at("cues.{at}.number") == "{at + 2}.000"
    }
  })
}
