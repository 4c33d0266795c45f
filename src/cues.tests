import server/scenarios
import ./stage { levels, rehearse, with_server }

with scenarios

test "cues run in the order of their numbers, and a look has what a cue inherits" {
  with_server(() => {
    lear = rehearse()
    inserted = lear.insert_cue("2.5", lear.heath, [(7, 15)])
    cues = lear.bo.get("{lear.path}/cues?limit=3")
    expect cues.text_at("cues.2.id") == inserted and cues.json_at("cues.2.number") == "2.500"
    expect lear.bo.get("{lear.path}/cues?from={cues.text_at("next")}").int_at("cues.size") == 3
    expect lear.look(lear.cues[3]) == levels([(1, 30), (2, 80), (7, 15)])
  })
}

test "a cue needs a designer, a free number, one of the show's scenes and sensible levels" {
  with_server(() => {
    lear = rehearse()
    path = "{lear.path}/cues"
    expect lear.bo.post(path, stage.cue_json("9", lear.heath, [])).status() == 403
    expect lear.ann.post(path, stage.cue_json("2.0", lear.heath, [])).text_at("error")
      == "number_taken"
    expect lear.ann.post(path, stage.cue_json("9", "other", [])).text_at("error") == "unknown_scene"
    for number in ["0", "-1", "1.0001", "100000"] {
      expect lear.ann.post(path, stage.cue_json(number, lear.heath, [])).status() == 400
    }

    for second in [(1, 50), (0, 50), (100_000, 50), (2, 101), (2, -1)] {
      expect lear.ann.post(path, stage.cue_json("9", lear.heath, [(1, 30), second])).status() == 400
    }

    expect lear.ann.get(path).int_at("cues.size") == 5
  })
}
