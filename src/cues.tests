import json
import server/scenarios { kill, start }
import ./stage { levels, show_of_two_lights, with_server }

with scenarios

test "cues run in the order of their numbers, and a look has what a cue inherits" {
  with_server(() => {
    lear = show_of_two_lights()
    inserted = lear.insert_cue("2.5", lear.heath, [(7, 15)])
    cues = lear.bo.get("{lear.path}/cues?limit=3")
    expect cues.text_at("cues.2.id") == inserted and cues.json_at("cues.2.number") == "2.500"
    expect lear.bo.get("{lear.path}/cues?from={cues.text_at("next")}").int_at("cues.size") == 3
    expect lear.look(lear.cues[3]) == levels([(1, 30), (2, 80), (7, 15)])
  })
}

test "a cue needs a designer, a free number, one of the show's scenes and sensible levels" {
  with_server(() => {
    lear = show_of_two_lights()
    path = "{lear.path}/cues"
    expect lear.bo.post(path, stage.cue_json("9", lear.heath, [])).status() == 403
    expect lear.ann.post(path, stage.cue_json("2.0", lear.heath, [])).text_at("error")
      == "number_taken"
    expect lear.ann.post(path, stage.cue_json("9", "other", [])).text_at("error") == "unknown_scene"
    for number in ["0", "-1", "1.0001", "100000"] {
      expect lear.ann.post(path, stage.cue_json(number, lear.heath, [])).status() == 400
    }

    for second in [(1, 50), (0, 50), (100_000, 50), (2, 101), (2, -1)] {
      expect lear.ann.post(path, stage.cue_json("9", lear.heath, [(1, 30), second])).status() == 400
    }

    expect lear.ann.get(path).int_at("cues.size") == 5
  })
}

test "a cue can set 1,000 lights and no more" {
  with_server(() => {
    lear = show_of_two_lights()
    for (count, status) in [(1_001, 409), (1_000, 200)] {
      expect lear.set_levels(0, List.filled_by(count, i => (i + 1, 50))) == status
    }

    body = stage.cue_json("9", lear.heath, List.filled_by(1_001, i => (i + 1, 50)))
    expect lear.ann.post("{lear.path}/cues", body).text_at("message")
      == "A cue can set at most 1,000 lights."
  })
}

test "a label can have 200 characters and no more, however many bytes they take" {
  with_server(() => {
    lear = show_of_two_lights()
    for (count, status) in [(200, 200), (201, 400)] {
      body = json.object().put("label", "é".repeat(count)).finish()
      expect lear.ann.patch(lear.cue_path(0), body).status() == status
    }
  })
}

test "an edit changes only the fields that it names, and a cut cue's levels go with it" {
  with_server(() => {
    lear = show_of_two_lights()
    path = "{lear.path}/cues/{lear.cues[2]}"
    expect lear.ann.patch(path, `{"label":"Thunder"}`).json_at("levels") == levels([(2, 80)])
    expect lear.ann.patch(path, `{"levels":[{"light":3,"level":5}]}`).text_at("label") == "Thunder"
    expect lear.look(lear.cues[3]) == levels([(1, 30), (3, 5)])
    expect lear.bo.patch(path, `{"label":"Mine"}`).status() == 403
    expect lear.bo.delete(path).status() == 403

    expect lear.ann.delete(path).status() == 204
    expect lear.ann.delete(path).status() == 404
    expect lear.look(lear.cues[3]) == levels([(1, 30)])
  })
}

test "a cue's new number can't take it past a neighbor" {
  with_server(() => {
    lear = show_of_two_lights()
    path = "{lear.path}/cues/{lear.cues[2]}"
    for (number, status) in [
      ("1.5", 409),
      ("2", 409),
      ("4", 409),
      ("6", 409),
      ("2.001", 200),
      ("3.999", 200),
    ] {
      expect lear.ann.patch(path, "\{\"number\":{number}}").status() == status
    }
  })
}

test "renumbering keeps every cue in its place, or else changes nothing" {
  with_server(() => {
    lear = show_of_two_lights()
    expect lear.ann.post("{lear.path}/renumber", `{"first":2,"step":1}`).status() == 204
    expect lear.ann.post("{lear.path}/renumber", `{"first":99996,"step":1}`).status() == 400
    expect lear.ann.post("{lear.path}/renumber", `{"first":1,"step":0}`).status() == 400
    cues = lear.bo.get("{lear.path}/cues")
    for at, id in lear.cues {
      expect cues.text_at("cues.{at}.id") == id
        and cues.json_at("cues.{at}.number") == "{at + 2}.000"
    }
  })
}

test "the next page of cues goes on from the same cue after a renumbering" {
  with_server(() => {
    lear = show_of_two_lights()
    from = lear.bo.get("{lear.path}/cues?limit=3").text_at("next")
    numbering = each(`{"first":0.1,"step":0.1}`, `{"first":10,"step":10}`)
    expect lear.ann.post("{lear.path}/renumber", numbering).status() == 204
    rest = lear.bo.get("{lear.path}/cues?from={from}")
    expect rest.int_at("cues.size") == 2 and rest.text_at("cues.0.id") == lear.cues[3]
  })
}

test "a page's cursor outlasts the cue on either side of it, and is refused once both are cut" {
  with_server(() => {
    lear = show_of_two_lights()
    rest = "{lear.path}/cues?from=" + lear.bo.get("{lear.path}/cues?limit=2").text_at("next")
    (one, other, resumes_at) = each((1, 2, 2), (2, 1, 3))
    expect lear.ann.delete("{lear.path}/cues/{lear.cues[one]}").status() == 204
    expect lear.bo.get(rest).text_at("cues.0.id") == lear.cues[resumes_at]
    expect lear.ann.delete("{lear.path}/cues/{lear.cues[other]}").status() == 204
    expect lear.bo.get(rest).text_at("error") == "stale_cursor"
  })
}

test "pages of one cue tell apart numbers that are a thousandth apart" {
  with_server(() => {
    lear = show_of_two_lights()
    expect lear.ann.post("{lear.path}/renumber", `{"first":0.001,"step":0.001}`).status() == 204
    var from = ""
    for id in lear.cues {
      page = lear.bo.get("{lear.path}/cues?limit=1&from={from}")
      expect page.text_at("cues.0.id") == id
      from = if page.contains(`"next"`) { page.text_at("next") } else { "" }
    }

    expect from.is_empty()
  })
}

fn ids_on(page: scenarios.Reply) -> List<Text> {
  json.parse(page.body).at("cues").items().map(cue => Text(cue.at("id").text()))
}

test "a move between two pages loses and repeats no other cue, even with a renumbering" {
  with_server(() => {
    lear = show_of_two_lights()
    first = lear.bo.get("{lear.path}/cues?limit=2")
    at = each(0..5)
    expect lear.move(at, each("0.5", "1.5", "2.5", "3.5", "4.5", "5.5")).status() == 200
    expect lear.ann.post("{lear.path}/renumber", `{"first":10,"step":10}`).status() == 204
    seen = ids_on(first) + ids_on(lear.bo.get("{lear.path}/cues?from={first.text_at("next")}"))
    expect seen.filter(id => id != lear.cues[at]) == lear.cues.filter(id => id != lear.cues[at])
  })
}

test "a page's cursor is refused once the cues on both sides of it are moved or cut" {
  with_server(() => {
    lear = show_of_two_lights()
    rest = "{lear.path}/cues?from=" + lear.bo.get("{lear.path}/cues?limit=2").text_at("next")
    (one, other) = each((1, 2), (2, 1))
    expect lear.move(one, "6").status() == 200
    gone = if each(false, true) {
      lear.move(other, "0.5")
    } else {
      lear.ann.delete(lear.cue_path(other))
    }

    expect gone.status() is 200 | 204
    refused = lear.bo.get(rest)
    expect refused.status() == 409 and refused.text_at("error") == "stale_cursor"
  })
}

test "a cursor goes by the moves since it was given, and not by earlier ones or new numbers" {
  with_server(() => {
    lear = show_of_two_lights()
    for (at, number) in [(1, "3.5"), (2, "3.7")] { expect lear.move(at, number).status() == 200 }
    rest = "{lear.path}/cues?from=" + lear.bo.get("{lear.path}/cues?limit=2").text_at("next")
    for (at, number) in [(1, "2"), (2, "3")] { expect lear.move(at, number).status() == 200 }
    expect ids_on(lear.bo.get(rest)) == lear.cues[2..]

    expect lear.move(1, "6").status() == 200
    kill()
    start([])
    expect ids_on(lear.bo.get(rest)) == lear.cues[2..] + [lear.cues[1]]
  })
}
