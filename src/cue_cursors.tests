import json
import server/scenarios { kill, start }
import ./stage { show_of_two_lights, with_server }

with scenarios

test "the next page of cues goes on from the same cue after a renumbering" {
  with_server(() => {
    lear = show_of_two_lights()
    from = lear.bo.get("{lear.path}/cues?limit=3").text_at("next")
    numbering = each(`{"first":0.1,"step":0.1}`, `{"first":10,"step":10}`)
    expect lear.ann.post("{lear.path}/renumber", numbering).status() == 204
    rest = lear.bo.get("{lear.path}/cues?from={from}")
    expect rest.int_at("cues.size") == 2 and rest.text_at("cues.0.id") == lear.cues[3]
  })
}

test "a page's cursor outlasts the cue on either side of it, and is refused once both are cut" {
  with_server(() => {
    lear = show_of_two_lights()
    rest = "{lear.path}/cues?from=" + lear.bo.get("{lear.path}/cues?limit=2").text_at("next")
    (one, other, resumes_at) = each((1, 2, 2), (2, 1, 3))
    expect lear.ann.delete("{lear.path}/cues/{lear.cues[one]}").status() == 204
    expect lear.bo.get(rest).text_at("cues.0.id") == lear.cues[resumes_at]
    expect lear.ann.delete("{lear.path}/cues/{lear.cues[other]}").status() == 204
    expect lear.bo.get(rest).text_at("error") == "stale_cursor"
  })
}

test "pages of one cue tell apart numbers that are a thousandth apart" {
  with_server(() => {
    lear = show_of_two_lights()
    expect lear.ann.post("{lear.path}/renumber", `{"first":0.001,"step":0.001}`).status() == 204
    var from = ""
    for id in lear.cues {
      page = lear.bo.get("{lear.path}/cues?limit=1&from={from}")
      expect page.text_at("cues.0.id") == id
      from = if page.contains(`"next"`) { page.text_at("next") } else { "" }
    }

    expect from.is_empty()
  })
}

fn ids_on(page: scenarios.Reply) -> List<Text> {
  json.parse(page.body).at("cues").items().map(cue => Text(cue.at("id").text()))
}

test "a move between two pages loses and repeats no other cue, even with a renumbering" {
  with_server(() => {
    lear = show_of_two_lights()
    first = lear.bo.get("{lear.path}/cues?limit=2")
    at = each(0..5)
    expect lear.move(at, each("0.5", "1.5", "2.5", "3.5", "4.5", "5.5")).status() == 200
    expect lear.ann.post("{lear.path}/renumber", `{"first":10,"step":10}`).status() == 204
    seen = ids_on(first) + ids_on(lear.bo.get("{lear.path}/cues?from={first.text_at("next")}"))
    expect seen.filter(id => id != lear.cues[at]) == lear.cues.filter(id => id != lear.cues[at])
  })
}

test "a page's cursor is refused once the cues on both sides of it are moved or cut" {
  with_server(() => {
    lear = show_of_two_lights()
    rest = "{lear.path}/cues?from=" + lear.bo.get("{lear.path}/cues?limit=2").text_at("next")
    (one, other) = each((1, 2), (2, 1))
    expect lear.move(one, "6").status() == 200
    gone = if each(false, true) {
      lear.move(other, "0.5")
    } else {
      lear.ann.delete(lear.cue_path(other))
    }

    expect gone.status() is 200 | 204
    refused = lear.bo.get(rest)
    expect refused.status() == 409 and refused.text_at("error") == "stale_cursor"
  })
}

test "a cursor goes by the moves since it was given, and not by earlier ones or new numbers" {
  with_server(() => {
    lear = show_of_two_lights()
    for (at, number) in [(1, "3.5"), (2, "3.7")] { expect lear.move(at, number).status() == 200 }
    rest = "{lear.path}/cues?from=" + lear.bo.get("{lear.path}/cues?limit=2").text_at("next")
    for (at, number) in [(1, "2"), (2, "3")] { expect lear.move(at, number).status() == 200 }
    expect ids_on(lear.bo.get(rest)) == lear.cues[2..]

    expect lear.move(1, "6").status() == 200
    kill()
    start([])
    expect ids_on(lear.bo.get(rest)) == lear.cues[2..] + [lear.cues[1]]
  })
}

test "a cursor has the format of those that clients already hold" {
  with_server(() => {
    lear = show_of_two_lights()
    for number in ["3.5", "2"] { expect lear.move(1, number).status() == 200 }
    expect lear.bo.get("{lear.path}/cues?limit=2").text_at("next")
      == "{lear.cues[1]}-2.{lear.cues[2]}"
  })
}
