import server/scenarios { Reply }
import ./stage { Rehearsal, rehearse, summarize, with_server }

with scenarios

fn is_unread(lear: Rehearsal) -> Bool {
  lear.bo.get("{lear.path}/inbox").json_at("notices.0.is_unread") == "true"
}

fn mark_as_read(lear: Rehearsal, inbox: Reply) {
  body = json.object().put("version", inbox.text_at("notices.0.version")).finish()
  expect lear.bo.put("{lear.path}/inbox/{inbox.text_at("notices.0.note.id")}", body).status() == 204
}

test "each follower is shown their own before and after, and nobody else is told" {
  with_server(() => {
    lear = rehearse()
    lear.follow(lear.ann, [lear.court, lear.dover], [3])
    lear.follow(lear.bo, [lear.hovel], [])
    lear.follow(lear.cy, [], [2])
    note = lear.post_note(lear.cues[1], [(1, 60), (2, 10), (3, 0)])
    expect lear.inbox(lear.ann).is_empty()
    expect lear.inbox(lear.bo) == [["4 1:30>60"]]
    expect lear.inbox(lear.cy) == [["2 2:0>10"]]
    expect lear.ann.get(note).json_at("audience") == `["bo","cy"]`

    expect lear.ann.post("{note}/withdraw", "").status() == 200
    expect lear.inbox(lear.bo).is_empty()
  })
}

test "inserting a cue can take someone out of a note's audience, or bring them in" {
  with_server(() => {
    lear = rehearse()
    lear.follow(lear.bo, [lear.hovel], [])
    lear.follow(lear.cy, [lear.dover], [])
    note = lear.post_note(lear.cues[1], [(1, 60)])
    expect lear.ann.get(note).json_at("audience") == `["bo"]`

    _ = lear.insert_cue("4.5", lear.dover, [])
    expect lear.inbox(lear.cy) == [["4.500 1:30>60"]]
    expect lear.ann.get(note).json_at("audience") == `["bo","cy"]`

    _ = lear.insert_cue("3.5", lear.heath, [(1, 0)])
    expect lear.inbox(lear.bo) == [["4 1:30>0"]] and lear.inbox(lear.cy) == [["4.500 1:30>0"]]
    expect lear.ann.get(note).json_at("audience") == "[]"
  })
}

test "a cue inserted before a note's can give it an effect that it didn't have" {
  with_server(() => {
    lear = rehearse()
    lear.follow(lear.bo, [lear.hovel], [])
    _ = lear.post_note(lear.cues[1], [(1, 30)])
    expect lear.inbox(lear.bo).is_empty()
    _ = lear.insert_cue("1.5", lear.court, [(1, 10)])
    expect lear.inbox(lear.bo) == [["4 1:30>10"], ["4 1:10>30"]]
  })
}

test "an inbox comes in pages, newest first, past the notes that don't concern its owner" {
  with_server(() => {
    lear = rehearse()
    lear.follow(lear.bo, [], [1])
    for change in [(1, 10), (2, 10), (1, 20)] { _ = lear.post_note(lear.cues[3], [change]) }
    first = lear.bo.get("{lear.path}/inbox?limit=1")
    expect summarize(first, "notices.0.") == ["4 1:30>20"]
    second = lear.bo.get("{lear.path}/inbox?limit=1&from={first.text_at("next")}")
    expect summarize(second, "notices.0.") == ["4 1:30>10"] and not second.contains(`"next"`)
  })
}

test "only the show's own scenes can be followed, and following ends with leaving" {
  with_server(() => {
    lear = rehearse()
    expect lear.bo.put("{lear.path}/follows", `{"scenes":["other"]}`).status() == 400
    lear.follow(lear.bo, [], [1, 1])
    expect lear.bo.get("{lear.path}/follows").body == `{"scenes":[],"lights":[1]}`

    note = lear.post_note(lear.cues[1], [(1, 60)])
    expect lear.ann.delete("{lear.path}/company/bo").status() == 204
    expect lear.ann.get(note).json_at("audience") == "[]"
    expect lear.bo.get("{lear.path}/inbox").status() == 404
  })
}

test "a notice that's been read is unread again only when the follower's own changes differ" {
  with_server(() => {
    lear = rehearse()
    lear.follow(lear.bo, [lear.hovel], [])
    _ = lear.post_note(lear.cues[1], [(1, 60)])
    expect is_unread(lear)
    inbox = lear.bo.get("{lear.path}/inbox")
    mark_as_read(lear, inbox)
    expect lear.ann.post("{lear.path}/renumber", `{"first":10,"step":10}`).status() == 204
    _ = lear.insert_cue("25", lear.heath, [])
    expect not is_unread(lear)

    _ = lear.insert_cue("45", lear.hovel, [])
    expect is_unread(lear)
    mark_as_read(lear, inbox)  // This copy is from before the new cue.
    expect is_unread(lear)
    mark_as_read(lear, lear.bo.get("{lear.path}/inbox"))
    expect not is_unread(lear)
  })
}
