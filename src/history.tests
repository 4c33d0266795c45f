import server/scenarios { kill, start, TestClient }
import ./stage {
  levels, show_whose_scene_resumes, show_with_open_note, sign_up, summarize, with_server,
}

with scenarios

test "a note is entered as it's applied, under the name of whoever applied it" {
  with_server(() => {
    (lear, note) = show_with_open_note()
    di = lear.add_designer("di")
    before = lear.history()
    other = lear.post_note(lear.cues[0], [(12, 90)])
    expect lear.ann.post("{other}/withdraw", "").status() == 200
    expect di.post("{note}/apply", "").status() == 200
    expect lear.history() == ["note 1 di"] + before

    entry = lear.cy.get(lear.newest_entry())
    expect "{lear.path}/notes/{entry.text_at("note")}" == note
    expect entry.text_at("cue.id") == lear.cues[0] and entry.json_at("is_confined") == "false"
    expect entry.json_at("old_levels") == levels([(12, 30)])
    expect summarize(entry) == ["1 12:30>70", "2 12:30>70"]
    expect entry.json_at("audience") == `["bo"]`
  })
}

test "an entry keeps its changes and its audience, and shows its cues as they are now" {
  with_server(() => {
    (lear, note) = show_with_open_note()
    expect lear.ann.post("{note}/apply", "").status() == 200
    path = lear.newest_entry()
    expect lear.ann.delete("{lear.path}/company/bo").status() == 204
    expect lear.ann.post("{lear.path}/renumber", `{"first":10,"step":10}`).status() == 204
    expect lear.ann.delete("{lear.path}/cues/{lear.cues[0]}").status() == 204
    kill()
    start([])

    entry = lear.cy.get(path)
    expect summarize(entry) == ["20 12:30>70"] and entry.json_at("audience") == `["bo"]`
    expect entry.json_at("number") == "1.000"
    expect not json.parse(entry.body).at("cue").has_value()
  })
}

test "someone outside the company gets 404 for the history and for an entry" {
  with_server(() => {
    (lear, note) = show_with_open_note()
    expect lear.ann.post("{note}/apply", "").status() == 200
    outsider = sign_up("ed")
    expect outsider.get("{lear.path}/history").status() == 404
    expect outsider.get(lear.newest_entry()).status() == 404
    expect lear.bo.get("{lear.path}/history/other").status() == 404
  })
}

test "the history can be asked what affected a cue, a light, or a light in a cue" {
  with_server(() => {
    lear = show_whose_scene_resumes()
    body = stage.confined(stage.note_json(lear.cues[0], [(12, 70)]))
    note = "{lear.path}/notes/" + lear.ann.post("{lear.path}/notes", body).text_at("id")
    expect lear.add_designer("di").post("{note}/apply", "").status() == 200
    expect lear.ann.delete(lear.cue_path(1)).status() == 204
    expect lear.inbox(lear.bo) == [["3 12:30>70"]]

    expect lear.history()[..2] == ["cut 2 ann", "note 1 di"]
    expect lear.history("cue={lear.cues[2]}") == ["cut 2 ann"]
    expect lear.history("cue={lear.cues[3]}&light=12") == ["note 1 di"]
    expect lear.history("light=12") == ["cut 2 ann", "note 1 di", "insert 5 ann", "insert 1 ann"]
    expect lear.history("light=7").is_empty()
    refused = lear.cy.get("{lear.path}/history?cue={lear.cues[1]}")
    expect refused.status() == 400 and refused.text_at("error") == "unknown_cue"
  })
}

test "a light doesn't match through a cue that's been cut, or a cue that it didn't reach" {
  with_server(() => {
    lear = show_whose_scene_resumes()
    expect lear.set_levels(3, [(7, 20), (12, 40)]) == 200
    expect lear.history("cue={lear.cues[4]}&light=12") == ["insert 5 ann"]
    expect lear.history("light=12")[0] == "change 4 ann"
    expect lear.ann.delete(lear.cue_path(3)).status() == 204
    expect lear.history("light=12") == ["insert 5 ann", "insert 1 ann"]
    expect lear.history("light=7") == ["cut 4 ann", "change 4 ann"]
  })
}

test "an impossible light or a blank filter gets 400" {
  with_server(() => {
    lear = show_whose_scene_resumes()
    for query in ["light=0", "light=100000", "light=1.5", "light=red", "light=", "cue="] {
      expect lear.cy.get("{lear.path}/history?{query}").status() == 400
    }
  })
}

// How many items a list has over all of its pages.
fn count_all(member: TestClient, path: Str, field: Str) -> Int {
  var count = 0, from = ""
  loop {
    page = json.parse(member.get("{path}?limit=200&from={from}").body)
    count += page.at(field).items().count()
    from = page.at("next").opt_text() else return count
  }
}

test "a show keeps its newest 1,000 entries, and an unread notice outlasts its entry" {
  set_time_limit(5m)
  with_server(() => {
    lear = show_whose_scene_resumes()
    expect lear.set_levels(0, [(12, 70)]) == 200
    (entry, inbox) = (lear.newest_entry(), lear.bo.get("{lear.path}/inbox"))
    for i in 0..999 { expect lear.set_levels(4, [(12, 51 - i % 2)]) == 200 }
    expect lear.bo.get(entry).status() == 200
    expect lear.set_levels(4, [(12, 50)]) == 200
    expect lear.bo.get(entry).status() == 404
    expect count_all(lear.bo, "{lear.path}/history", "entries") == 1_000

    kill()
    start([])
    expect count_all(lear.cy, "{lear.path}/inbox", "notices") == 1_000
    expect lear.bo.get("{lear.path}/inbox").body == inbox.body
    expect inbox.text_at("notices.0.edit.author") == "ann"
    expect lear.inbox(lear.bo) == [["2 12:30>70", "3 12:30>70"]]
    expect lear.mark(lear.bo, entry, inbox.text_at("notices.0.version")) == "204"
    expect lear.inbox(lear.bo).is_empty()
  })
}

test "a note that changes no level is entered, tells nobody, and stops a later change" {
  with_server(() => {
    lear = stage.show_of_three_cues()
    note = lear.post_note(lear.cues[1], [(12, 30)])
    expect lear.ann.post("{note}/apply", "").status() == 200
    entry = lear.cy.get(lear.newest_entry())
    expect entry.text_at("kind") == "note" and lear.inbox(lear.bo).is_empty()
    for field in ["old_levels", "affected", "audience"] { expect entry.json_at(field) == "[]" }

    expect lear.set_levels(0, [(12, 70)]) == 200
    expect lear.look(lear.cues[1]) == levels([(12, 30)]) and lear.inbox(lear.bo).is_empty()
  })
}
