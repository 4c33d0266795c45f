import server/scenarios { kill, start }
import ./stage { levels, rehearse_storm, sign_up, summarize, with_server }

with scenarios

test "a note is entered as it's applied, under the name of whoever applied it" {
  with_server(() => {
    (lear, note) = rehearse_storm()
    di = lear.add_designer("di")
    before = lear.history()
    other = lear.post_note(lear.cues[0], [(12, 90)])
    expect lear.ann.post("{other}/withdraw", "").status() == 200
    expect di.post("{note}/apply", "").status() == 200
    expect lear.history() == ["note 1 di"] + before

    entry = lear.cy.get(lear.newest_entry())
    expect "{lear.path}/notes/{entry.text_at("note")}" == note
    expect entry.text_at("cue.id") == lear.cues[0] and entry.json_at("is_confined") == "false"
    expect entry.json_at("old_levels") == levels([(12, 30)])
    expect summarize(entry) == ["1 12:30>70", "2 12:30>70"]
    expect entry.json_at("audience") == `["bo"]`
  })
}

test "an entry keeps its changes and its audience, and shows its cues as they are now" {
  with_server(() => {
    (lear, note) = rehearse_storm()
    expect lear.ann.post("{note}/apply", "").status() == 200
    path = lear.newest_entry()
    expect lear.ann.delete("{lear.path}/company/bo").status() == 204
    expect lear.ann.post("{lear.path}/renumber", `{"first":10,"step":10}`).status() == 204
    expect lear.ann.delete("{lear.path}/cues/{lear.cues[0]}").status() == 204
    kill()
    start([])

    entry = lear.cy.get(path)
    expect summarize(entry) == ["20 12:30>70"] and entry.json_at("audience") == `["bo"]`
    expect entry.json_at("number") == "1.000"
    expect not json.parse(entry.body).at("cue").has_value()
  })
}

test "someone outside the company gets 404 for the history and for an entry" {
  with_server(() => {
    (lear, note) = rehearse_storm()
    expect lear.ann.post("{note}/apply", "").status() == 200
    outsider = sign_up("ed")
    expect outsider.get("{lear.path}/history").status() == 404
    expect outsider.get(lear.newest_entry()).status() == 404
    expect lear.bo.get("{lear.path}/history/other").status() == 404
  })
}
