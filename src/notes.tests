import tasks
import server/scenarios
import ./stage { rehearse, summarize, with_server }

with scenarios

test "a note shows every cue that would inherit its levels, until it's withdrawn" {
  with_server(() => {
    lear = rehearse()
    note = lear.post_note(lear.cues[1], [(1, 60), (2, 10)])
    expect summarize(lear.bo.get(note)) == ["2 1:30>60 2:0>10", "3 1:30>60", "4 1:30>60"]
    expect lear.bo.get("{lear.path}/notes").text_at("notes.0.author") == "ann"

    expect lear.bo.post("{note}/withdraw", "").status() == 403
    expect lear.ann.post("{note}/withdraw", "").text_at("status") == "withdrawn"
    expect lear.ann.post("{note}/withdraw", "").text_at("error") == "note_closed"
    expect summarize(lear.bo.get(note)).is_empty()
  })
}

test "a note needs a designer, one of the show's cues and 1 to 200 levels" {
  with_server(() => {
    lear = rehearse()
    path = "{lear.path}/notes"
    expect lear.bo.post(path, stage.note_json(lear.cues[0], [(1, 60)])).status() == 403
    expect lear.ann.post(path, stage.note_json("other", [(1, 60)])).text_at("error")
      == "unknown_cue"
    for (count, status) in [(0, 400), (200, 201), (201, 400)] {
      body = stage.note_json(lear.cues[0], List.filled_by(count, i => (i + 1, 60)))
      expect lear.ann.post(path, body).status() == status
    }
  })
}

test "a note stays on its cue when another cue takes that number" {
  with_server(() => {
    lear = rehearse()
    note = lear.post_note(lear.cues[1], [(1, 60)])
    expect lear.ann.post("{lear.path}/renumber", `{"first":2,"step":1}`).status() == 204
    expect lear.bo.get(note).text_at("note.cue.id") == lear.cues[1]
    expect summarize(lear.bo.get(note)) == ["3 1:30>60", "4 1:30>60", "5 1:30>60"]
  })
}

test "a cue can't be cut while a note on it is open" {
  with_server(() => {
    lear = rehearse()
    note = lear.post_note(lear.cues[1], [(1, 60)])
    cue = "{lear.path}/cues/{lear.cues[1]}"
    expect lear.ann.delete(cue).text_at("error") == "has_open_notes"
    expect lear.ann.post("{note}/withdraw", "").status() == 200
    expect lear.ann.delete(cue).status() == 204
    expect lear.bo.get(note).status() == 200
  })
}

test "if a cue is cut as a note is posted on it, only one of the two succeeds" {
  with_server(() => {
    lear = rehearse()
    statuses = simulate(only: [], () => tasks.map_index(2, i => {
      if i == 0 {
        return lear.ann.delete("{lear.path}/cues/{lear.cues[1]}").status()
      }

      lear.ann.post("{lear.path}/notes", stage.note_json(lear.cues[1], [(1, 60)])).status()
    }))

    expect statuses == [204, 400] or statuses == [409, 201]
  })
}
