import tasks
import server/scenarios
import ./stage {
  levels, show_of_two_lights, show_with_open_note, summarize, version_json, with_server,
}

with scenarios

test "a note shows every cue that would inherit its levels, until it's withdrawn" {
  with_server(() => {
    lear = show_of_two_lights()
    note = lear.post_note(lear.cues[1], [(1, 60), (2, 10)])
    expect summarize(lear.bo.get(note)) == ["2 1:30>60 2:0>10", "3 1:30>60", "4 1:30>60"]
    expect lear.bo.get("{lear.path}/notes").text_at("notes.0.author") == "ann"

    expect lear.bo.post("{note}/withdraw", "").status() == 403
    expect lear.ann.post("{note}/withdraw", "").text_at("status") == "withdrawn"
    expect lear.ann.post("{note}/withdraw", "").text_at("error") == "note_closed"
    expect summarize(lear.bo.get(note)).is_empty()
  })
}

test "a note needs a designer, one of the show's cues and 1 to 200 levels" {
  with_server(() => {
    lear = show_of_two_lights()
    path = "{lear.path}/notes"
    expect lear.bo.post(path, stage.note_json(lear.cues[0], [(1, 60)])).status() == 403
    expect lear.ann.post(path, stage.note_json("other", [(1, 60)])).text_at("error")
      == "unknown_cue"
    for (count, status) in [(0, 400), (200, 201), (201, 400)] {
      body = stage.note_json(lear.cues[0], List.filled_by(count, i => (i + 1, 60)))
      expect lear.ann.post(path, body).status() == status
    }
  })
}

test "a note stays on its cue when another cue takes that number" {
  with_server(() => {
    lear = show_of_two_lights()
    note = lear.post_note(lear.cues[1], [(1, 60)])
    expect lear.ann.post("{lear.path}/renumber", `{"first":2,"step":1}`).status() == 204
    expect lear.bo.get(note).text_at("note.cue.id") == lear.cues[1]
    expect summarize(lear.bo.get(note)) == ["3 1:30>60", "4 1:30>60", "5 1:30>60"]
  })
}

test "a cue can't be cut while a note on it is open" {
  with_server(() => {
    lear = show_of_two_lights()
    note = lear.post_note(lear.cues[1], [(1, 60)])
    cue = "{lear.path}/cues/{lear.cues[1]}"
    expect lear.ann.delete(cue).text_at("error") == "has_open_notes"
    expect lear.ann.post("{note}/withdraw", "").status() == 200
    expect lear.ann.delete(cue).status() == 204
    expect lear.bo.get(note).status() == 200
  })
}

test "if a cue is cut as a note is posted on it, only one of the two succeeds" {
  with_server(() => {
    lear = show_of_two_lights()
    statuses = simulate(only: [], () => tasks.map_index(2, i => {
      if i == 0 {
        return lear.ann.delete("{lear.path}/cues/{lear.cues[1]}").status()
      }

      lear.ann.post("{lear.path}/notes", stage.note_json(lear.cues[1], [(1, 60)])).status()
    }))

    expect statuses == [204, 400] or statuses == [409, 201]
  })
}

test "an applied note tracks on, and becomes the before of the notes that are still open" {
  with_server(() => {
    lear = show_of_two_lights()
    (note, other) =
      (lear.post_note(lear.cues[1], [(1, 60)]), lear.post_note(lear.cues[3], [(1, 5)]))
    expect lear.bo.post("{note}/apply", "").status() == 403
    expect lear.ann.post("{note}/apply", "").text_at("status") == "applied"
    expect lear.ann.post("{note}/apply", "").text_at("error") == "note_closed"
    expect lear.look(lear.cues[3]) == levels([(1, 60), (2, 80)])
    expect summarize(lear.bo.get(other)) == ["4 1:60>5"]
  })
}

test "a confined note spares the other scenes, even in a cue that's inserted later" {
  with_server(() => {
    lear = show_of_two_lights()
    lear.follow(lear.bo, [lear.hovel], [])
    note = lear.post_note(lear.cues[1], [(1, 60)])
    expect lear.bo.post("{note}/confine", "").status() == 403
    expect lear.ann.post("{note}/confine", "").json_at("is_confined") == "true"
    inserted = lear.insert_cue("3.5", lear.hovel, [])
    expect summarize(lear.bo.get(note)) == ["2 1:30>60", "3 1:30>60"]
    expect lear.inbox(lear.bo).is_empty()

    expect lear.ann.post("{note}/apply", "").status() == 200
    expect lear.look(lear.cues[2]) == levels([(1, 60), (2, 80)])
    for cue in [inserted, lear.cues[3]] { expect lear.look(cue) == levels([(1, 30), (2, 80)]) }
  })
}

test "a note isn't applied at all if a restore doesn't fit in its cue" {
  with_server(() => {
    lear = show_of_two_lights()
    _ = lear.insert_cue("3.5", lear.hovel, List.filled_by(1_000, i => (i + 10, 50)))
    note = lear.post_note(lear.cues[1], [(1, 60)])
    expect lear.ann.post("{note}/confine", "").status() == 200
    expect lear.ann.post("{note}/apply", "").status() == 409
    expect lear.look(lear.cues[1]) == levels([(1, 30)])
  })
}

test "whatever fails, two confined notes applied at once each take full effect or none" {
  with_server(() => {
    lear = show_of_two_lights()
    notes = [lear.post_note(lear.cues[1], [(1, 60)]), lear.post_note(lear.cues[2], [(2, 10)])]
    for note in notes { expect lear.ann.post("{note}/confine", "").status() == 200 }
    replies = simulate(() => tasks.map_index(2, i => lear.ann.post("{notes[i]}/apply", "")))

    is_applied = notes.map(note => lear.bo.get(note).text_at("note.status") == "applied")
    for i, reply in replies {
      if reply.end is :status(200) { expect is_applied[i] }
    }

    expect lear.look(lear.cues[2]) == levels([
      (1, if is_applied[0] { 60 } else { 30 }),
      (2, if is_applied[1] { 10 } else { 80 }),
    ])
    expect lear.look(lear.cues[3]) == levels([(1, 30), (2, 80)])
  })
}

test "a version can't be applied once the note would reach further" {
  with_server(() => {
    (lear, note) = show_with_open_note()
    seen = version_json(lear.ann.get(note).text_at("version"))
    expect lear.ann.patch("{lear.path}/cues/{lear.cues[2]}", `{"levels":[]}`).status() == 200
    refused = lear.ann.post("{note}/apply", seen)
    expect refused.status() == 409 and refused.text_at("error") == "stale_note"
    expect lear.levels_of_light_12() == [30, 30, 30]

    again = lear.ann.get(note)
    expect again.text_at("note.status") == "open"
    expect lear.ann.post("{note}/apply", version_json(again.text_at("version"))).status() == 200
    expect lear.levels_of_light_12() == [70, 70, 70]
    expect lear.inbox(lear.cy) == [["3 12:50>30"], ["3 12:30>70"]]
    expect lear.ann.post("{note}/apply", seen).text_at("error") == "note_closed"
    expect not lear.ann.get(note).contains(`"version"`)
  })
}

test "a version goes by the audience, and not by objections, numbers or labels" {
  with_server(() => {
    (lear, note) = show_with_open_note()
    seen = version_json(lear.ann.get(note).text_at("version"))
    lear.follow(lear.cy, [lear.dover], [12])
    expect lear.ann.post("{note}/apply", seen).text_at("error") == "stale_note"

    lear.follow(lear.cy, [lear.dover], [])
    expect lear.bo.post("{note}/thread", `{"text":"Too bright"}`).status() == 201
    expect lear.ann.post("{lear.path}/renumber", `{"first":10,"step":10}`).status() == 204
    expect lear.ann.patch("{lear.path}/cues/{lear.cues[1]}", `{"label":"Straw"}`).status() == 200
    expect lear.ann.post("{note}/apply", seen).status() == 200
  })
}

test "only leaving the version out skips its check" {
  with_server(() => {
    (lear, note) = show_with_open_note()
    version = lear.ann.get(note).text_at("version")
    for other in ["", version.repeat(9), lear.newest_version(lear.bo)] {
      expect lear.ann.post("{note}/apply", version_json(other)).text_at("error") == "stale_note"
    }

    for body in [
      `{"version":null}`,
      `{"version":1}`,
      "\{\"version\":\"{version}\",\"is_confined\":true}",
    ] {
      expect lear.ann.post("{note}/apply", body).status() == 400
    }

    expect lear.levels_of_light_12() == [30, 30, 50]
  })
}

test "if a cue is edited as a version is applied, the note does just what that version showed" {
  with_server(() => {
    (lear, note) = show_with_open_note()
    seen = version_json(lear.ann.get(note).text_at("version"))
    statuses = simulate(only: [], () => tasks.map_index(2, i => {
      if i == 0 { return lear.ann.post("{note}/apply", seen).status() }
      lear.ann.patch("{lear.path}/cues/{lear.cues[0]}", `{"levels":[{"light":12,"level":10}]}`)
        .status()
    }))

    // Had the note been applied after the edit, its cues would be at 70.
    expect statuses == [200, 200] or statuses == [409, 200]
    expect lear.levels_of_light_12() == [10, 10, 50]
  })
}
