import tasks
import server/scenarios { becomes_true, kill, start, stored_rows, TestClient }
import ./stage { Rehearsal, show_with_open_note, summarize, version_json, with_server }

with scenarios

test "a notice keeps its before and after through edits and restarts, until its cue is cut" {
  with_server(() => {
    (lear, note) = show_with_open_note()
    hovel = "{lear.path}/cues/{lear.cues[1]}"
    expect lear.ann.post("{note}/apply", "").status() == 200
    expect lear.ann.post("{lear.path}/renumber", `{"first":10,"step":10}`).status() == 204
    expect lear.ann.patch(hovel, `{"levels":[{"light":12,"level":40}]}`).status() == 200
    lear.follow(lear.bo, [], [])
    lear.follow(lear.cy, [lear.dover], [12])
    kill()
    start([])
    expect lear.inbox(lear.bo) == [["20 12:70>40"], ["20 12:30>70"]]
    expect lear.inbox(lear.cy).is_empty()

    version = lear.bo.get("{lear.path}/inbox").text_at("notices.1.version")
    expect lear.ann.delete(hovel).status() == 204
    expect lear.inbox(lear.bo).is_empty()
    expect lear.mark(lear.bo, note, version) == "409 note_closed"
  })
}

test "a cut cue drops out of a notice, and one that's put in another scene stays" {
  with_server(() => {
    (lear, note) = show_with_open_note()
    lear.follow(lear.cy, [], [12])
    expect lear.ann.post("{note}/apply", "").status() == 200
    version = lear.newest_version(lear.cy)
    _ = lear.insert_cue("2.5", lear.hovel, [])
    in_dover = stage.cue_json("2", lear.dover, [])
    expect lear.ann.patch("{lear.path}/cues/{lear.cues[1]}", in_dover).status() == 200
    expect lear.ann.delete("{lear.path}/cues/{lear.cues[0]}").status() == 204
    expect lear.inbox(lear.bo) == [["2.500 12:70>0"], ["2 12:30>70"]]
    expect lear.inbox(lear.cy) == [["2 12:70>0", "2.500 12:70>0"], ["2 12:30>70"]]
    for member in [lear.bo, lear.cy] {
      expect member.get("{lear.path}/inbox").text_at("notices.1.affected.0.cue.scene") == lear.dover
    }

    expect lear.mark(lear.cy, note, version) == "204"
    expect lear.inbox(lear.cy) == [["2 12:70>0", "2.500 12:70>0"]] and lear.inbox(lear.bo).size == 2
  })
}

test "whatever fails, a follower has an applied notice just if their level has changed" {
  with_server(() => {
    (lear, note) = show_with_open_note()
    _ = simulate(() => lear.ann.post("{note}/apply", ""))
    is_applied = lear.bo.get("{lear.path}/inbox").text_at("notices.0.note.status") == "applied"
    expect lear.inbox(lear.bo) == [["2 12:30>70"]]
    expect lear.levels_of_light_12() == if is_applied { [70, 70, 50] } else { [30, 30, 50] }
  })
}
