import tasks
import server/scenarios { becomes_true, kill, start, stored_rows, TestClient }
import ./stage { Rehearsal, show_with_open_note, summarize, version_json, with_server }
import ./state { max_removed_notices }

with scenarios

test "a follower keeps an unread notice of an applied note, until they mark its new version" {
  with_server(() => {
    (lear, note) = show_with_open_note()
    proposed = lear.newest_version(lear.bo)
    expect lear.mark(lear.bo, note, proposed) == "204"
    expect lear.ann.post("{note}/apply", "").status() == 200
    expect lear.inbox(lear.bo) == [["2 12:30>70"]] and lear.inbox(lear.cy).is_empty()
    inbox = lear.bo.get("{lear.path}/inbox")
    expect inbox.text_at("notices.0.note.status") == "applied"
    expect inbox.json_at("notices.0.is_unread") == "true"

    expect lear.mark(lear.bo, note, proposed) == "204"
    expect lear.bo.get("{lear.path}/inbox").body == inbox.body
    applied = lear.newest_version(lear.bo)
    expect lear.mark(lear.cy, note, applied) == "409 note_closed"
    expect lear.mark(lear.bo, note, applied) == "204"
    expect lear.inbox(lear.bo).is_empty()
    expect lear.mark(lear.bo, note, applied) == "409 note_closed"
  })
}

test "a notice keeps its before and after through edits and restarts, until its cue is cut" {
  with_server(() => {
    (lear, note) = show_with_open_note()
    hovel = "{lear.path}/cues/{lear.cues[1]}"
    expect lear.ann.post("{note}/apply", "").status() == 200
    expect lear.ann.post("{lear.path}/renumber", `{"first":10,"step":10}`).status() == 204
    expect lear.ann.patch(hovel, `{"levels":[{"light":12,"level":40}]}`).status() == 200
    lear.follow(lear.bo, [], [])
    lear.follow(lear.cy, [lear.dover], [12])
    kill()
    start([])
    expect lear.inbox(lear.bo) == [["20 12:70>40"], ["20 12:30>70"]]
    expect lear.inbox(lear.cy).is_empty()

    version = lear.bo.get("{lear.path}/inbox").text_at("notices.1.version")
    expect lear.ann.delete(hovel).status() == 204
    expect lear.inbox(lear.bo).is_empty()
    expect lear.mark(lear.bo, note, version) == "409 note_closed"
  })
}

test "a confined note notifies only its own audience, and leaving drops a notice for good" {
  with_server(() => {
    (lear, note) = show_with_open_note()
    lear.follow(lear.cy, [], [12])
    expect lear.ann.post("{note}/confine", "").status() == 200
    expect lear.ann.post("{note}/apply", "").status() == 200
    expect lear.inbox(lear.bo).is_empty() and lear.inbox(lear.cy) == [["1 12:30>70"]]

    expect lear.ann.delete("{lear.path}/company/cy").status() == 204
    expect lear.ann.put("{lear.path}/company/cy", `{"role":"staff"}`).status() == 200
    expect lear.inbox(lear.cy).is_empty()
  })
}

test "applied notes are paged among the open ones, and a withdrawn one notifies nobody" {
  with_server(() => {
    (lear, note) = show_with_open_note()
    expect lear.ann.post("{note}/apply", "").status() == 200
    second = lear.post_note(lear.cues[0], [(12, 90)])
    first_page = lear.bo.get("{lear.path}/inbox?limit=1")
    expect first_page.text_at("notices.0.note.status") == "open"
    expect summarize(first_page, "notices.0.") == ["2 12:70>90"]
    last_page = lear.bo.get("{lear.path}/inbox?limit=1&from={first_page.text_at("next")}")
    expect last_page.text_at("notices.0.note.status") == "applied"
    expect summarize(last_page, "notices.0.") == ["2 12:30>70"]

    expect lear.ann.post("{second}/withdraw", "").status() == 200
    expect lear.inbox(lear.bo) == [["2 12:30>70"]]
  })
}

test "a cut cue drops out of a notice, and one that's put in another scene stays" {
  with_server(() => {
    (lear, note) = show_with_open_note()
    lear.follow(lear.cy, [], [12])
    expect lear.ann.post("{note}/apply", "").status() == 200
    version = lear.newest_version(lear.cy)
    _ = lear.insert_cue("2.5", lear.hovel, [])
    in_dover = stage.cue_json("2", lear.dover, [])
    expect lear.ann.patch("{lear.path}/cues/{lear.cues[1]}", in_dover).status() == 200
    expect lear.ann.delete("{lear.path}/cues/{lear.cues[0]}").status() == 204
    expect lear.inbox(lear.bo) == [["2.500 12:70>0"], ["2 12:30>70"]]
    expect lear.inbox(lear.cy) == [["2 12:70>0", "2.500 12:70>0"], ["2 12:30>70"]]
    for member in [lear.bo, lear.cy] {
      expect member.get("{lear.path}/inbox").text_at("notices.1.affected.0.cue.scene") == lear.dover
    }

    expect lear.mark(lear.cy, note, version) == "204"
    expect lear.inbox(lear.cy) == [["2 12:70>0", "2.500 12:70>0"]] and lear.inbox(lear.bo).size == 2
  })
}

test "marking a proposal as it's applied doesn't mark the notice of what it did" {
  with_server(() => {
    (lear, note) = show_with_open_note()
    proposed = lear.newest_version(lear.bo)
    simulate(only: [], () => _ = tasks.map_index(2, i => if i == 0 {
      expect lear.ann.post("{note}/apply", "").status() == 200
    } else {
      expect lear.mark(lear.bo, note, proposed) == "204"
    }))

    expect lear.inbox(lear.bo) == [["2 12:30>70"]]
    expect lear.is_unread(lear.bo)
  })
}

test "two followers who read and leave at once don't take a third's notice with them" {
  with_server(() => {
    (lear, note) = show_with_open_note()
    for member in [lear.ann, lear.cy] { lear.follow(member, [], [12]) }
    expect lear.ann.post("{note}/apply", "").status() == 200
    version = lear.newest_version(lear.ann)
    simulate(only: [], () => _ = tasks.map_index(2, i => if i == 0 {
      expect lear.mark(lear.ann, note, version) == "204"
    } else {
      expect lear.cy.delete("{lear.path}/company/cy").status() == 204
    }))

    expect lear.inbox(lear.ann).is_empty() and lear.inbox(lear.bo) == [["2 12:30>70"]]
  })
}

test "whatever fails, a follower has an applied notice just if their level has changed" {
  with_server(() => {
    (lear, note) = show_with_open_note()
    _ = simulate(() => lear.ann.post("{note}/apply", ""))
    is_applied = lear.bo.get("{lear.path}/inbox").text_at("notices.0.note.status") == "applied"
    expect lear.inbox(lear.bo) == [["2 12:30>70"]]
    expect lear.levels_of_light_12() == if is_applied { [70, 70, 50] } else { [30, 30, 50] }
  })
}

// Bo is told of each.
fn edit_storm(lear: Rehearsal, times: Int) {
  for done in 0..times { expect lear.set_levels(0, [(12, 31 + done % 2)]) == 200 }
}

// `extra` is how many he has beyond what two changes may remove.
type Extra = Int where 0 <= it <= 3

test "whatever is in an inbox, its member can go, and its notices never come back" (
  extra: Extra,
  is_leaving: Bool,
  is_cut: Bool,
  is_killed: Bool,
) {
  set_time_limit(5m)
  with_server(() => {
    (lear, note) = show_with_open_note()
    edit_storm(lear, 2 * max_removed_notices + extra)
    if is_cut { expect lear.ann.delete(lear.cue_path(1)).status() == 204 }
    remover = if is_leaving { lear.bo } else { lear.ann }
    expect remover.delete("{lear.path}/company/bo").status() == 204
    expect lear.bo.get("{lear.path}/cues").status() == 404
    expect lear.ann.put("{lear.path}/company/bo", `{"role":"staff"}`).status() == 200
    expect lear.bo.get("{lear.path}/follows").body == `{"scenes":[],"lights":[]}`
    if is_killed {
      kill()
      start([])
    }

    expect lear.inbox(lear.bo).is_empty()

    // This note is older than all of his old notices, but he's told of it as it's applied.
    lear.follow(lear.bo, [], [12])
    expect lear.ann.post("{note}/apply", "").status() == 200
    told = lear.inbox(lear.bo)
    expect told.size == 1

    expect becomes_true(1m, () => stored_rows("notices.unread").size == 1)
    expect stored_rows("notices.outcomes").size == 1 and stored_rows("notices.edits").is_empty()
    expect lear.inbox(lear.bo) == told
    expect becomes_true(1m, () => stored_rows("notices.departures").is_empty())
  })
}

test "someone who is added again can't mark an old notice, and others keep theirs" {
  with_server(() => {
    lear = stage.show_of_three_cues()
    lear.follow(lear.cy, [], [12])
    edit_storm(lear, 3)
    (old, others) = (lear.bo.get("{lear.path}/inbox"), lear.inbox(lear.cy))
    expect lear.ann.delete("{lear.path}/company/bo").status() == 204
    expect lear.ann.put("{lear.path}/company/bo", `{"role":"staff"}`).status() == 200
    subject = "{lear.path}/history/{old.text_at("notices.0.edit.id")}"
    expect lear.mark(lear.bo, subject, old.text_at("notices.0.version")) == "404 not_found"
    expect becomes_true(1m, () => stored_rows("notices.unread").size == 3)
    expect lear.inbox(lear.cy) == others
  })
}

test "whatever fails, a member has their seat and their notices or neither" {
  with_server(() => {
    lear = stage.show_of_three_cues()
    edit_storm(lear, 2)
    reply = simulate(() => lear.ann.delete("{lear.path}/company/bo"))
    has_left = lear.bo.get("{lear.path}/cues").status() == 404
    expect has_left or reply.end is not :status(204)
    expect lear.ann.put("{lear.path}/company/bo", `{"role":"staff"}`).status() == 200
    left = if has_left { 0 } else { 2 }
    expect lear.inbox(lear.bo).size == left
    expect becomes_true(5m, () => stored_rows("notices.unread").size == left)
  })
}
