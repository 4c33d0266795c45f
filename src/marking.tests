import tasks
import server/scenarios
import ./stage { show_of_two_lights, show_with_open_note, with_server }

with scenarios

test "a notice that's been read is unread again only when the follower's own changes differ" {
  with_server(() => {
    lear = show_of_two_lights()
    lear.follow(lear.bo, [lear.hovel], [])
    note = lear.post_note(lear.cues[1], [(1, 60)])
    expect lear.is_unread(lear.bo)
    first = lear.newest_version(lear.bo)
    expect lear.mark(lear.bo, note, first) == "204"
    expect lear.ann.post("{lear.path}/renumber", `{"first":10,"step":10}`).status() == 204
    _ = lear.insert_cue("25", lear.heath, [])
    expect not lear.is_unread(lear.bo)

    _ = lear.insert_cue("45", lear.hovel, [])
    expect lear.is_unread(lear.bo)
    expect lear.mark(lear.bo, note, first) == "204"  // This version is from before the new cue.
    expect lear.is_unread(lear.bo)
    expect lear.mark(lear.bo, note, lear.newest_version(lear.bo)) == "204"
    expect not lear.is_unread(lear.bo)
  })
}

test "a late mark of another version leaves a notice read, or unread, as it was" {
  with_server(() => {
    (lear, note) = show_with_open_note()
    first = lear.newest_version(lear.bo)
    _ = lear.insert_cue("2.5", lear.hovel, [])
    second = lear.newest_version(lear.bo)
    for version in [second, first, "x"] {
      expect lear.mark(lear.bo, note, version) == "204"
      expect not lear.is_unread(lear.bo)
    }

    _ = lear.insert_cue("2.7", lear.hovel, [])
    expect lear.is_unread(lear.bo)
    expect lear.mark(lear.bo, note, second) == "204"
    expect lear.is_unread(lear.bo)
  })
}

test "a follower keeps an unread notice of an applied note, until they mark its new version" {
  with_server(() => {
    (lear, note) = show_with_open_note()
    proposed = lear.newest_version(lear.bo)
    expect lear.mark(lear.bo, note, proposed) == "204"
    expect lear.ann.post("{note}/apply", "").status() == 200
    expect lear.inbox(lear.bo) == [["2 12:30>70"]] and lear.inbox(lear.cy).is_empty()
    inbox = lear.bo.get("{lear.path}/inbox")
    expect inbox.text_at("notices.0.note.status") == "applied"
    expect inbox.json_at("notices.0.is_unread") == "true"

    expect lear.mark(lear.bo, note, proposed) == "204"
    expect lear.bo.get("{lear.path}/inbox").body == inbox.body
    applied = lear.newest_version(lear.bo)
    expect lear.mark(lear.cy, note, applied) == "409 note_closed"
    expect lear.mark(lear.bo, note, applied) == "204"
    expect lear.inbox(lear.bo).is_empty()
    expect lear.mark(lear.bo, note, applied) == "409 note_closed"
  })
}

test "marking a proposal as it's applied doesn't mark the notice of what it did" {
  with_server(() => {
    (lear, note) = show_with_open_note()
    proposed = lear.newest_version(lear.bo)
    simulate(only: [], () => _ = tasks.map_index(2, i => if i == 0 {
      expect lear.ann.post("{note}/apply", "").status() == 200
    } else {
      expect lear.mark(lear.bo, note, proposed) == "204"
    }))

    expect lear.inbox(lear.bo) == [["2 12:30>70"]]
    expect lear.is_unread(lear.bo)
  })
}
