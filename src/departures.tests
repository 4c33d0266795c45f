import tasks
import server/private_rows { Private }
import server/scenarios { becomes_true, kill, start, stored_rows }
import ./following { Follows }
import ./samples
import ./stage { Rehearsal, show_with_open_note, with_server }

test "a confined note notifies only its own audience, and leaving drops a notice for good"
    with scenarios {
  with_server(() => {
    (lear, note) = show_with_open_note()
    lear.follow(lear.cy, [], [12])
    expect lear.ann.post("{note}/confine", "").status() == 200
    expect lear.ann.post("{note}/apply", "").status() == 200
    expect lear.inbox(lear.bo).is_empty() and lear.inbox(lear.cy) == [["1 12:30>70"]]

    expect lear.ann.delete("{lear.path}/company/cy").status() == 204
    expect lear.ann.put("{lear.path}/company/cy", `{"role":"staff"}`).status() == 200
    expect lear.inbox(lear.cy).is_empty()
  })
}

test "two followers who read and leave at once don't take a third's notice with them"
    with scenarios {
  with_server(() => {
    (lear, note) = show_with_open_note()
    for member in [lear.ann, lear.cy] { lear.follow(member, [], [12]) }
    expect lear.ann.post("{note}/apply", "").status() == 200
    version = lear.newest_version(lear.ann)
    simulate(only: [], () => _ = tasks.map_index(2, i => if i == 0 {
      expect lear.mark(lear.ann, note, version) == "204"
    } else {
      expect lear.cy.delete("{lear.path}/company/cy").status() == 204
    }))

    expect lear.inbox(lear.ann).is_empty() and lear.inbox(lear.bo) == [["2 12:30>70"]]
  })
}

// Bo is told of each.
fn edit_storm(lear: Rehearsal, times: Int) {
  for done in 0..times { expect lear.set_levels(0, [(12, 31 + done % 2)]) == 200 }
}

// `extra` is how many he has beyond what two changes may remove.
type Extra = Int where 0 <= it <= 3

test "whatever is in an inbox, its member can go, and its notices never come back" (
  extra: Extra,
  is_leaving: Bool,
  is_cut: Bool,
  is_killed: Bool,
) with scenarios {
  set_time_limit(5m)
  with_server(() => {
    (lear, note) = show_with_open_note()
    edit_storm(lear, 2 * max_removed_notices + extra)
    if is_cut { expect lear.ann.delete(lear.cue_path(1)).status() == 204 }
    remover = if is_leaving { lear.bo } else { lear.ann }
    expect remover.delete("{lear.path}/company/bo").status() == 204
    expect lear.bo.get("{lear.path}/cues").status() == 404
    expect lear.ann.put("{lear.path}/company/bo", `{"role":"staff"}`).status() == 200
    expect lear.bo.get("{lear.path}/follows").body == `{"scenes":[],"lights":[]}`
    if is_killed {
      kill()
      start([])
    }

    expect lear.inbox(lear.bo).is_empty()

    // This note is older than all of his old notices, but he's told of it as it's applied.
    lear.follow(lear.bo, [], [12])
    expect lear.ann.post("{note}/apply", "").status() == 200
    told = lear.inbox(lear.bo)
    expect told.size == 1

    expect becomes_true(1m, () => stored_rows("notices.unread").size == 1)
    expect stored_rows("notices.outcomes").size == 1 and stored_rows("notices.edits").is_empty()
    expect lear.inbox(lear.bo) == told
    expect becomes_true(1m, () => stored_rows("notices.departures").is_empty())
  })
}

test "someone who is added again can't mark an old notice, and others keep theirs" with scenarios {
  with_server(() => {
    lear = stage.show_of_three_cues()
    lear.follow(lear.cy, [], [12])
    edit_storm(lear, 3)
    (old, others) = (lear.bo.get("{lear.path}/inbox"), lear.inbox(lear.cy))
    expect lear.ann.delete("{lear.path}/company/bo").status() == 204
    expect lear.ann.put("{lear.path}/company/bo", `{"role":"staff"}`).status() == 200
    subject = "{lear.path}/history/{old.text_at("notices.0.edit.id")}"
    expect lear.mark(lear.bo, subject, old.text_at("notices.0.version")) == "404 not_found"
    expect becomes_true(1m, () => stored_rows("notices.unread").size == 3)
    expect lear.inbox(lear.cy) == others
  })
}

test "whatever fails, a member has their seat and their notices or neither" with scenarios {
  with_server(() => {
    lear = stage.show_of_three_cues()
    edit_storm(lear, 2)
    reply = simulate(() => lear.ann.delete("{lear.path}/company/bo"))
    has_left = lear.bo.get("{lear.path}/cues").status() == 404
    expect has_left or reply.end is not :status(204)
    expect lear.ann.put("{lear.path}/company/bo", `{"role":"staff"}`).status() == 200
    left = if has_left { 0 } else { 2 }
    expect lear.inbox(lear.bo).size == left
    expect becomes_true(5m, () => stored_rows("notices.unread").size == left)
  })
}

test "someone who is removed from one show keeps their notices in another" with scenarios {
  with_server(() => {
    lear = stage.show_of_three_cues()
    other = stage.with_three_cues(stage.assemble_with(lear.ann, lear.bo, lear.cy))
    for show in [lear, other] { expect show.set_levels(0, [(12, 40)]) == 200 }
    expect lear.ann.delete("{lear.path}/company/bo").status() == 204
    expect lear.bo.get("{lear.path}/inbox").status() == 404
    expect other.inbox(lear.bo) == [["2 12:30>40"]]
    kill()
    start([])
    expect other.inbox(lear.bo) == [["2 12:30>40"]]
  })
}

test "a notice stays read through a change of follows, but not through leaving" with scenarios {
  with_server(() => {
    (lear, note) = show_with_open_note()
    expect lear.mark(lear.bo, note, lear.newest_version(lear.bo)) == "204"
    lear.follow(lear.bo, [], [])
    expect lear.inbox(lear.bo).is_empty()
    lear.follow(lear.bo, [lear.hovel], [])
    expect lear.inbox(lear.bo) == [["2 12:30>70"]] and not lear.is_unread(lear.bo)

    expect lear.bo.delete("{lear.path}/company/bo").status() == 204
    expect lear.ann.put("{lear.path}/company/bo", `{"role":"staff"}`).status() == 200
    lear.follow(lear.bo, [lear.hovel], [])
    expect lear.inbox(lear.bo) == [["2 12:30>70"]] and lear.is_unread(lear.bo)
  })
}

// A running server's sweep is too quick for a test to act in the middle of it, so the next test
// takes the sweep's steps by hand.
type Count = Int where 1 <= it <= 300
type Step = edits(Count) | post(Count) | apply(Count) | leave | sweep
type Steps = List<Step> where it.size <= 12

// `open` has the ids of the open notes, and `told` has Bo's subjects since he last left.
type Run { state: State = State {}, ids: Int = 0, open: List<Text> = [], told: List<Text> = [] }

fn Run.new_id(edit self) -> Text {
  @ids += 1
  @ids.zero_pad(6)
}

fn Run.tell(edit self, subject: Text) {
  @state.notices.unread.insert(("lear", "bo", subject), Private("lear", Follows {}))
  @told.push(subject)
}

fn Run.take_step(edit self, step: Step) {
  match step {
    :edits(count) => for _ in 0..count { @tell(@new_id()) }
    :post(count) => for _ in 0..count {
      id = @new_id()
      @state.notes.insert(("lear", id), Private("lear", samples.note()))
      @open.push(id)
    }
    :apply(count) => for _ in 0..count {
      id = @open.pop() else break
      @state.notes.remove(("lear", id))
      @tell(id)
    }
    :leave => {
      drop_notices(edit @state, Moment.epoch(), "lear", "bo")
      @told.clear()
    }
    :sweep => if @state.notices.departures.has(("lear", "bo")) {
      var tx = saved_state.fake_tx("", Moment.epoch())
      sweep(edit @state, edit tx, ("lear", "bo"))
    }
  }
}

test "a member has just the notices from since they last left, at every point of a sweep" (
  steps: Steps,
) {
  var run = Run {}

  // The first notices that the sweep meets are of older notes, which it has to leave.
  opening: List<Step> = [:post(250), :edits(300), :leave, :apply(240)]
  for step in opening + steps {
    run.take_step(step)
    kept =
      run.state.notices.unread.keys_in(:all).filter(key => not is_dropped(run.state.notices, key))
    expect kept.map(((_, _, subject)) => copy subject) == run.told.sorted()
  }

  for _ in 0..=run.ids.ceil_div(max_removed_notices) { run.take_step(:sweep) }
  expect run.state.notices.departures.size() == 0
  expect run.state.notices.unread.size() == run.told.size
}
