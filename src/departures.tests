// A running server's sweep is too quick for a test to act in the middle of it, so this takes the
// sweep's steps by hand.
import server/private_rows { Private }
import ./following { Follows }
import ./samples

type Count = Int where 1 <= it <= 300
type Step = edits(Count) | post(Count) | apply(Count) | leave | sweep
type Steps = List<Step> where it.size <= 12

// `open` has the ids of the open notes, and `told` has Bo's subjects since he last left.
type Run { state: State = State {}, ids: Int = 0, open: List<Text> = [], told: List<Text> = [] }

fn Run.new_id(edit self) -> Text {
  @ids += 1
  @ids.zero_pad(6)
}

fn Run.tell(edit self, subject: Text) {
  @state.notices.unread.insert(("lear", "bo", subject), Private("lear", Follows {}))
  @told.push(subject)
}

fn Run.take_step(edit self, step: Step) {
  match step {
    :edits(count) => for _ in 0..count { @tell(@new_id()) }
    :post(count) => for _ in 0..count {
      id = @new_id()
      @state.notes.insert(("lear", id), Private("lear", samples.note()))
      @open.push(id)
    }
    :apply(count) => for _ in 0..count {
      id = @open.pop() else break
      @state.notes.remove(("lear", id))
      @tell(id)
    }
    :leave => {
      drop_notices(edit @state, Moment.epoch(), "lear", "bo")
      @told.clear()
    }
    :sweep => if @state.notices.departures.has(("lear", "bo")) {
      var tx = saved_state.fake_tx("", Moment.epoch())
      sweep(edit @state, edit tx, ("lear", "bo"))
    }
  }
}

test "a member has just the notices from since they last left, at every point of a sweep" (
  steps: Steps,
) {
  var run = Run {}

  // The first notices that the sweep meets are of older notes, which it has to leave.
  opening: List<Step> = [:post(250), :edits(300), :leave, :apply(240)]
  for step in opening + steps {
    run.take_step(step)
    kept =
      run.state.notices.unread.keys_in(:all).filter(key => not run.state.notices.is_dropped(key))
    expect kept.map(key => copy key.2) == run.told.sorted()
  }

  for _ in 0..=run.ids.ceil_div(max_removed_notices) { run.take_step(:sweep) }
  expect run.state.notices.departures.size() == 0
  expect run.state.notices.unread.size() == run.told.size
}
