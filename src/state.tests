// These tests break each rule in `State.rules` on purpose. The routes never do, so nothing else
// would notice if a rule were weakened or removed.

import ./notices
import ./proposals { Change, Span }
import ./samples

// Ann has founded the show "lear", and Bo is on its staff.
fn sample() -> State {
  var state = State {}
  add_show(edit state, "lear")
  seat(edit state, "ann", :designer)
  seat(edit state, "bo", :staff)
  state.follows.put(("lear", "ann"), Private("lear", Follows { lights: Set.of([1]) }))
  add_scene(edit state, "heath")
  put_cue(edit state, "storm", 1)
  put_note(edit state, "open", samples.note())
  put_post(edit state, "first", "ann")
  put_note(edit state, "closed", Note { ..samples.note(), status: :withdrawn })
  state
}

fn put_post(edit state: State, id: Str, author: Str) {
  post = Post { reply_to: none, author, posted_at: Moment.epoch(), text: "No." }
  state.posts.put(("lear", "open", id), Private("lear", post))
}

fn put_note(edit state: State, id: Str, note: Note) {
  state.notes.put(("lear", id), Private("lear", note))
}

fn put_cue(edit state: State, id: Str, number: Int, scene: Str = "heath", lights: Int = 0) {
  var levels = Levels()
  for light in 1..=lights { levels[light] = 50 }
  cue = Cue { scene, levels: Frozen.of(levels) }
  state.cues.put(("lear", id), Private("lear", NumberedCue {
    number: CueNumber(number),
    label: "",
    cue,
  }))
}

fn add_scene(edit state: State, id: Str) {
  state.scenes.put(("lear", id), Private("lear", Scene { name: "A scene" }))
}

fn seat(edit state: State, member: Str, role: Role) {
  state.seats.put(("lear", member), Private("lear", Seat { name: member, role }))
}

fn add_show(edit state: State, id: Str) {
  state.shows.put(id, Private(id, Show { title: "King Lear", founder: "ann" }))
}

// Returns the name or message of the rule that stops `user_id` from making this edit.
fn refusal(user_id: Str, make_edit: fn(edit State)) -> Text? {
  refusal_after(sample(), user_id, make_edit)
}

fn refusal_after(before: State, user_id: Str, make_edit: fn(edit State)) -> Text? {
  var after = copy before, tx = saved_state.fake_tx(user_id, Moment.epoch())
  make_edit(edit after)
  saved_state.run_rules(before, after, edit tx)
  tx.broken_rule.map(rule => "{rule}")
}

test "a show is never changed or removed" {
  expect refusal("ann", state => state.shows.remove("lear")) == "a show is never changed or removed"
}

test "a member founds at most 100 shows" {
  expect refusal("ann", state => for i in 1..100 { add_show(edit state, "{i}") }) is none
  expect refusal("ann", state => for i in 1..101 { add_show(edit state, "{i}") })
    == "You can found at most 100 shows."
}

test "only a designer changes the company, though anyone may leave" {
  rule = "only a designer changes the company, though anyone may leave"
  expect refusal("ann", state => seat(edit state, "cy", :staff)) is none
  expect refusal("bo", state => state.seats.remove(("lear", "bo"))) is none
  expect refusal("bo", state => seat(edit state, "bo", :designer)) == rule
  expect refusal("cy", state => seat(edit state, "cy", :staff)) == rule
}

test "a company has at most 200 members" {
  expect refusal("ann", state => for i in 2..200 { seat(edit state, "{i}", :staff) }) is none
  expect refusal("ann", state => for i in 2..201 { seat(edit state, "{i}", :staff) })
    == "A company can have at most 200 members."
}

test "only a designer changes scenes, and none is removed" {
  rule = "only a designer changes scenes, and none is removed"
  expect refusal("bo", state => add_scene(edit state, "hovel")) == rule
  expect refusal("ann", state => state.scenes.remove(("lear", "heath"))) == rule
}

test "a show has at most 500 scenes" {
  expect refusal("ann", state => for i in 1..500 { add_scene(edit state, "{i}") }) is none
  expect refusal("ann", state => for i in 1..501 { add_scene(edit state, "{i}") })
    == "A show can have at most 500 scenes."
}

test "only a designer changes cues, and each is in one of its show's scenes" {
  expect refusal("bo", state => put_cue(edit state, "calm", 2)) == "only a designer changes cues"
  expect refusal("bo", state => state.cues.remove(("lear", "storm")))
    == "only a designer changes cues"
  expect refusal("ann", state => put_cue(edit state, "calm", 2, scene: "other"))
    == "a cue is in one of its show's scenes"
}

test "a cue only passes another by a move that's counted" {
  var before = sample()
  put_cue(edit before, "calm", 10)
  put_cue(edit before, "dawn", 20)
  rule = "a cue only passes another by a move that's counted"
  expect refusal_after(before, "ann", state => put_cue(edit state, "calm", 19)) is none
  expect refusal_after(before, "ann", state => put_cue(edit state, "calm", 21)) == rule
  expect refusal_after(before, "ann", state => put_cue(edit state, "dawn", 9)) == rule
}

fn put_count(edit state: State, id: Str, count: Int) {
  state.moves.put("lear", Private("lear", Moves { counts: Map.of_pairs([(Text(id), count)]) }))
}

test "the move that's counted has to be the passing cue's own" {
  var before = sample()
  put_cue(edit before, "calm", 10)
  for (counted, expected) in [
    ("storm", none),
    ("calm", some("a cue only passes another by a move that's counted")),
  ] {
    expect refusal_after(before, "ann", state => {
      put_cue(edit state, "storm", 11)
      put_count(edit state, counted, 1)
    }) == expected
  }
}

test "only a designer moves cues, and a cue's count of moves never falls" {
  rule = "only a designer moves cues, and a cue's count of moves never falls"
  var before = sample()
  put_cue(edit before, "calm", 10)
  put_count(edit before, "calm", 2)
  expect refusal_after(before, "bo", state => put_count(edit state, "calm", 3)) == rule
  expect refusal_after(before, "ann", state => put_count(edit state, "calm", 1)) == rule
  expect refusal_after(before, "ann", state => state.moves.remove("lear")) == rule
  expect refusal_after(before, "ann", state => {
    state.cues.remove(("lear", "calm"))
    put_count(edit state, "storm", 1)
  }) is none
}

test "the order before a show's first move is kept" {
  var before = sample()
  before.moves.put("lear", Private("lear", Moves { first_order: Map.of_pairs([("storm", 0)]) }))
  expect refusal_after(before, "ann", state => put_count(edit state, "storm", 1))
    == "the order before a show's first move is kept"
}

test "a show has at most 2,000 cues, which each set at most 1,000 lights" {
  expect refusal("ann", state => for i in 2..=2_000 { put_cue(edit state, "{i}", i) }) is none
  expect refusal("ann", state => for i in 2..=2_001 { put_cue(edit state, "{i}", i) })
    == "A show can have at most 2,000 cues."
  expect refusal("ann", state => put_cue(edit state, "calm", 2, lights: 1_000)) is none
  expect refusal("ann", state => put_cue(edit state, "calm", 2, lights: 1_001))
    == "A cue can set at most 1,000 lights."
}

test "only a designer changes notes" {
  expect refusal("bo", state => put_note(edit state, "new", samples.note()))
    == "only a designer changes notes"
}

test "a note keeps its cue and its levels, and a closed one never changes" {
  rule = "a note keeps its cue and its levels, and a closed one never changes"
  expect refusal("ann", state => put_note(edit state, "open", Note {
    ..samples.note(),
    cue: "calm",
  })) == rule

  expect refusal("ann", state => put_note(edit state, "open", Note {
    ..samples.note(),
    levels: Map(),
  })) == rule

  expect refusal("ann", state => put_note(edit state, "closed", samples.note())) == rule
  expect refusal("ann", state => state.notes.remove(("lear", "closed"))) == rule
}

test "an open note's cue is in the cue list" {
  rule = "an open note's cue is in the cue list"
  expect refusal("ann", state => put_note(edit state, "new", Note {
    ..samples.note(),
    cue: "calm",
  })) == rule

  expect refusal("ann", state => state.cues.remove(("lear", "storm"))) == rule
}

test "a show has at most 200 open notes, and 20,000 in all" {
  (status, limit) = each((Status.open, 200 - 1), (Status.withdrawn, 20_000 - 2))
  note = Note { ..samples.note(), status }
  expect refusal("ann", state => for i in 0..limit { put_note(edit state, "{i}", note) }) is none
  expect refusal("ann", state => for i in 0..=limit { put_note(edit state, "{i}", note) })
    == "A show can have at most 200 open notes, and 20,000 in all."
}

test "a member's follows are their own, and end when they leave" {
  rule = "a member's follows are their own, and end when they leave"
  nothing = Private("lear", Follows {})
  expect refusal("bo", state => state.follows.put(("lear", "bo"), nothing)) is none
  expect refusal("cy", state => state.follows.put(("lear", "cy"), nothing)) == rule
  expect refusal("bo", state => state.follows.remove(("lear", "ann"))) == rule
  expect refusal("ann", state => {
    seat(edit state, "bo", :designer)
    state.seats.remove(("lear", "ann"))
  }) == rule
}

test "a confined note stays confined" {
  confined = Note { ..samples.note(), is_confined: true }
  expect may_become(samples.note(), confined) and not may_become(confined, samples.note())
}

test "a post is by the member that it names, and never changes" {
  rule = "a post is by the member that it names, and never changes"
  expect refusal("bo", state => put_post(edit state, "new", "ann")) == rule
  expect refusal("cy", state => put_post(edit state, "new", "cy")) == rule
  expect refusal("bo", state => put_post(edit state, "first", "bo")) == rule
  expect refusal("ann", state => state.posts.remove(("lear", "open", "first"))) == rule
}

test "a member has at most 100 posts in a thread" {
  expect refusal("bo", state => for i in 0..100 { put_post(edit state, "{i}", "bo") }) is none
  expect refusal("bo", state => for i in 0..101 { put_post(edit state, "{i}", "bo") })
    == "You can have at most 100 posts in a thread."
}

test "only a member marks their own notices as read" {
  rule = "only a member marks their own notices as read"
  receipt = Private("lear", Receipt { version: "1" })
  expect refusal("bo", state => state.receipts.put(("lear", "bo", "open"), receipt)) is none
  expect refusal("ann", state => state.receipts.put(("lear", "bo", "open"), receipt)) == rule
  expect refusal("cy", state => state.receipts.put(("lear", "cy", "open"), receipt)) == rule
}

fn put_notice(edit state: State, member: Str, note: Str, lights: List<tracking.Light> = [1]) {
  state.notices.unread.put(("lear", member, note), Private("lear", Follows {
    lights: Set.of(lights),
  }))
}

fn put_outcome(edit state: State, note: Str, spans: Size = 0) {
  span = Span { change: Change { light: 1, before: 0, after: 60 }, until: 1 }
  outcome = Outcome { cues: Map(), spans: List.filled(spans, span) }
  state.notices.outcomes.put(("lear", note), Private("lear", outcome))
}

fn apply_for(edit state: State, member: Str) {
  put_note(edit state, "open", Note { ..samples.note(), status: :applied })
  put_outcome(edit state, "open")
  put_notice(edit state, member, "open")
}

// The note "open" has been applied, and only Bo has a notice of it.
fn applied_sample() -> State {
  var state = sample()
  apply_for(edit state, "bo")
  state
}

fn drop_notice(edit state: State) { notices.remove(edit state.notices, "lear", "bo", "open") }

test "a notice is made with its edit or as its note is applied, and ends when its member leaves" {
  rule = "a notice is made with its edit or as its note is applied, and ends when its member leaves"
  expect refusal("ann", state => apply_for(edit state, "bo")) is none
  expect refusal("ann", state => apply_for(edit state, "cy")) == rule
  expect refusal("ann", state => put_notice(edit state, "bo", each("open", "closed"))) == rule

  before = applied_sample()
  expect refusal_after(before, "ann", state => put_notice(edit state, "ann", "open")) == rule
  expect refusal_after(before, "ann", state => state.seats.remove(("lear", "bo"))) == rule
}

test "a notice stays as it is until its member reads it or leaves" {
  rule = "a notice stays as it is until its member reads it or leaves"
  before = applied_sample()
  expect refusal_after(before, "bo", state => put_notice(edit state, "bo", "open", [2])) == rule
  expect refusal_after(before, "ann", state => put_outcome(edit state, "open", spans: 1)) == rule
  expect refusal_after(before, "ann", state => state.notices.outcomes.remove(("lear", "open")))
    == rule
  expect refusal_after(before, "ann", state => drop_notice(edit state)) == rule
  expect refusal_after(before, "bo", state => drop_notice(edit state)) is none
  expect refusal_after(before, "ann", state => {
    state.seats.remove(("lear", "bo"))
    drop_notice(edit state)
  }) is none
}

test "an outcome, and an edit's entry, are kept just while they have notices" {
  rule = "an outcome, and an edit's entry, are kept just while they have notices"
  before = applied_sample()
  expect refusal_after(before, "ann", state => put_outcome(edit state, "closed")) == rule
  expect refusal_after(before, "bo", state => state.notices.unread.remove(("lear", "bo", "open")))
    == rule
}

fn put_entry(edit state: State, id: Int, author: Str = "ann") {
  outcome = Outcome { cues: Map(), spans: [] }
  record = Record { entry: samples.entry(author), old_levels: Map(), outcome, audience: [] }
  state.history.put(("lear", id.zero_pad(4)), Private("lear", record))
}

test "an entry goes last, is by the designer that it names, and never changes" {
  rule = "an entry goes last, is by the designer that it names, and never changes"
  var before = sample()
  put_entry(edit before, 1, "di")
  expect refusal_after(before, "ann", state => put_entry(edit state, 2)) is none
  expect refusal_after(before, "ann", state => put_entry(edit state, each(0, 1))) == rule
  expect refusal_after(before, "ann", state => for id in 2..4 { put_entry(edit state, id) }) == rule
  expect refusal_after(before, "ann", state => put_entry(edit state, 2, "bo")) == rule
  expect refusal_after(before, "bo", state => put_entry(edit state, 2, "bo")) == rule
}

test "a show keeps its newest 1,000 entries" {
  rule = "a show keeps as many of its newest entries as it may"
  var full = sample()
  for id in 1..=1_000 { put_entry(edit full, id) }
  for (dropped, expected) in [("0001", none), ("0002", some(rule)), ("none", some(rule))] {
    expect refusal_after(full, "ann", state => {
      put_entry(edit state, 1_001)
      state.history.remove(("lear", dropped))
    }) == expected
  }

  expect refusal_after(full, "ann", state => state.history.remove(("lear", "0001"))) == rule
}

fn put_edit(edit state: State, author: Str = "ann") {
  state.notices.edits.put(("lear", "0001"), Private("lear", samples.entry(author)))
}

fn notify_of_edit(edit state: State) {
  put_outcome(edit state, "0001")
  put_edit(edit state)
  put_notice(edit state, "bo", "0001")
}

test "the rules about notices cover those of edits" {
  var entered = sample()
  put_entry(edit entered, 1)
  var told = copy entered
  notify_of_edit(edit told)
  expect refusal("ann", state => state = copy told) is none
  expect refusal_after(each(sample(), entered), "ann", state => notify_of_edit(edit state))
    == "a notice is made with its edit or as its note is applied, and ends when its member leaves"

  kept = "a notice stays as it is until its member reads it or leaves"
  expect refusal_after(told, "ann", state => put_edit(edit state, "di")) == kept
  expect refusal_after(told, "ann", state => state.notices.edits.remove(("lear", "0001"))) == kept
  expect refusal("ann", state => put_edit(edit state))
    == "an outcome, and an edit's entry, are kept just while they have notices"
  expect refusal_after(
    told,
    "bo",
    state => notices.remove(edit state.notices, "lear", "bo", "0001"),
  ) is none
}

fn drop_first(edit state: State, count: Int) {
  for id in 0..count {
    notices.remove(edit state.notices, "lear", "bo", id.zero_pad(4))
  }
}

test "a change removes only a few notices" {
  var before = sample()
  for id in 0..300 { put_notice(edit before, "bo", id.zero_pad(4)) }
  expect refusal_after(before, "bo", state => drop_first(edit state, 200)) is none
  expect refusal_after(before, "bo", state => drop_first(edit state, 201))
    == "a change removes only a few notices"
}

fn put_departure(edit state: State, last: Str, open_notes: List<Text> = []) {
  departure = Departure { last, open_notes: Set.of(open_notes), sweep_at: Moment.epoch() }
  state.notices.departures.put(("lear", "bo"), departure)
}

test "all of a member's notices are dropped as they leave, and none at any other time" {
  ended =
    "a notice is made with its edit or as its note is applied, and ends when its member leaves"
  for (last, spared, expected) in [
    ("open", "other", none),
    ("older", "other", some(ended)),
    ("open", "open", some(ended)),
  ] {
    expect refusal_after(applied_sample(), "ann", state => {
      state.seats.remove(("lear", "bo"))
      put_departure(edit state, last, [spared])
    }) == expected
  }

  expect refusal_after(applied_sample(), "ann", state => put_departure(edit state, "open"))
    == "a notice stays as it is until its member reads it or leaves"

  var returned = sample()
  put_departure(edit returned, "open")
  expect refusal_after(returned, "ann", state => apply_for(edit state, "bo")) == ended
}

test "the notices of someone who has left never come back" {
  rule = "the notices of someone who has left never come back"
  var before = applied_sample()
  put_departure(edit before, "open")
  expect refusal_after(before, "", state => state.notices.departures.remove(("lear", "bo"))) == rule
  expect refusal_after(before, "", state => {
    drop_notice(edit state)
    state.notices.departures.remove(("lear", "bo"))
  }) is none

  before.seats.remove(("lear", "bo"))
  expect refusal_after(before, "", state => put_departure(edit state, "older")) == rule
}
