import server/private_rows { Private }
import server/saved_state
import server/scenarios { Reply }
import ./following { Follows }
import ./outcomes { ChangedCue, Outcome }
import ./proposals { Change, Span }
import ./samples
import ./state { Entry, NumberedCue, Seat }
import ./stage {
  show_of_two_lights, show_whose_scene_resumes, show_with_open_note, summarize, with_server,
}

with scenarios

test "each follower is shown their own before and after, and nobody else is told" {
  with_server(() => {
    lear = show_of_two_lights()
    lear.follow(lear.ann, [lear.court, lear.dover], [3])
    lear.follow(lear.bo, [lear.hovel], [])
    lear.follow(lear.cy, [], [2])
    note = lear.post_note(lear.cues[1], [(1, 60), (2, 10), (3, 0)])
    expect lear.inbox(lear.ann).is_empty()
    expect lear.inbox(lear.bo) == [["4 1:30>60"]]
    expect lear.inbox(lear.cy) == [["2 2:0>10"]]
    expect lear.ann.get(note).json_at("audience") == `["bo","cy"]`

    expect lear.ann.post("{note}/withdraw", "").status() == 200
    expect lear.inbox(lear.bo).is_empty()
  })
}

test "inserting a cue can take someone out of a note's audience, or bring them in" {
  with_server(() => {
    lear = show_of_two_lights()
    lear.follow(lear.bo, [lear.hovel], [])
    lear.follow(lear.cy, [lear.dover], [])
    note = lear.post_note(lear.cues[1], [(1, 60)])
    expect lear.ann.get(note).json_at("audience") == `["bo"]`

    _ = lear.insert_cue("4.5", lear.dover, [])
    expect lear.inbox(lear.cy) == [["4.500 1:30>60"]]
    expect lear.ann.get(note).json_at("audience") == `["bo","cy"]`

    _ = lear.insert_cue("3.5", lear.heath, [(1, 0)])
    expect lear.inbox(lear.bo) == [["4 1:30>0"]] and lear.inbox(lear.cy) == [["4.500 1:30>0"]]
    expect lear.ann.get(note).json_at("audience") == "[]"
  })
}

test "a cue inserted before a note's can give it an effect that it didn't have" {
  with_server(() => {
    lear = show_of_two_lights()
    lear.follow(lear.bo, [lear.hovel], [])
    _ = lear.post_note(lear.cues[1], [(1, 30)])
    expect lear.inbox(lear.bo).is_empty()
    _ = lear.insert_cue("1.5", lear.court, [(1, 10)])
    expect lear.inbox(lear.bo) == [["4 1:30>10"], ["4 1:10>30"]]
  })
}

test "an inbox comes in pages, newest first, past the notes that don't concern its owner" {
  with_server(() => {
    lear = show_of_two_lights()
    lear.follow(lear.bo, [], [1])
    for change in [(1, 10), (2, 10), (1, 20)] { _ = lear.post_note(lear.cues[3], [change]) }
    first = lear.bo.get("{lear.path}/inbox?limit=1")
    expect summarize(first, "notices.0.") == ["4 1:30>20"]
    second = lear.bo.get("{lear.path}/inbox?limit=1&from={first.text_at("next")}")
    expect summarize(second, "notices.0.") == ["4 1:30>10"] and not second.contains(`"next"`)
  })
}

test "a cursor that the server didn't give gets the first page" {
  with_server(() => {
    (lear, _) = show_with_open_note()
    first = lear.bo.get("{lear.path}/inbox").body
    for from in ["0", "x".repeat(32)] {
      expect lear.bo.get("{lear.path}/inbox?from={from}").body == first
    }
  })
}

// The last two are kept notices, each of an edit that changed one cue.
type Item = open_note | shown | gone
type Few = Int where 1 <= it <= 4

fn item_id(at: Int) -> Text { at.zero_pad(32) }

// A show with one cue, in which Bo follows light 1. The items are oldest first.
fn state_with(items: [Item]) -> State {
  var state = State {}
  follows = Private("lear", Follows { lights: Set.of([1]) })
  state.seats.put(("lear", "bo"), Private("lear", Seat { name: "bo", role: :staff }))
  state.follows.put(("lear", "bo"), follows)
  state.cues.put(("lear", "storm"), Private("lear", NumberedCue {
    number: 1,
    label: "",
    cue: samples.cue("heath", []),
  }))

  for at, item in items {
    id = item_id(at)
    if item == :open_note {
      state.notes.put(("lear", id), Private("lear", samples.note()))
      continue
    }

    cue: Text = if item == :shown { "storm" } else { "cut" }
    entry = Entry { ..samples.entry(), cue }
    outcome = Outcome {
      cues: Map.of_pairs([(cue, ChangedCue { scene: "heath", position: 0 })]),
      spans: [Span { change: Change { light: 1, before: 60, after: 0 }, until: 1 }],
    }

    state.notices.unread.put(("lear", "bo", id), follows)
    state.notices.outcomes.put(("lear", id), Private("lear", outcome))
    state.notices.edits.put(("lear", id), Private("lear", entry))
  }

  state
}

test "pages that end early at notices that have gone still have all the rest, once and in order" (
  items: List<Item>,
  limit: Few,
  max_passed: Few,
) {
  state = state_with(items)
  viewer = access.writer_for(state, saved_state.fake_tx("bo", Moment.epoch()), "lear")
  var shown = List<Text>(), from = "", pages = 0
  loop {
    page = inbox_page(state, viewer, Wanted { from, limit }, max_passed)
    pages += 1
    expect page.notices.size <= limit and pages <= items.size + 1
    shown += page.notices.map(notice => notice.note?.id else (notice.entry?.id else ""))
    from = page.next else break
  }

  left = List.filled_by(items.size, at => at).filter(at => items[at] != :gone)
  expect shown == left.reversed().map(item_id)
}

test "no page passes over more than its share of notices that have gone" {
  state = state_with([Item.open_note] + List.filled(3, Item.gone))
  viewer = access.writer_for(state, saved_state.fake_tx("bo", Moment.epoch()), "lear")
  early = inbox_page(state, viewer, Wanted {}, max_passed: 2)
  expect early.notices.is_empty() and early.next == item_id(2)
  whole = inbox_page(state, viewer, Wanted {})
  expect whole.notices.size == 1 and whole.next is none
}

test "applied notes are paged among the open ones, and a withdrawn one notifies nobody" {
  with_server(() => {
    (lear, note) = show_with_open_note()
    expect lear.ann.post("{note}/apply", "").status() == 200
    second = lear.post_note(lear.cues[0], [(12, 90)])
    first_page = lear.bo.get("{lear.path}/inbox?limit=1")
    expect first_page.text_at("notices.0.note.status") == "open"
    expect summarize(first_page, "notices.0.") == ["2 12:70>90"]
    last_page = lear.bo.get("{lear.path}/inbox?limit=1&from={first_page.text_at("next")}")
    expect last_page.text_at("notices.0.note.status") == "applied"
    expect summarize(last_page, "notices.0.") == ["2 12:30>70"]

    expect lear.ann.post("{second}/withdraw", "").status() == 200
    expect lear.inbox(lear.bo) == [["2 12:30>70"]]
  })
}

test "edits are paged among the notes" {
  with_server(() => {
    lear = show_whose_scene_resumes()
    _ = lear.post_note(lear.cues[0], [(12, 90)])
    expect lear.set_levels(0, [(12, 40)]) == 200
    _ = lear.post_note(lear.cues[2], [(12, 10)])
    var from = ""
    for (field, changes) in [
      ("note", "3 12:40>10"),
      ("edit", "2 12:30>40, 3 12:30>40"),
      ("note", "2 12:40>90, 3 12:40>90"),
    ] {
      page = lear.bo.get("{lear.path}/inbox?limit=1&from={from}")
      expect page.text_at("notices.0.{field}.author") == "ann"
      expect summarize(page, "notices.0.").join(", ") == changes
      from = json.parse(page.body).at("next").opt_text() else ""
    }

    expect from.is_empty()
  })
}

test "a cursor outlasts the notice that its page ended at" {
  with_server(() => {
    lear = stage.show_of_three_cues()
    for level in [40, 60, 80] { expect lear.set_levels(0, [(12, level)]) == 200 }
    first = lear.bo.get("{lear.path}/inbox?limit=1")
    expect first.int_at("notices.size") == 1 and summarize(first, "notices.0.") == ["2 12:60>80"]
    expect lear.mark(lear.bo, lear.newest_entry(), first.text_at("notices.0.version")) == "204"
    expect lear.set_levels(0, [(12, 90)]) == 200

    rest = lear.bo.get("{lear.path}/inbox?from={first.text_at("next")}")
    expect rest.int_at("notices.size") == 2 and not rest.contains(`"next"`)
    expect summarize(rest, "notices.0.") == ["2 12:40>60"]
    expect summarize(rest, "notices.1.") == ["2 12:30>40"]
  })
}
