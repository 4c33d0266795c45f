// Giving cues new numbers, which changes no level and no audience. `State.rules` has every route
// prove `keeps_order`, unless it enters a move.
import error
import ./access { Viewer }
import ./cue_list { CueList }
import ./following { Follows }
import ./proposals { Proposal }
import ./row_keys { CueKey }
import ./state { contents, CueNumber, CueTable }
import ./tracking { Cue, Light, level_at }

// Whether any two cues of a show that are in both tables come in the same order in both.
pub spec fn keeps_order(before: CueTable, after: CueTable) -> Bool {
  every first: CueKey {
    every second: CueKey {
      if first.0 == second.0 and is_earlier(before, first, second) {
        after.row(first) is none or after.row(second) is none or is_earlier(after, first, second)
      }
    }
  }
}

spec fn is_earlier(rows: CueTable, first: CueKey, second: CueKey) -> Bool {
  rows.row(first) is some(one)
    and rows.row(second) is some(other)
    and contents(one).number < contents(other).number
}

// Whether both tables have the same cues, each in the same scene and setting the same levels.
pub spec fn has_same_cues(before: CueTable, after: CueTable) -> Bool {
  every key: CueKey {
    match (before.row(key), after.row(key)) {
      (some(was), some(now)) => contents(was).cue == contents(now).cue
      (none, none) => true
      else => false
    }
  }
}

// If only numbers and labels have changed, every cue is where it was, and has the levels that it
// had. Every note would do what it would have done, to the same followers.
pub proof fn renumbering_changes_no_level_or_audience(
  before: CueTable,
  after: CueTable,
  show: Text,
  was: CueList,
  now: CueList,
) {
  require keeps_order(before, after), has_same_cues(before, after)
  require was.is_stored_in(before, show), now.is_stored_in(after, show)
  claim now.tags.map(tag => tag.id) == was.tags.map(tag => tag.id) and now.cues == was.cues
  claim every at: Int {
    every light: Light {
      level_at(now.cues, at, light) == level_at(was.cues, at, light)
    }
  }

  claim every proposal: Proposal {
    every follows: Follows {
      follows.is_affected_by(proposal, now.cues) == follows.is_affected_by(proposal, was.cues)
    }
  }

  spec old_ids = was.tags.map(tag => tag.id)
  spec new_ids = now.tags.map(tag => tag.id)

  // The old list is in order by the new numbers too, and there's only one such order.
  prove every j in 0..old_ids.size {
    every i in 0..j { is_earlier(after, (show, old_ids[i]), (show, old_ids[j])) }
  }

  same_members_sorted(old_ids, new_ids, (a, b) => is_earlier(after, (show, a), (show, b)))
  prove now.cues == was.cues
  prove every at: Int {
    every light: Light {
      level_at(now.cues, at, light) == level_at(was.cues, at, light)
    }
  } by {
    equal_cues_track_alike(now.cues, was.cues, Proposal { at: 0, levels: Map() }, at, light)
  }

  prove every proposal: Proposal {
    every at: Int {
      every light: Light {
        proposal.level_at(now.cues, at, light) == proposal.level_at(was.cues, at, light)
      }
    }
  } by {
    equal_cues_track_alike(now.cues, was.cues, proposal, at, light)
  }
}

// Equal cues may hold their levels in different orders, so this takes an induction.
proof fn equal_cues_track_alike(
  one: [Cue],
  other: [Cue],
  proposal: Proposal,
  at: Int,
  light: Light,
) {
  require one == other
  claim level_at(one, at, light) == level_at(other, at, light)
  claim proposal.tracked_level(one, at, light) == proposal.tracked_level(other, at, light)

  if at >= 0 { equal_cues_track_alike(one, other, proposal, at - 1, light) }
}

// Gives every cue of the show a new number, in the same order.
pub fn renumber_all(edit rows: CueTable, designer: Viewer, first: CueNumber, step: CueNumber) {
  claim keeps_order(old rows, rows) and has_same_cues(old rows, rows)
  claim every key: CueKey {
    key.0 == designer.show() or identical(rows.row(key), (old rows).row(key))
  }

  claim if succeeds {
    any now: CueList {
      now.is_stored_in(rows, designer.show())
        and every at, tag in now.tags { tag.number.units == first.units + step.units * at }
    }
  }

  var list = cue_list.load(rows, designer)
  spec was = list
  for at in 0..list.tags.size {
    invariant list.tags.size == was.tags.size and identical(list.cues, was.cues)
    invariant every i in 0..was.tags.size {
      list.tags[i].id == was.tags[i].id and list.tags[i].scene == was.tags[i].scene
    }

    invariant every done in 0..at {
      list.tags[done].number.units == first.units + step.units * done
    }

    list.tags[at].number = CueNumber.of(first + step * at) else fail error.bad_request(
      "Cue numbers have to stay under 100000.",
      code: "number_too_large",
    )
  }

  prove list.is_in_order()
  list.save(edit rows, designer, 0, list.tags.size)
}

// Whether a cue would reach or pass the one that's numbered `other`, in going from `old_number`.
fn passes(old_number: CueNumber, number: CueNumber, other: CueNumber) -> Bool {
  old_number < other <= number or number <= other < old_number
}

// Refuses a new number that would take a cue past another.
pub fn check_stays_in_place(
  rows: CueTable,
  designer: Viewer,
  old_number: CueNumber,
  number: CueNumber,
) {
  claim fails == any id: Text {
    rows.row((designer.show(), id)) is some(other)
      and passes(old_number, number, contents(other).number)
  }

  if number == old_number { return }
  for row in rows.all().under(designer.show()) {
    if passes(old_number, number, row.read(other => designer.pick(other, it => it.number))) {
      prove identical(rows.row((designer.show(), row.key().1)), rows.row(row.key()))
      fail error.conflict("A cue's new number has to keep it between the same two cues.")
    }
  }
}

// A cue that passes no other, and had a number of its own, leaves the order just as it was.
pub proof fn staying_in_place_keeps_order(
  before: CueTable,
  after: CueTable,
  key: CueKey,
  old_number: CueNumber,
  number: CueNumber,
) {
  require after.differs_only_at(before, key)
  require before.row(key) is some(was) and contents(was).number == old_number
  require after.row(key) is some(now) and contents(now).number == number
  require every id: Text {
    if id != key.1 and before.row((key.0, id)) is some(other) {
      contents(other).number != old_number
        and not passes(old_number, number, contents(other).number)
    }
  }

  claim keeps_order(before, after) and keeps_order(after, before)
}
