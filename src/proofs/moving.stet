// Why giving one stored cue a new number moves just that cue in the list.
part of moving

import ../state { contents }
import ../tracking { Light }

// Whether the lists are stored in two tables that differ only in the moved cue's number.
spec fn is_stored_move(
  before: CueTable,
  after: CueTable,
  show: Text,
  was: CueList,
  now: CueList,
  moved: Move,
) -> Bool {
  was.is_stored_in(before, show)
    and now.is_stored_in(after, show)
    and was.tags.get(moved.origin) is some(tag)
    and now.tags.get(moved.target) is some(new_tag)
    and new_tag.id == tag.id
    and revisions.changes_only_number(before, after, (show, tag.id), new_tag.number)
}

spec fn has_moved_ids(was: CueList, now: CueList, moved: Move) -> Bool {
  moved.origin < was.tags.size
    and moved.target < was.tags.size
    and now.tags.size == was.tags.size
    and every at in 0..now.tags.size { now.tags[at].id == was.tags[moved.old_position(at)].id }
}

spec fn without(tags: [cue_list.CueTag], gone: Size) -> [cue_list.CueTag] {
  require gone < tags.size
  claim result.size == tags.size - 1
  claim every at in 0..result.size {
    result[at] == tags[if at < gone { at } else { at + 1 }]
  }

  claim every at in 0..tags.size {
    at == gone or result[if at < gone { at } else { at - 1 }] == tags[at]
  }

  tags[..gone] + tags[gone + 1..]
}

proof fn others_keep_their_order(
  before: CueTable,
  after: CueTable,
  show: Text,
  was: CueList,
  now: CueList,
  moved: Move,
) {
  require is_stored_move(before, after, show, was, now, moved)
  claim has_moved_ids(was, now, moved)

  // Without the moved cue, both lists have the same tags, and both are in order.
  spec old_others = without(was.tags, moved.origin)
  spec new_others = without(now.tags, moved.target)
  prove every at in 0..was.tags.size {
    if at != moved.origin { now.tags.has(was.tags[at]) }
  } by {
    is_in_both(before, after, show, was, now, moved.origin, at)
  }

  prove every at in 0..now.tags.size {
    if at != moved.target { was.tags.has(now.tags[at]) }
  }

  same_members_sorted(old_others, new_others, (a, b) => a.number < b.number)
}

proof fn is_in_both(
  rows: CueTable,
  other_rows: CueTable,
  show: Text,
  list: CueList,
  other: CueList,
  changed: Size,
  at: Size,
) {
  require list.is_stored_in(rows, show), other.is_stored_in(other_rows, show)
  require changed < list.tags.size, at < list.tags.size, at != changed
  require other_rows.differs_only_at(rows, (show, list.tags[changed].id))
  claim other.tags.has(list.tags[at])

  prove other.has(list.tags[at].id)
}

proof fn levels_go_with_their_cues(
  before: CueTable,
  after: CueTable,
  show: Text,
  was: CueList,
  now: CueList,
  moved: Move,
) {
  require is_stored_move(before, after, show, was, now, moved), has_moved_ids(was, now, moved)
  claim moved.reorders(was.cues, now.cues)

  prove renumbering.has_same_cues(before, after)
  prove every at in 0..now.cues.size {
    now.cues[at].levels == was.cues[moved.old_position(at)].levels
  } by {
    spec was_at = moved.old_position(at)
    spec key = (show, now.tags[at].id)
    prove before.row(key) is some(stored) and contents(stored).cue == was.cues[was_at]
    prove after.row(key) is some(stored) and contents(stored).cue == now.cues[at]
    prove every light: Light {
      now.cues[at].levels.get(light) == was.cues[was_at].levels.get(light)
    }
  }
}

proof fn order_is_kept_in_place(
  before: CueTable,
  after: CueTable,
  show: Text,
  was: CueList,
  now: CueList,
  moved: Move,
) {
  require is_stored_move(before, after, show, was, now, moved), has_moved_ids(was, now, moved)
  claim keeps_order(before, after) == (moved.origin == moved.target)
}
