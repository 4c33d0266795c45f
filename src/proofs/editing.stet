// Why what's true of replacing one cue's levels is true of the whole edit. In each lemma, `staged`
// is the table between the edit's two halves.
part of editing

import ../cue_list { CueList }
import ../revisions { Splice }
import ../tracking { level_at, Light }

// Whether `more` is `fewer` with a cue that sets nothing.
spec fn has_empty_cue(more: CueTable, fewer: CueTable, key: CueKey) -> Bool {
  more.differs_only_at(fewer, key)
    and fewer.row(key) is none
    and more.row(key) is some(stored)
    and contents(stored).cue.levels.is_empty()
}

// Whether `fewer` is `more` without the cue at `gone`.
spec fn is_without(fewer: CueList, more: CueList, gone: Size) -> Bool {
  gone < more.tags.size
    and more.cues.size == more.tags.size
    and fewer.tags.size == more.tags.size - 1
    and fewer.cues.size == fewer.tags.size
    and every at in 0..fewer.tags.size {
      fewer.tags[at] == more.tags[Splice.cut.position_before(gone, at)]
        and identical(fewer.cues[at], more.cues[Splice.cut.position_before(gone, at)])
    }
}

spec fn without(list: CueList, gone: Size) -> CueList {
  require gone < list.tags.size, list.cues.size == list.tags.size
  claim is_without(result, list, gone)

  CueList {
    tags: list.tags[..gone] + list.tags[gone + 1..],
    cues: list.cues[..gone] + list.cues[gone + 1..],
  }
}

proof fn stays_stored_without(
  more_rows: CueTable,
  fewer_rows: CueTable,
  show: Text,
  more: CueList,
  fewer: CueList,
  gone: Size,
) {
  require more.is_stored_in(more_rows, show), is_without(fewer, more, gone)
  require has_empty_cue(more_rows, fewer_rows, (show, more.tags[gone].id))
  claim fewer.is_stored_in(fewer_rows, show)

  // The empty cue has the levels of the one before it, and every other cue has those that it had.
  claim every at in 0..more.tags.size {
    every light: Light {
      level_at(more.cues, at, light)
        == level_at(fewer.cues, Splice.insert.position_before(gone, at), light)
    }
  }

  prove every at in 0..more.tags.size {
    at == gone or fewer.tags[Splice.insert.position_before(gone, at)].id == more.tags[at].id
  }
}

proof fn insertion_is_true(
  revision: Revision,
  show: Text,
  before: CueTable,
  staged: CueTable,
  after: CueTable,
) {
  require has_empty_cue(staged, before, (show, revision.cue))
  require revision.is_true_of_splice(:rewrite, show, staged, after)
  claim revision.is_true_of_splice(:insert, show, before, after)

  prove every list: CueList {
    every now: CueList {
      every at: Size {
        if list.is_stored_in(staged, show)
            and now.is_stored_in(after, show)
            and revision.is_true_in(:rewrite, list, now, at) {
          revision.is_true_of_splice(:insert, show, before, after)
        }
      }
    }
  } by {
    spec was = without(list, at)
    stays_stored_without(staged, before, show, list, was, at)
    prove revision.is_true_in(:insert, was, now, at)
  }
}

proof fn cut_is_true(
  emptying: Revision,
  revision: Revision,
  show: Text,
  before: CueTable,
  staged: CueTable,
  after: CueTable,
) {
  require has_empty_cue(staged, after, (show, revision.cue))
  require emptying.is_true_of_splice(:rewrite, show, before, staged)
  require applying.has_same_tags(show, before, staged)
  require identical(revision, Revision { ..emptying, outcome: revision.outcome })
  require revision.outcome.spans == emptying.outcome.spans
  require every id: Text {
    revision.outcome.cues.get(id)
      == if id == revision.cue { none } else { emptying.outcome.cues.get(id) }
  }

  claim revision.is_true_of_splice(:cut, show, before, after)

  prove every was: CueList {
    every list: CueList {
      every at: Size {
        if was.is_stored_in(before, show)
            and list.is_stored_in(staged, show)
            and emptying.is_true_in(:rewrite, was, list, at) {
          revision.is_true_of_splice(:cut, show, before, after)
        }
      }
    }
  } by {
    spec now = without(list, at)
    stays_stored_without(staged, after, show, list, now, at)
    prove every i in 0..list.tags.size {
      i == at or now.tags[Splice.insert.position_before(at, i)].id == list.tags[i].id
    }

    prove revision.is_true_in(:cut, was, now, at)
  }
}

proof fn change_is_true(
  revision: Revision,
  show: Text,
  before: CueTable,
  staged: CueTable,
  after: CueTable,
) {
  require staged.differs_only_at(before, (show, revision.cue)), keeps_order(staged, before)
  require before.row((show, revision.cue)) is some(was)
    and staged.row((show, revision.cue)) is some(now)
    and contents(was).cue.levels == contents(now).cue.levels

  require revision.is_true_of_splice(:rewrite, show, staged, after)
  claim revision.is_true_of_splice(:rewrite, show, before, after)

  prove every list: CueList {
    every now: CueList {
      every at: Size {
        if list.is_stored_in(staged, show)
            and now.is_stored_in(after, show)
            and revision.is_true_in(:rewrite, list, now, at) {
          revision.is_true_of_splice(:rewrite, show, before, after)
        }
      }
    }
  } by {
    spec was = as_stored_in(before, show, list, at)
    prove every i in 0..list.tags.size { was.tags[i].id == list.tags[i].id }
    prove was.is_stored_in(before, show)
    prove every i: Int {
      every light: Light {
        level_at(was.cues, i, light) == level_at(list.cues, i, light)
      }
    } by {
      same_levels_track_alike(was.cues, list.cues, i, light)
    }

    prove revision.old_levels == list.cues[at].levels.value
    prove list.cues[at].levels.value == was.cues[at].levels.value
    prove every light: Light {
      revision.old_levels.get(light) == was.cues[at].levels.get(light)
    }

    prove revision.old_levels == was.cues[at].levels.value
    only_levels_matter(revision, list, was, now, at)
  }
}

proof fn only_levels_matter(
  revision: Revision,
  list: CueList,
  was: CueList,
  now: CueList,
  at: Size,
) {
  require revision.is_true_in(:rewrite, list, now, at)
  require was.tags.size == list.tags.size, was.cues.size == list.cues.size, at < was.cues.size
  require every i in 0..list.tags.size { was.tags[i].id == list.tags[i].id }
  require every i: Int {
    every light: Light {
      level_at(was.cues, i, light) == level_at(list.cues, i, light)
    }
  }

  require revision.old_levels == was.cues[at].levels.value
  claim revision.is_true_in(:rewrite, was, now, at)
}

// The list, with the cue at `at` as `rows` has it.
spec fn as_stored_in(rows: CueTable, show: Text, list: CueList, at: Size) -> CueList {
  require at < list.tags.size, list.cues.size == list.tags.size

  id = list.tags[at].id
  stored = rows.row((show, id)) else return list
  numbered = contents(stored)
  CueList {
    tags: list.tags[..at] + [cue_list.tag(id, numbered)] + list.tags[at + 1..],
    cues: list.cues[..at] + [numbered.cue] + list.cues[at + 1..],
  }
}

proof fn same_levels_track_alike(one: [Cue], other: [Cue], at: Int, light: Light) {
  require one.size == other.size, every i in 0..one.size { one[i].levels == other[i].levels }
  claim level_at(one, at, light) == level_at(other, at, light)

  if at >= 0 { same_levels_track_alike(one, other, at - 1, light) }
}
