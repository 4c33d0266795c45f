// A show's stored cues, read into the form that the calculations take.
import error
import json
import ./access { Viewer }
import ./proposals { Change, Effect, Proposal }
import ./row_keys { CueId, CueKey }
import ./state { contents, CueNumber, CueTable, Note, NumberedCue, State }
import ./tracking { Cue }

// What a reply says to identify a cue.
pub data CueTag is json.Json { id: Text, number: CueNumber, label: Text, scene: Text }

// Both lists are in running order. The calculations get only `cues`, so they can't depend on a
// number.
pub data CueList { tags: List<CueTag>, cues: List<Cue> }

pub spec fn CueList.is_in_order(self) -> Bool {
  every later in 0..@tags.size {
    every earlier in 0..later { @tags[earlier].number < @tags[later].number }
  }
}

pub spec fn CueList.has(self, id: Text) -> Bool {
  any tag in @tags { tag.id == id }
}

// Whether the list's cue at `at` is stored just as the list has it.
spec fn CueList.is_stored_at(self, rows: CueTable, show: Text, at: Int) -> Bool {
  0 <= at < @tags.size
    and at < @cues.size
    and rows.row((show, @tags[at].id)) is some(stored)
    and contents(stored).number == @tags[at].number
    and contents(stored).label == @tags[at].label
    and contents(stored).cue.scene == @tags[at].scene
    and contents(stored).cue == @cues[at]
}

// Whether this is the show's stored cue list: all of its cues and no others, in running order.
pub spec fn CueList.is_stored_in(self, rows: CueTable, show: Text) -> Bool {
  @cues.size == @tags.size
    and @is_in_order()
    and every at in 0..@tags.size { @is_stored_at(rows, show, at) }
    and every id: Text {
      if rows.row((show, id)) is not none { @has(id) }
    }
}

// A show has only one stored cue list, so what's proved of one such list holds for the next `load`.
pub proof fn only_one_list_is_stored(rows: CueTable, show: Text, one: CueList, other: CueList) {
  require one.is_stored_in(rows, show), other.is_stored_in(rows, show)
  claim one.tags == other.tags and one.cues == other.cues

  prove every tag in one.tags { other.tags.has(tag) }
  prove every tag in other.tags { one.tags.has(tag) }

  same_members_sorted(one.tags, other.tags, (a, b) => a.number < b.number)
}

pub fn load(rows: CueTable, viewer: Viewer) -> CueList {
  claim result.is_stored_in(rows, viewer.show())

  var list = CueList { tags: [], cues: [] }
  keys = rows.all_by(it => it.number).under(viewer.show()).keys()
  prove every key in keys { key.0 == viewer.show() }
  prove every id: Text {
    if rows.row((viewer.show(), id)) is not none { keys.has((viewer.show(), id)) }
  }

  for done, key in keys {
    invariant list.tags.size == done and list.cues.size == done and list.is_in_order()
    invariant every at in 0..done { list.tags[at].id == keys[at].1 }
    invariant every at in 0..done { list.is_stored_at(rows, viewer.show(), at) }

    numbered =
      rows.read(key, stored => viewer.open(stored)) else panic("an index only has stored rows")
    if list.tags.last() is some(previous) and previous.number >= numbered.number {
      panic("the index has a show's cues in order, and no two share a number")
    }

    list.tags.push(tag(key.1, numbered))
    list.cues.push(numbered.cue)
  }

  list
}

// Whether the list has each of the show's stored cues once, and is fit to be saved over them.
pub spec fn CueList.can_replace(self, rows: CueTable, show: Text) -> Bool {
  @cues.size == @tags.size
    and @is_in_order()
    and every at in 0..@tags.size { @tags[at].scene == @cues[at].scene }
    and every later in 0..@tags.size {
      every earlier in 0..later { @tags[earlier].id != @tags[later].id }
    }
    and every id: Text {
      if rows.row((show, id)) is not none { @has(id) }
    }
}

// Writes back the cues that have been edited since `load`, which all have to be in `from..until`.
pub fn CueList.save(self, edit rows: CueTable, designer: Viewer, from: Size, until: Size) {
  require from <= until <= @tags.size
  proved require @can_replace(rows, designer.show())
  proved require every at in 0..@tags.size {
    from <= at < until or @is_stored_at(rows, designer.show(), at)
  }

  claim @is_stored_in(rows, designer.show())
  claim every key: CueKey {
    key.0 == designer.show() or identical(rows.row(key), (old rows).row(key))
  }

  for at in from..until {
    invariant every done in 0..@tags.size {
      at <= done < until or @is_stored_at(rows, designer.show(), done)
    }

    tag = @tags[at]
    row = designer.seal(NumberedCue { number: tag.number, label: tag.label, cue: @cues[at] })
    if rows.get(designer.key(tag.id)) != row { rows.put(designer.key(tag.id), row) }
  }
}

pub fn tag(id: Str, numbered: NumberedCue) -> CueTag {
  CueTag { id, number: numbered.number, label: numbered.label, scene: numbered.cue.scene }
}

// For a cue that a body or a query names.
pub fn check_has(rows: CueTable, viewer: Viewer, id: Str) {
  if not rows.has(viewer.key(id)) {
    fail error.bad_request("This show has no such cue.", code: "unknown_cue")
  }
}

// Returns none if the cue has been cut.
pub fn find_tag(rows: CueTable, viewer: Viewer, id: Str) -> CueTag? {
  viewer.pick(try rows.get(viewer.key(id)), numbered => tag(id, numbered))
}

pub spec fn CueList.has_ids(self, ids: Set<CueId>) -> Bool {
  every id: CueId { ids.has(id) == @has(id) }
}

pub fn CueList.ids(self) -> Set<CueId> {
  claim @has_ids(result)

  Set.of(@tags.map(tag => copy tag.id))
}

pub fn CueList.position(self, id: Str) -> Size? { @tags.find_where(it => it.id == id) }

// Whether `proposal` is what the note proposes, at wherever its cue is now.
pub spec fn CueList.is_proposed_by(self, note: Note, proposal: Proposal) -> Bool {
  proposal.at < @tags.size
    and @tags[proposal.at].id == note.cue
    and identical(proposal.levels, note.levels)
    and proposal.is_confined == note.is_confined
    and not proposal.replaces
}

// The note has to be open.
pub fn CueList.proposal(self, note: Note) -> Proposal {
  claim @is_proposed_by(note, result)

  at = @position(note.cue) else panic("an open note's cue can't be cut")
  Proposal { at, levels: note.levels, is_confined: note.is_confined }
}

pub data AffectedCue is json.Json { cue: CueTag, changes: List<Change> }

// Whether they go up by number, so that none is listed twice.
pub spec fn lists_each_cue_once(affected: [AffectedCue]) -> Bool {
  every later in 0..affected.size {
    every earlier in 0..later { affected[earlier].cue.number < affected[later].cue.number }
  }
}

// The cues in which an effect changes something.
pub fn CueList.affected(self, effect: Effect) -> List<AffectedCue> {
  require effect.size == @tags.size
  claim every at in 0..effect.size {
    effect[at].is_empty() or result.has(AffectedCue { cue: @tags[at], changes: effect[at] })
  }

  claim every shown in result {
    not shown.changes.is_empty()
      and any at in 0..effect.size { shown.cue == @tags[at] and shown.changes == effect[at] }
  }

  claim if @is_in_order() { lists_each_cue_once(result) }

  all = List.filled_by(effect.size, at => AffectedCue { cue: @tags[at], changes: effect[at] })
  all.filter(it => not it.changes.is_empty())
}
