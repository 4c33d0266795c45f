// The cursor of a page of cues. The store's own holds a number, which a renumbering would change.
// This one is anchored to the cues on both sides of the page's end, so it also keeps its place if
// one of them is cut or moved.
//
// A cursor is its two anchors, as "LAST.NEXT". An anchor is a cue's id, followed by "-2" if that
// cue has been moved twice. Clients hold these, so the format has to stay.
import error
import ./access { Viewer }
import ./cue_list { CueTag }
import ./moving
import ./state { CueNumber, State }

// For the page that ends with `last`. Returns none if no cue comes after it.
pub fn after(state: State, viewer: Viewer, last: CueTag) -> Text? {
  show = viewer.show()
  later = state.cues.all_by(it => it.number).under(show).after((show, last.number.units))
  [(_, next)] = later.limit(1).keys() else return none
  "{anchor_of(state, viewer, last.id)}.{anchor_of(state, viewer, next)}"
}

// The least number, in thousandths, that a cue on the cursor's page can have.
pub fn page_start(state: State, viewer: Viewer, cursor: Str) -> Int {
  if cursor.is_empty() { return 0 }
  (last, next) = cursor.cut('.')
  if number_at(state, viewer, last) is some(number) { return number.units + 1 }
  if next is some(anchor) and number_at(state, viewer, anchor) is some(number) {
    return number.units
  }

  fail error.conflict("That place in the cue list is gone. Start again.", code: "stale_cursor")
}

// A cue gets a new anchor each time that it's moved, even back to where it was.
fn anchor_of(state: State, viewer: Viewer, id: Str) -> Text {
  count = moving.count(state.moves, viewer, id)
  if count == 0 { id } else { "{id}-{count}" }
}

// Returns none if the cue has been cut or moved since it had this anchor.
fn number_at(state: State, viewer: Viewer, anchor: Str) -> CueNumber? {
  (id, _) = anchor.cut('-')
  if anchor_of(state, viewer, id) != anchor { return none }
  viewer.pick(try state.cues.get(viewer.key(id)), it => it.number)
}
