// The routes for a show's cue list.
import error
import format { Flat }
import json { Json }
import server/http { Body, Created, Later, Reply, Request, Response, SignedIn }
import server/verbs { Verbs }
import ./access { Viewer }
import ./bodies
import ./budgets
import ./cue_cursors
import ./cue_list { CueTag }
import ./editing
import ./level_list { LevelList, LightLevel }
import ./moving
import ./paging { Wanted }
import ./quotas { Quota }
import ./recording
import ./renumbering
import ./revisions { Revision }
import ./row_keys { CueKey }
import ./state { CueNumber, database, Label, NumberedCue, State }
import ./tracking { Cue }

pub fn add_routes(edit router: http.Router<Text>) {
  router.read("GET /shows/:show/cues", list_cues)
  router.with(budgets.long_read, group => group.read("GET /shows/:show/cues/:cue/look", show_look))
  router.with(budgets.long_write, group => {
    group.write("POST /shows/:show/cues", insert_cue)
    group.write("PATCH /shows/:show/cues/:cue", edit_cue)
    group.write("POST /shows/:show/cues/:cue/move", move_cue)
    group.write("DELETE /shows/:show/cues/:cue", cut_cue)
    group.write("POST /shows/:show/renumber", renumber)
  })
}

data NewCue is Json {
  number: CueNumber,
  label: Label = "",
  scene: Text,
  levels: LevelList = [],
  is_confined: Bool = false,
}

data CueReply is Json { tag: Flat<CueTag>, levels: List<LightLevel> }
data CuesReply is Json { cues: List<CueReply>, next: Text? }

fn cue_reply(id: Str, numbered: NumberedCue) -> CueReply {
  CueReply {
    tag: Flat(cue_list.tag(id, numbered)),
    levels: level_list.from_levels(numbered.cue.levels),
  }
}

fn insert_cue(caller: SignedIn<Text>, request: Request, show: Str, new: NewCue) -> Response {
  database.write(request, caller, (state, tx) => {
    designer = access.designer_for(state, tx, show)
    id = tx.new_id()
    cue = Cue { scene: new.scene, levels: Frozen.of(level_list.to_levels(new.levels)) }
    numbered = NumberedCue { number: new.number, label: new.label, cue }
    check_fits(state, designer, id, numbered)
    revision = editing.insert(edit state.cues, designer, id, numbered, new.is_confined)
    recording.enter(edit state, edit tx, designer, revision)
    Created(cue_reply(id, numbered)).respond()
  })
}

fn check_fits(state: State, designer: Viewer, id: Str, numbered: NumberedCue) {
  if not state.scenes.has(designer.key(numbered.cue.scene)) {
    fail error.bad_request("This show has no such scene.", code: "unknown_scene")
  }

  if state.cues.has_conflict(designer.key(id), designer.seal(numbered)) {
    fail error.conflict("Another cue has that number.", code: "number_taken")
  }

  // `State.rules` would refuse it too, but only once every one of its lights had been restored.
  if not Quota.lights_in_cue.allows(numbered.cue.levels.size) {
    fail error.conflict("{Quota.lights_in_cue.message}")
  }
}

fn list_cues(caller: SignedIn<Text>, request: Request, show: Str, wanted: Wanted) -> CuesReply {
  database.read(request, state => {
    viewer = access.viewer_for(state, caller, show)
    start = cue_cursors.page_start(state, viewer, wanted.from)
    rows = state.cues.all_by(it => it.number).under(show).from((show, start))
    page = rows.page("", wanted.limit, ((_, id), stored) => cue_reply(id, viewer.open(stored)))
    last = page.items.last() else return CuesReply { cues: [], next: none }
    next = cue_cursors.after(state, viewer, last.tag.value)
    CuesReply { cues: page.items, next }
  })
}

data LookReply is Json { cue: CueTag, levels: List<LightLevel> }

fn show_look(caller: SignedIn<Text>, request: Request, show: Str, cue: Str) -> LookReply {
  database.read(request, state => {
    list = cue_list.load(state.cues, access.viewer_for(state, caller, show))
    at = error.found(list.position(cue))
    LookReply { cue: list.tags[at], levels: level_list.from_levels(tracking.look(list.cues, at)) }
  })
}

// A field that's left out stays as it is. `levels` replaces all that the cue sets.
data CueEdit {
  number: CueNumber?,
  label: Label?,
  scene: Text?,
  levels: LevelList?,
  is_confined: Bool = false,
}

CueEdit is Json { null_is_none = false }

fn edit_cue(
  caller: SignedIn<Text>,
  request: Request,
  show: Str,
  cue: Str,
  changes: CueEdit,
) -> Response {
  database.write(request, caller, (state, tx) => {
    designer = access.designer_for(state, tx, show)
    (numbered, revision) = save_edit(edit state, designer, cue, changes)
    if revision is some(done) { recording.enter(edit state, edit tx, designer, done) }

    http.json_of(200, cue_reply(cue, numbered))
  })
}

// Returns the cue as it is now, and what was done if this was an edit.
fn save_edit(
  edit state: State,
  designer: Viewer,
  id: Str,
  changes: CueEdit,
) -> (NumberedCue, Revision?) {
  claim editing.leaves_other_shows(designer.show(), old state.cues, state.cues)
  claim if succeeds {
    match result.1 {
      some(revision) => revision.kind == :change
        and revision.is_true_of(designer.show(), old state.cues, state.cues)
      none => every key: CueKey { recording.sets_the_same(old state.cues, state.cues, key) }
    }
  }

  claim renumbering.keeps_order(old state.cues, state.cues)
  claim if changes.scene is none and changes.levels is none {
    renumbering.has_same_cues(old state.cues, state.cues)
  }

  var numbered = designer.open(error.found(state.cues.get(designer.key(id))))
  if changes.number is some(number) { numbered.number = number }
  if changes.label is some(label) { numbered.label = label }
  if changes.scene is some(scene) { numbered.cue.scene = scene }
  if changes.levels is some(levels) {
    numbered.cue.levels = Frozen.of(level_list.to_levels(levels))
  }

  check_fits(state, designer, id, numbered)
  revision = editing.change(edit state.cues, designer, id, numbered, changes.is_confined)
  (numbered, revision)
}

data Destination is Json { number: CueNumber }

fn move_cue(
  caller: SignedIn<Text>,
  request: Request,
  show: Str,
  cue: Str,
  to: Destination,
) -> Response {
  database.write(request, caller, (state, tx) => {
    designer = access.designer_for(state, tx, show)
    found = designer.open(error.found(state.cues.get(designer.key(cue))))
    numbered = NumberedCue { ..found, number: to.number }
    check_fits(state, designer, cue, numbered)
    if moving.move(edit state.cues, edit state.moves, designer, cue, to.number) is some(revision) {
      recording.enter(edit state, edit tx, designer, revision)
    }

    http.json_of(200, cue_reply(cue, numbered))
  })
}

data Cut is Json { is_confined: Bool = false }

fn cut_cue(
  caller: SignedIn<Text>,
  request: Request,
  show: Str,
  cue: Str,
  sent: Body,
  body: Later<Cut>,
) -> Response {
  cut = bodies.read_if_sent(sent, body) else Cut {}
  database.write(request, caller, (state, tx) => {
    designer = access.designer_for(state, tx, show)
    key = designer.key(cue)
    if not state.cues.has(key) { fail error.not_found() }
    if state.notes.count_by(it => it.open_on_cue, key) > 0 {
      fail error.conflict("Close the notes on that cue first.", code: "has_open_notes")
    }

    revision = editing.cut(edit state.cues, designer, cue, cut.is_confined)
    recording.enter(edit state, edit tx, designer, revision)
    http.empty(204)
  })
}

data Numbering is Json { first: CueNumber, step: CueNumber }

fn renumber(caller: SignedIn<Text>, request: Request, show: Str, numbering: Numbering) -> Response {
  database.write(request, caller, (state, tx) => {
    designer = access.designer_for(state, tx, show)
    renumbering.renumber_all(edit state.cues, designer, numbering.first, numbering.step)
    http.empty(204)
  })
}
