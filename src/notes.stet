// The routes for notes. What an open note would affect is never stored. It's worked out from the
// cue list each time that it's asked for, so it can't go stale.
import error
import json { Json }
import server/http { Body, Created, Later, Reply, Request, Response, SignedIn }
import server/verbs { Verbs }
import ./access { Viewer }
import ./applying
import ./audiences { Reach }
import ./bodies { NoFields }
import ./budgets
import ./cue_list { AffectedCue, CueList, CueTag }
import ./level_list { LevelList, LightLevel }
import ./paging { Wanted }
import ./recording
import ./state { contents, database, Message, Note, State, Status }
import ./versions

pub fn add_routes(edit router: http.Router<Text>) {
  router.write("POST /shows/:show/notes", post_note)
  router.read("GET /shows/:show/notes", list_notes)
  router.with(budgets.long_read, group => group.read("GET /shows/:show/notes/:note", show_note))
  router.write("POST /shows/:show/notes/:note/withdraw", withdraw)
  router.write("POST /shows/:show/notes/:note/confine", confine)
  router.with(
    budgets.long_write,
    group => group.write("POST /shows/:show/notes/:note/apply", apply),
  )
}

// `cue` is none for a closed note whose cue has since been cut.
pub data NoteReply is Json {
  id: Text,
  cue: CueTag?,
  author: Text,
  posted_at: Moment,
  text: Text,
  levels: List<LightLevel>,
  is_confined: Bool,
  status: Status,
}

pub fn note_reply(state: State, viewer: Viewer, id: Str, note: Note) -> NoteReply {
  NoteReply {
    id,
    cue: cue_list.find_tag(state.cues, viewer, note.cue),
    author: note.author,
    posted_at: note.posted_at,
    text: note.text,
    levels: level_list.from_levels(note.levels),
    is_confined: note.is_confined,
    status: note.status,
  }
}

pub fn find(state: State, viewer: Viewer, id: Str) -> Note {
  viewer.open(error.found(state.notes.get(viewer.key(id))))
}

pub fn find_open(state: State, viewer: Viewer, id: Str) -> Note {
  note = find(state, viewer, id)
  if note.status != :open {
    fail error.conflict("That note is closed.", code: "note_closed")
  }

  note
}

fn save(edit state: State, designer: Viewer, id: Str, note: Note) -> NoteReply {
  claim state.notes.differs_only_at(old state.notes, (designer.show(), id))
  claim state.notes.row((designer.show(), id)) is some(stored) and identical(contents(stored), note)

  state.notes.put(designer.key(id), designer.seal(note))
  if note.status != :open {
    for (show, member) in state.seats.keys_in(:under(designer.show())) {
      state.receipts.remove((show, member, id))
    }
  }

  note_reply(state, designer, id, note)
}

type ProposedLevels = LevelList where 1 <= it.size <= 200, "must have 1 to 200 lights"
data NewNote is Json { cue: Text, text: Message, levels: ProposedLevels, is_confined: Bool = false }

fn post_note(caller: SignedIn<Text>, request: Request, show: Str, new: NewNote) -> Response {
  database.write(request, caller, (state, tx) => {
    designer = access.designer_for(state, tx, show)
    cue_list.check_has(state.cues, designer, new.cue)
    note = Note {
      cue: new.cue,
      author: designer.name,
      posted_at: tx.now,
      text: new.text,
      levels: level_list.to_levels(new.levels),
      is_confined: new.is_confined,
    }

    id = tx.new_id()
    state.notes.insert(designer.key(id), designer.seal(note))
    Created(note_reply(state, designer, id, note)).respond()
  })
}

data NotesReply is Json { notes: List<NoteReply>, next: Text? }

fn list_notes(caller: SignedIn<Text>, request: Request, show: Str, wanted: Wanted) -> NotesReply {
  database.read(request, state => {
    viewer = access.viewer_for(state, caller, show)
    newest_first = state.notes.all().under(show).reversed()
    page = newest_first.page(
      wanted.from,
      wanted.limit,
      ((_, id), stored) => note_reply(state, viewer, id, viewer.open(stored)),
    )
    NotesReply { notes: page.items, next: page.next }
  })
}

// `audience` has the names of those who are notified. A closed note affects nothing, and has no
// version.
data EffectReply is Json {
  note: NoteReply,
  affected: List<AffectedCue> = [],
  audience: List<Text> = [],
  version: Text? = none,
}

fn show_note(caller: SignedIn<Text>, request: Request, show: Str, note: Str) -> Response {
  database.read(request, state => {
    http.json_of(200, effect_reply(state, access.viewer_for(state, caller, show), note))
  })
}

fn effect_reply(state: State, viewer: Viewer, id: Str) -> EffectReply {
  claim succeeds == (state.notes.row((viewer.show(), id)) is not none)
  claim if succeeds and state.notes.row((viewer.show(), id)) is some(stored) {
    if contents(stored).status == :open {
      shown = Reach { affected: result.affected, audience: result.audience }
      shown.is_true_of(state, viewer.show(), contents(stored))
        and result.version == versions.of_note(state, viewer, shown)
    } else {
      result.affected.is_empty() and result.audience.is_empty() and result.version is none
    }
  }

  note = find(state, viewer, id)
  reply = note_reply(state, viewer, id, note)
  if note.status != :open { return EffectReply { note: reply } }
  reach = audiences.reach(state, viewer, note)
  version = versions.of_note(state, viewer, reach)
  EffectReply { note: reply, affected: reach.affected, audience: reach.audience, version }
}

fn withdraw(
  caller: SignedIn<Text>,
  request: Request,
  show: Str,
  note: Str,
  sent: Body,
  body: Later<NoFields>,
) -> Response {
  bodies.check_empty(sent, body)
  database.write(request, caller, (state, tx) => {
    designer = access.designer_for(state, tx, show)
    withdrawn = Note { ..find_open(state, designer, note), status: :withdrawn }
    http.json_of(200, save(edit state, designer, note, withdrawn))
  })
}

fn confine(
  caller: SignedIn<Text>,
  request: Request,
  show: Str,
  note: Str,
  sent: Body,
  body: Later<NoFields>,
) -> Response {
  bodies.check_empty(sent, body)
  database.write(request, caller, (state, tx) => {
    designer = access.designer_for(state, tx, show)
    confined = Note { ..find_open(state, designer, note), is_confined: true }
    http.json_of(200, save(edit state, designer, note, confined))
  })
}

// A null is refused, since it's likelier to be a version that was lost than a wish to skip the
// check.
data Approval { version: Text? }
Approval is Json { null_is_none = false }

fn apply(
  caller: SignedIn<Text>,
  request: Request,
  show: Str,
  note: Str,
  sent: Body,
  body: Later<Approval>,
) -> Response {
  approval = bodies.read_if_sent(sent, body) else Approval { version: none }
  database.write(request, caller, (state, tx) => {
    designer = access.designer_for(state, tx, show)
    found = find_open(state, designer, note)
    if approval.version is some(version) { check_version(state, designer, found, version) }
    applied = Note { ..found, status: :applied }
    revision = applying.write_note(edit state.cues, designer, note, applied)
    recording.enter(edit state, edit tx, designer, revision)
    http.json_of(200, save(edit state, designer, note, applied))
  })
}

fn check_version(state: State, viewer: Viewer, note: Note, version: Str) {
  claim any reach: Reach {
    reach.is_true_of(state, viewer.show(), note)
      and succeeds == (versions.of_note(state, viewer, reach) == version)
  }

  reach = audiences.reach(state, viewer, note)
  if version != versions.of_note(state, viewer, reach) {
    fail error.conflict("That isn't the note's present version. Read it again.", code: "stale_note")
  }
}
