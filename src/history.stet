// The routes for a show's history.
import error
import format { Flat }
import json { Json }
import server/http { Request, Response, SignedIn }
import server/verbs { Verbs }
import ./access { Viewer }
import ./budgets
import ./cue_list { AffectedCue, CueList, CueTag, lists_each_cue_once }
import ./level_list { LightLevel }
import ./outcomes { Outcome }
import ./paging { Wanted }
import ./proposals { Change }
import ./state { CueNumber, database, Entry, Kind, State }
import ./tracking { Light }

pub fn add_routes(edit router: http.Router<Text>) {
  router.with(budgets.long_read, group => group.read("GET /shows/:show/history", list_entries))
  router.with(
    budgets.largest_reply,
    group => group.read("GET /shows/:show/history/:entry", show_entry),
  )
}

// `cue` is as it is now, and is none once it's cut. `number` is the one that it had then.
pub data EntryReply is Json {
  id: Text,
  kind: Kind,
  author: Text,
  made_at: Moment,
  is_confined: Bool,
  note: Text?,
  cue: CueTag?,
  number: CueNumber,
  old_number: CueNumber?,
}

pub fn entry_reply(state: State, viewer: Viewer, id: Str, entry: Entry) -> EntryReply {
  EntryReply {
    id,
    kind: entry.kind,
    author: entry.author,
    made_at: entry.made_at,
    is_confined: entry.is_confined,
    note: entry.note,
    cue: cue_list.find_tag(state.cues, viewer, entry.cue),
    number: entry.number,
    old_number: entry.old_number,
  }
}

// Keeps the entries that affected this cue, this light, or this light in this cue. A blank one is
// refused, and isn't taken for no filter.
data Filter { cue: Text?, light: Light? }
Filter is http.Query { null_is_none = false }

data HistoryReply is Json { entries: List<EntryReply>, next: Text? }

fn list_entries(
  caller: SignedIn<Text>,
  request: Request,
  show: Str,
  wanted: Wanted,
  filter: Filter,
) -> HistoryReply {
  database.read(request, state => {
    viewer = access.viewer_for(state, caller, show)
    cues = cues_to_search(state, viewer, filter)
    newest_first = state.history.all().under(show).reversed()
    page = newest_first.page(wanted.from, wanted.limit, ((_, id), stored) => {
      viewer.pick(stored, record => {
        if cues is some(ids) and not record.outcome.has_any(ids, filter.light) { return none }
        some(entry_reply(state, viewer, id, record.entry))
      })
    })

    HistoryReply { entries: page.items, next: page.next }
  })
}

// Returns none if there's no filter. A cut cue has dropped out of every entry, so it isn't
// searched.
fn cues_to_search(state: State, viewer: Viewer, filter: Filter) -> List<Text>? {
  if filter.cue is some(id) {
    cue_list.check_has(state.cues, viewer, id)
    return [id]
  }

  if filter.light is none { return none }
  state.cues.keys_in(:under(viewer.show())).map(((_, cue)) => copy cue)
}

data RecordReply is Json {
  entry: Flat<EntryReply>,
  old_levels: List<LightLevel>,
  affected: List<AffectedCue>,
  audience: List<Text>,
}

fn show_entry(caller: SignedIn<Text>, request: Request, show: Str, entry: Str) -> Response {
  database.read(request, state => {
    http.json_of(200, record_reply(state, access.viewer_for(state, caller, show), entry))
  })
}

fn record_reply(state: State, viewer: Viewer, id: Str) -> RecordReply {
  record = viewer.open(error.found(state.history.get(viewer.key(id))))
  RecordReply {
    entry: Flat(entry_reply(state, viewer, id, record.entry)),
    old_levels: level_list.from_levels(record.old_levels),
    affected: affected(record.outcome, cue_list.load(state.cues, viewer)),
    audience: record.audience,
  }
}

// All of the outcome's changes in the cues that are left, and no others.
fn affected(outcome: Outcome, list: CueList) -> List<AffectedCue> {
  proved require list.is_in_order()
  claim lists_each_cue_once(result)
  claim every shown in result { list.tags.has(shown.cue) and shown.changes.size > 0 }
  claim every tag in list.tags {
    every change: Change {
      (any shown in result { shown.cue == tag and shown.changes.has(change) })
        == outcome.has(tag.id, change)
    }
  }

  everything = outcome.footprint()
  list.affected(list.tags.map(tag => outcome.share(everything, tag.id)))
}
