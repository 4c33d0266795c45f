// The route for marking a notice as read. The member names the version that they read, so a change
// that came after it still shows as unread. Any other version does nothing, so a late mark can't
// undo a newer one.
import json { Json }
import server/http { Request, Response, SignedIn }
import server/verbs { Verbs }
import ./access { Viewer }
import ./budgets
import ./cue_list
import ./followers { own_follows }
import ./notes
import ./notice_replies
import ./notices
import ./state { database, Receipt, State, Version }
import ./versions

pub fn add_routes(edit router: http.Router<Text>) {
  router.with(
    budgets.long_write,
    group => group.write("PUT /shows/:show/inbox/:subject", mark_read),
  )
}

data NewReceipt is Json { version: Version }

fn mark_read(
  caller: SignedIn<Text>,
  request: Request,
  show: Str,
  subject: Str,
  new: NewReceipt,
) -> Response {
  database.write(request, caller, (state, tx) => {
    viewer = access.writer_for(state, tx, show)
    if is_kept_and_shown(state, viewer, subject) {
      mark_kept(edit state, viewer, subject, new.version)
    } else {
      mark_open_note(edit state, viewer, subject, new.version)
    }

    http.empty(204)
  })
}

fn is_kept_and_shown(state: State, viewer: Viewer, subject: Str) -> Bool {
  // The first test saves loading the cue list twice for an open note.
  state.notices.unread.has((viewer.show(), viewer.id, subject))
    and notices.is_shown(state.notices, viewer, cue_list.load(state.cues, viewer).ids(), subject)
}

fn mark_kept(edit state: State, viewer: Viewer, subject: Str, version: Version) {
  if version == versions.of_kept(subject, viewer.id) {
    notices.remove(edit state.notices, viewer.show(), viewer.id, subject)
  }
}

// Any subject but an open note gets 404, or 409 if it's a closed one.
fn mark_open_note(edit state: State, viewer: Viewer, note: Str, version: Version) {
  _ = notes.find_open(state, viewer, note)
  list = cue_list.load(state.cues, viewer)
  notice = notice_replies.of_open_note(state, viewer, list, own_follows(state, viewer), note)
  if version == notice?.version {
    state.receipts.put((viewer.show(), viewer.id, note), viewer.seal(Receipt { version }))
  }
}
