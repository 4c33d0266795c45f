// The route that lists a member's notices, in pages. notices.stet explains the kinds.
import bytes
import codec
import json { Json }
import server/http { Request, Response, SignedIn }
import server/verbs { Verbs }
import ./access { Viewer }
import ./audiences
import ./budgets
import ./cue_list { CueList }
import ./followers { own_follows, stored_follows }
import ./notice_replies { Notice }
import ./notices
import ./paging { Wanted }
import ./row_keys { SubjectId }
import ./state { database, State }
import ./subjects { open_note, Subject }

pub fn add_routes(edit router: http.Router<Text>) {
  router.with(budgets.largest_reply, group => group.read("GET /shows/:show/inbox", list_notices))
}

// A page ends once its notices take this much memory, as the store's pages of other lists do.
const max_page_bytes = 1 << 20

data InboxReply is Json { notices: List<Notice>, next: Text? }

fn list_notices(caller: SignedIn<Text>, request: Request, show: Str, wanted: Wanted) -> Response {
  database.read(request, state => {
    http.json_of(200, inbox_page(state, access.viewer_for(state, caller, show), wanted))
  })
}

// Whether the viewer's inbox has to have a notice of it.
spec fn is_told(state: State, viewer: Viewer, list: CueList, subject: Subject) -> Bool {
  match subject {
    :open_note(id) => open_note(state, (viewer.show(), id)) is some(note)
      and not audiences.is_spared(list, note, stored_follows(state, viewer))
    :kept(id) => notices.is_shown_in(state.notices, (viewer.show(), viewer.id, id), list)
  }
}

// Whether the page goes back as far as this id.
spec fn InboxReply.reaches(self, id: SubjectId) -> Bool { not (@next is some(last) and id < last) }

// Whether each of its notices is true, and lies between `until` and `next`.
spec fn InboxReply.is_true(
  self,
  state: State,
  viewer: Viewer,
  list: CueList,
  until: SubjectId?,
) -> Bool {
  every notice in @notices {
    notice.is_true(state, viewer, list) and any subject: Subject {
      notice.is_about(subject.id())
        and subject.is_listed(state, viewer, until)
        and @reaches(subject.id())
    }
  }
}

// Whether it has all that the viewer is told of between `until` and `next`.
spec fn InboxReply.misses_none(
  self,
  state: State,
  viewer: Viewer,
  list: CueList,
  until: SubjectId?,
) -> Bool {
  every subject: Subject {
    if subject.is_listed(state, viewer, until)
        and @reaches(subject.id())
        and is_told(state, viewer, list, subject) {
      any notice in @notices { notice.is_about(subject.id()) }
    }
  }
}

// Passing over `max_passed` notices that are gone or dropped takes a few seconds, so the page ends
// there, and the next goes on.
fn inbox_page(
  state: State,
  viewer: Viewer,
  wanted: Wanted,
  max_passed: Size = 1_000_000,
) -> InboxReply {
  claim any list: CueList {
    list.is_stored_in(state.cues, viewer.show())
      and result.is_true(state, viewer, list, read_cursor(wanted.from))
      and result.misses_none(state, viewer, list, read_cursor(wanted.from))
  }

  follows = own_follows(state, viewer)
  list = cue_list.load(state.cues, viewer)
  cues = list.ids()
  until = read_cursor(wanted.from)
  var left = subjects.older_than(state, viewer, until)
  var page = List<Notice>(), last: SubjectId? = none, size = 0, passed = 0
  loop {
    invariant every notice in page {
      notice.is_true(state, viewer, list) and any subject: Subject {
        notice.is_about(subject.id())
          and subject.is_listed(state, viewer, until)
          and last is some(id)
          and id <= subject.id()
      }
    }

    invariant if last is some(id) {
      any notice in page { notice.is_about(id) }
    } else {
      size == 0
    }

    invariant every subject: Subject {
      if left.has(subject) {
        subject.is_listed(state, viewer, until) and not (last is some(id) and id < subject.id())
      } else if subject.is_listed(state, viewer, until) and is_told(state, viewer, list, subject) {
        any notice in page { notice.is_about(subject.id()) }
      }
    }

    subject = left.next() else return InboxReply { notices: page, next: none }
    notice = match subject {
      :open_note(id) => notice_replies.of_open_note(state, viewer, list, follows, id) else continue
      :kept(id) if notices.is_shown(state.notices, viewer, cues, id) =>
        notice_replies.of_kept(state, viewer, list, id)
      :kept(id) => {
        passed += 1
        if passed >= max_passed { return InboxReply { notices: page, next: id } }
        continue
      }
    }

    // A full page only has a `next` once there's known to be a notice after it.
    if page.size >= wanted.limit or size >= max_page_bytes {
      return InboxReply { notices: page, next: last }
    }

    size += bytes.memory_size(notice) else panic("a notice holds only plain data")
    page.push(notice)
    last = subject.id()
  }
}

// A cursor is the id that its page ended at. Anything else gets the first page, as in other lists.
fn read_cursor(from: Str) -> SubjectId? {
  if from.size == 32 and codec.from_hex(from) is not none { from } else { none }
}
