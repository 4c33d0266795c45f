// What becomes of the kept notices of a member who leaves. There may be any number of them, so one
// row, a departure, drops them all at once. A sweep then removes them, a few at a time.
import server/http
import server/jobs
import server/saved_state { Tx }
import server/store
import ./notices
import ./row_keys { MemberKey, NoteId, NoticeKey, SubjectId }
import ./state { database, Notices, State }

// No quota limits someone's notices, and every other writer waits for a change that removes them.
pub const max_removed_notices = 200  // by one change

// Stands for the notices that a member had when they left, until those have all been removed.
// `last` is the newest of their subjects. Any subject that comes later sorts after it, apart from
// the notes that were still open.
//
// It holds only ids, which no row hides, so it can be read with no caller.
pub data Departure { last: SubjectId, open_notes: Set<NoteId>, sweep_at: Moment }

fn Departure.drops(self, subject: Str) -> Bool { subject <= @last and not @open_notes.has(subject) }

fn Departure.drops_the_same(self, other: Departure) -> Bool {
  @last == other.last and @open_notes == other.open_notes
}

pub data DepartureIndexes { sweep: store.Due }

pub DepartureIndexes is store.Indexes<MemberKey, Departure> {
  fn add_keys(edit self, _key: MemberKey, departure: Departure) { @sweep.add(departure.sweep_at) }
}

// Call it in the change that takes the member's seat. It replaces any earlier departure of theirs,
// since it drops all that that one did.
pub fn drop_notices(edit state: State, now: Moment, show: Str, member: Str) {
  newest = state.notices.unread.all().under((show, member)).reversed().limit(1).keys()
  [(_, _, last)] = newest else return
  open = state.notes.all_with_key(it => it.open_in_show, show).keys()
  open_notes = Set.of(open.map(((_, note)) => copy note))
  state.notices.departures.put((show, member), Departure { last, open_notes, sweep_at: now })
}

// A dropped notice may still be in `unread`, but it's no longer its member's, even if they've been
// added again.
pub fn is_dropped(kept: Notices, key: NoticeKey) -> Bool {
  (show, member, subject) = key
  kept.departures.read((show, member), departure => departure.drops(subject)) else false
}

pub fn add_sweep(edit router: http.Router<Text>) {
  router.background(() => {
    jobs.when_due(database, state => state.notices.departures.times(it => it.sweep), sweep)
  })
}

fn sweep(edit state: State, edit tx: Tx, key: MemberKey) {
  tx.allow_when_full()
  departure = state.notices.departures.get(key) else panic("a row that's due is there")
  dropped = first_dropped(state.notices, key, departure, max_removed_notices)
  notices.remove_all(edit state.notices, dropped)
  if dropped.is_empty() {
    state.notices.departures.remove(key)
  } else {
    state.notices.departures.put(key, Departure { ..departure, sweep_at: tx.now + 1ms })
  }
}

// The oldest `limit` of the notices that a member's departure drops.
fn first_dropped(
  kept: Notices,
  key: MemberKey,
  departure: Departure,
  limit: Size,
) -> List<NoticeKey> {
  claim result.size <= limit
  claim result.all(((show, member, subject)) => (show, member) == key and departure.drops(subject))

  oldest = kept.unread.all().under(key).limit(limit + departure.open_notes.size).keys()
  var dropped = oldest.filter(((_, _, subject)) => departure.drops(subject))
  dropped.truncate(limit)
  dropped
}

// rules.stet asks the next three of every change.

// Whether everyone who left has had all of their notices dropped.
pub fn drop_all_on_leaving(before: State, after: State) -> Bool {
  after.seats.all_changes(before.seats, (key, _, seat) => {
    seat is not none or are_all_dropped(after.notices, key)
  })
}

// Whether nobody who's still in the company has had more of their notices dropped.
pub fn only_drop_on_leaving(before: State, after: State) -> Bool {
  after.notices.departures.all_changes(before.notices.departures, (key, old_row, row) => {
    departure = row else return true
    not after.seats.has(key) or (old_row is some(was) and was.drops_the_same(departure))
  })
}

// Whether every notice that was dropped still is, or has been removed.
pub fn stay_dropped(before: Notices, after: Notices) -> Bool {
  after.departures.all_changes(before.departures, (key, old_row, row) => {
    was = old_row else return true
    departure = row else return first_dropped(after, key, was, 1).is_empty()
    was.drops_the_same(departure) or are_all_dropped(after, key)
  })
}

fn are_all_dropped(kept: Notices, key: MemberKey) -> Bool {
  (show, member) = key
  departure = kept.departures.get(key) else return kept.unread.count_under(key) == 0
  kept.unread.all().under(key).after((show, member, departure.last)).limit(1).count() == 0
    and not departure.open_notes.any(note => kept.unread.has((show, member, note)))
}
