// What becomes of the notices of a member who leaves. There may be any number of them, so one row
// drops them all at once, and they're removed afterward, a few at a time.
import server/http
import server/jobs
import server/saved_state { Tx }
import ./notices
import ./row_keys { MemberKey }
import ./state { database, Departure, max_removed_notices, State }

pub fn add_sweep(edit router: http.Router<Text>) {
  router.background(() => {
    jobs.when_due(database, state => state.notices.departures.times(it => it.sweep), sweep)
  })
}

// Call it in the change that takes the member's seat. It replaces any earlier departure of theirs,
// since it drops all that that one did.
pub fn drop_notices(edit state: State, now: Moment, show: Str, member: Str) {
  newest = state.notices.unread.all().under((show, member)).reversed().limit(1).keys()
  [(_, _, last)] = newest else return
  open = state.notes.all_with_key(it => it.open_in_show, show).keys()
  open_notes = Set.of(open.map(((_, note)) => copy note))
  state.notices.departures.put((show, member), Departure { last, open_notes, sweep_at: now })
}

fn sweep(edit state: State, edit tx: Tx, key: MemberKey) {
  tx.allow_when_full()
  departure = state.notices.departures.get(key) else panic("a row that's due is there")
  dropped = state.notices.first_dropped(key, departure, max_removed_notices)
  notices.remove_all(edit state.notices, dropped)
  if dropped.is_empty() {
    state.notices.departures.remove(key)
  } else {
    state.notices.departures.put(key, Departure { ..departure, sweep_at: tx.now + 1ms })
  }
}
