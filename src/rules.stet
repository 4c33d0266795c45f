// The rules that run after every change, whichever route made it. If one is broken, nothing is
// saved. A rule with a message is one that a request may break, and that gets 409. The others are
// for the day that a route has a bug.
part of state

import ./quotas { max_entries, Quota }
import ./recording { new_record }

fn guard_company(before: State, after: State, edit tx: Tx) {
  State { shows, seats, .. } = after
  user = copy tx.user_id

  tx.guard_rule("a show is never changed or removed", shows.all_old_rows(before.shows, _ => false))
  tx.guard_rule(
    "a member's shows are within their quota",
    Quota.founded_shows.allows(shows.count_by(it => it.founder, user)),
    message: Quota.founded_shows.message,
  )

  seated_by_designer = seats.all_changes(before.seats, ((show, member), _, seat) => {
    is_founding = not before.shows.has(show) and shows.has(show)
    before.is_designer(show, user) or (member == user and (seat is none or is_founding))
  })

  tx.guard_rule("only a designer changes the company, though anyone may leave", seated_by_designer)
  tx.guard_rule(
    "a show keeps a designer",
    seats.all_changes(
      before.seats,
      ((show, _), _, _) => seats.count_by(it => it.designers, show) > 0,
    ),
    message: "A show needs at least one designer.",
  )
  tx.guard_rule(
    "a show's members are within their quota",
    seats.all_changes(
      before.seats,
      ((show, _), _, _) => Quota.members.allows(seats.count_under(show)),
    ),
    message: Quota.members.message,
  )
}

fn guard_scenes(before: State, after: State, edit tx: Tx) {
  State { scenes, .. } = after
  tx.guard_rule(
    "only a designer changes scenes, and none is removed",
    scenes.all_changes(
      before.scenes,
      ((show, _), _, scene) => before.is_designer(show, tx.user_id) and scene is not none,
    ),
  )
  tx.guard_rule(
    "a show's scenes are within their quota",
    scenes.all_changes(
      before.scenes,
      ((show, _), _, _) => Quota.scenes.allows(scenes.count_under(show)),
    ),
    message: Quota.scenes.message,
  )
}

fn are_cues_changed_by_designer(before: State, after: State, user: Str) -> Bool {
  after.cues.all_changes(before.cues, ((show, _), _, _) => before.is_designer(show, user))
}

fn guard_cues(before: State, after: State, edit tx: Tx) {
  State { cues, scenes, .. } = after
  has_scene = cues.all_changes(before.cues, ((show, _), _, cue) => {
    scenes.has((show, row_of(cue else return true).cue.scene))
  })

  tx.guard_rule("a cue is in one of its show's scenes", has_scene)

  // Passing another cue changes what tracks into it and out of it, so only a move may do that.
  is_in_order = cues.all_changes(before.cues, ((show, id), old_cue, new_cue) => {
    (old_number, new_number) =
      (row_of(old_cue else return true).number, row_of(new_cue else return true).number)
    stays_between_neighbors(before, after, show, old_number, new_number)
      or moves_in(after.moves, show).count(id) > moves_in(before.moves, show).count(id)
  })

  tx.guard_rule("a cue only passes another by a move that's counted", is_in_order)

  tx.guard_rule(
    "a show's cues are within their quota",
    cues.all_changes(before.cues, ((show, _), _, _) => Quota.cues.allows(cues.count_under(show))),
    message: Quota.cues.message,
  )
  tx.guard_rule(
    "a cue's lights are within their quota",
    cues.all_new_values(
      before.cues,
      row => row_of(row).cue.levels.size,
      size => Quota.lights_in_cue.allows(size),
    ),
    message: Quota.lights_in_cue.message,
  )
}

// Whether a cue's new number still lies between those of the two cues that were beside it.
fn stays_between_neighbors(
  before: State,
  after: State,
  show: Str,
  old_number: CueNumber,
  new_number: CueNumber,
) -> Bool {
  place = (Text(show), old_number.units)
  previous =
    before.cues.all_by(it => it.number).under(show).before(place).reversed().limit(1).keys()
  next = before.cues.all_by(it => it.number).under(show).after(place).limit(1).keys()
  previous.all(key => row_of(after.cues.get(key) else return true).number < new_number)
    and next.all(key => new_number < row_of(after.cues.get(key) else return true).number)
}

fn moves_in(moves: MoveTable, show: Str) -> Moves { row_of(moves.get(show) else return Moves {}) }

fn guard_moves(before: State, after: State, edit tx: Tx) {
  are_kept = after.moves.all_changes(before.moves, (show, _, _) => {
    (was, now) = (moves_in(before.moves, show), moves_in(after.moves, show))
    before.is_designer(show, tx.user_id)
      and was.counts.all((id, count) => now.count(id) >= count or not after.cues.has((show, id)))
  })

  tx.guard_rule("only a designer moves cues, and a cue's count of moves never falls", are_kept)
  tx.guard_rule(
    "the order before a show's first move is kept",
    after.moves.all_changes(before.moves, (show, old_row, _) => {
      row_of(old_row else return true).first_order == moves_in(after.moves, show).first_order
    }),
  )
}

fn guard_notes(before: State, after: State, edit tx: Tx) {
  State { notes, cues, .. } = after
  by_designer =
    notes.all_changes(before.notes, ((show, _), _, _) => before.is_designer(show, tx.user_id))
  tx.guard_rule("only a designer changes notes", by_designer)

  // This could be broken by posting a note or by cutting a cue.
  has_cue = notes.all_changes(
    before.notes,
    ((show, _), _, note) => cues.has((show, row_of(note else return true).cue)),
  )
    and cues.all_changes(
      before.cues,
      (key, _, _) => cues.has(key) or notes.count_by(it => it.open_on_cue, key) == 0,
    )
  tx.guard_rule("an open note's cue is in the cue list", has_cue)

  is_within_quota = notes.all_changes(before.notes, ((show, _), _, _) => {
    Quota.notes.allows(notes.count_under(show))
      and Quota.open_notes.allows(notes.count_by(it => it.open_in_show, show))
  })

  tx.guard_rule(
    "a show's notes are within their quota",
    is_within_quota,
    message: Quota.notes.message,
  )
}

fn are_notes_kept(before: State, after: State) -> Bool {
  after.notes.all_changes(before.notes, (_, old_note, new_note) => {
    may_become(row_of(old_note else return true), row_of(new_note else return false))
  })
}

// A note only becomes applied in a change that writes it into the cue list, and enters it in the
// history. That goes by the note as it ends up, since the same change may confine it.
spec fn are_notes_applied_in_full(before: State, after: State) -> Bool {
  every key: NoteKey {
    (show, id) = key
    if after.notes.row(key) is some(note) and contents(note).status == :applied {
      before.notes.row(key) is some(old_note)
        and (contents(old_note).status == :applied
          or (applying.is_applied(contents(note), show, before.cues, after.cues)
            and recording.has_new_entry(before.history, after.history, show, id)))
    }
  }
}

// No cue comes, goes or sets something else, without a new entry in its show's history.
spec fn are_edits_entered(before: State, after: State) -> Bool {
  every key: CueKey {
    (show, _) = key
    recording.sets_the_same(before.cues, after.cues, key) or any id: EntryId {
      new_record(before.history, after.history, (show, id)) is not none
    }
  }
}

// Whether the change has a new entry for a move, and changes nothing in any cue but that one's
// number.
spec fn is_one_move(before: State, after: State) -> Bool {
  any key: EntryKey {
    (show, _) = key
    new_record(before.history, after.history, key) is some(record)
      and record.entry.kind == :move
      and revisions.changes_only_number(
        before.cues,
        after.cues,
        (show, record.entry.cue),
        record.entry.number,
      )
  }
}

// A new entry has just what the change did to its show's cues, and its followers have notices.
spec fn are_new_entries_true(before: State, after: State) -> Bool {
  every key: EntryKey {
    (show, _) = key
    if new_record(before.history, after.history, key) is some(record) {
      recording.revision_in(record).is_true_of(show, before.cues, after.cues)
        and recording.is_announced(record, key, before, after.notices)
    }
  }
}

// An open note may be closed or confined. Followers who were spared can rely on its staying
// confined.
fn may_become(note: Note, next: Note) -> Bool {
  if note.status != :open { return next == note }
  next == Note { ..note, status: next.status, is_confined: note.is_confined or next.is_confined }
}

fn guard_posts(before: State, after: State, edit tx: Tx) {
  State { posts, seats, .. } = after
  is_signed = posts.all_changes(before.posts, ((show, _, _), old_post, post) => {
    seat = seats.get((show, tx.user_id)) else return false
    old_post is none and row_of(post else return false).author == row_of(seat).name
  })

  tx.guard_rule("a post is by the member that it names, and never changes", is_signed)

  // The quota is each member's, so that nobody can use up the room for others' objections.
  is_within_quota = posts.all_changes(before.posts, ((_, note, _), _, post) => {
    author = copy row_of(post else return true).author
    Quota.posts_in_thread.allows(posts.count_by(it => it.author, (note, author)))
  })

  tx.guard_rule(
    "a member's posts in a thread are within their quota",
    is_within_quota,
    message: Quota.posts_in_thread.message,
  )
}

fn guard_follows(before: State, after: State, edit tx: Tx) {
  State { follows, seats, .. } = after
  is_own = follows.all_changes(before.follows, ((show, member), _, row) => {
    if seats.has((show, member)) { member == tx.user_id } else { row is none }
  })

  are_ended = seats.all_changes(before.seats, (key, _, _) => seats.has(key) or not follows.has(key))
  tx.guard_rule("a member's follows are their own, and end when they leave", is_own and are_ended)
}

fn guard_receipts(before: State, after: State, edit tx: Tx) {
  is_own = after.receipts.all_changes(before.receipts, ((show, member, _), _, receipt) => {
    receipt is none or (member == tx.user_id and after.seats.has((show, member)))
  })

  tx.guard_rule("only a member marks their own notices as read", is_own)
}

// A notice and what it refers to stay as they were made, until its member removes it or leaves.
fn are_notices_kept(before: State, after: State, user: Str) -> Bool {
  Notices { unread, outcomes, edits, .. } = after.notices
  unread.all_changes(before.notices.unread, (key, old_row, row) => {
    (show, member, _) = key
    has_left = not after.seats.has((show, member)) or departures.is_dropped(before.notices, key)
    old_row is none or (row is none and (member == user or has_left))
  })
    and departures.only_drop_on_leaving(before, after)
    and outcomes.all_changes(before.notices.outcomes, (key, old_row, row) => {
      old_row is none or (row is none and unread.count_by(it => it.subject, key) == 0)
    })
    and edits.all_changes(before.notices.edits, (key, old_row, row) => {
      old_row is none or (row is none and unread.count_by(it => it.subject, key) == 0)
    })
}

fn guard_notices(before: State, after: State, edit tx: Tx) {
  Notices { unread, outcomes, edits, .. } = after.notices
  are_timely = unread.all_changes(before.notices.unread, ((show, member, subject), _, row) => {
    row is none
      or (after.seats.has((show, member))
        and not before.is_done(show, subject)
        and after.is_done(show, subject)
        and not departures.is_dropped(after.notices, (show, member, subject)))
  })

  tx.guard_rule(
    "a notice is made with its edit or as its note is applied, and ends when its member leaves",
    are_timely and departures.drop_all_on_leaving(before, after),
  )

  is_in_step = unread.all_changes(before.notices.unread, ((show, _, subject), _, _) => {
    after.has_just_what_notices_need((show, subject))
  })
    and outcomes.all_changes(
      before.notices.outcomes,
      (key, _, _) => after.has_just_what_notices_need(key),
    )
    and edits.all_changes(
      before.notices.edits,
      (key, _, _) => after.has_just_what_notices_need(key),
    )

  tx.guard_rule(
    "an outcome, and an edit's entry, are kept just while they have notices",
    is_in_step,
  )
  tx.guard_rule(
    "the notices of someone who has left never come back",
    departures.stay_dropped(before.notices, after.notices),
  )
}

fn State.has_just_what_notices_need(self, subject: SubjectKey) -> Bool {
  has_notices = @notices.unread.count_by(it => it.subject, subject) > 0
  @notices.outcomes.has(subject) == has_notices
    and @notices.edits.has(subject) == (has_notices and not @notes.has(subject))
}

fn guard_history(before: State, after: State, edit tx: Tx) {
  State { history, seats, .. } = after

  // Only one entry can be the newest, so nothing is entered twice.
  is_appended = history.all_changes(before.history, (key, old_row, row) => {
    (show, _) = key
    record = row else return true
    seat = seats.get((show, tx.user_id)) else return false
    old_row is none
      and before.is_designer(show, tx.user_id)
      and row_of(record).entry.author == row_of(seat).name
      and history.all().under(show).after(key).count() == 0
  })

  tx.guard_rule(
    "an entry goes last, is by the designer that it names, and never changes",
    is_appended,
  )

  keeps_newest = history.all_changes(before.history, (key, _, row) => {
    (show, _) = key
    count = history.count_under(show)
    if row is not none { return count <= max_entries }
    count == max_entries and history.all().under(show).before(key).count() == 0
  })

  tx.guard_rule("a show keeps as many of its newest entries as it may", keeps_newest)
}

// Whether a notice's subject is in the history, or is an applied note.
fn State.is_done(self, show: Str, subject: Str) -> Bool {
  @history.has((show, subject))
    or (@notes.get((show, subject)) is some(stored) and row_of(stored).status == :applied)
}

fn State.is_designer(self, show: Str, member: Str) -> Bool {
  @seats.get((show, member)) is some(stored) and row_of(stored).role == :designer
}

// Only the rules may use this, as main.stet claims.
fn row_of<T: Copy>(stored: Private<T>) -> T {
  stored.read(private_rows.read_as(stored.owner)) else panic("its owner can read it")
}

// What a claim means by a stored row. It never runs, so it shows nobody anything.
pub spec fn contents<T: Copy>(stored: Private<T>) -> T { row_of(stored) }
