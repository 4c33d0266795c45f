// The stored data. rules.stet has the rules that every change to it has to follow.
part rules

import unicode
import server/private_rows { Private }
import server/saved_state { Tx }
import server/store
import ./applying
import ./departures { Departure, DepartureIndexes, max_removed_notices }
import ./following { Follows }
import ./outcomes { Outcome }
import ./renumbering
import ./revisions
import ./row_keys {
  CueId, CueKey, EntryId, EntryKey, MemberId, MemberKey, NoteId, NoteKey, NoticeKey, PostKey,
  ReceiptKey, SceneKey, ShowId, SubjectKey,
}
import ./tracking { Cue, Levels }

pub type Name = Text
  where not unicode.trim(it).is_empty() and it.char_count() <= 200, "must be 1 to 200 characters"

pub data Show { title: Name, founder: MemberId }

pub data ShowIndexes { founder: store.Index<MemberId> }

pub ShowIndexes is store.Indexes<ShowId, Private<Show>> {
  fn add_keys(edit self, _id: ShowId, stored: Private<Show>) {
    @founder.add(stored.read_for_index(@founder).founder)
  }
}

pub type Role = designer | staff

// A member's place in a show's company. `name` is their account's, which never changes.
pub data Seat { name: Text, role: Role }

pub data SeatIndexes { member: store.Index<MemberId>, designers: store.Index<ShowId> }

pub SeatIndexes is store.Indexes<MemberKey, Private<Seat>> {
  fn add_keys(edit self, key: MemberKey, stored: Private<Seat>) {
    (show, member) = key
    @member.add(member)
    if stored.read_for_index(@designers).role == :designer { @designers.add(show) }
  }
}

pub type SeatTable = store.Table<MemberKey, Private<Seat>, store.InMemory, SeatIndexes>

pub data Scene { name: Name }

pub type Thousandths = Decimal(3)
pub type CueNumber = Thousandths where 0 < it < 100_000
pub type Label = Text where it.char_count() <= 200

// A number only says where its cue comes in the list. Everything else refers to a cue by its id.
pub data NumberedCue { number: CueNumber, label: Label, cue: Cue }

pub data CueIndexes { number: store.Index<(ShowId, Int)> }  // in thousandths

pub CueIndexes is store.Indexes<CueKey, Private<NumberedCue>> {
  fn add_keys(edit self, key: CueKey, stored: Private<NumberedCue>) {
    (show, _) = key
    @number.add_unique((show, stored.read_for_index(@number).number.units))
  }
}

pub type CueTable = store.Table<CueKey, Private<NumberedCue>, store.InMemory, CueIndexes>

// `counts` has how many times each of a show's cues has been moved past another, by its id. A
// number can't tell that, since renumbering changes it too.
//
// `first_order` has each cue's position just before the show's first move, and never changes.
// Versions take the cues in that order.
pub data Moves { counts: Map<CueId, Int> = Map(), first_order: Map<CueId, Size> = Map() }

pub fn Moves.count(self, id: Str) -> Int { @counts.get(id) else 0 }

pub type MoveTable = store.Table<ShowId, Private<Moves>>

pub type Message = Text
  where not unicode.trim(it).is_empty() and it.char_count() <= 4_000,
    "must be 1 to 4,000 characters"

pub type Status = open | applied | withdrawn

// `author` is a member's name.
pub data Note {
  cue: CueId,
  author: Text,
  posted_at: Moment,
  text: Message,
  levels: Levels,
  is_confined: Bool = false,
  status: Status = :open,
}

pub data NoteIndexes { open_in_show: store.Index<ShowId>, open_on_cue: store.Index<CueKey> }

pub NoteIndexes is store.Indexes<NoteKey, Private<Note>> {
  fn add_keys(edit self, key: NoteKey, stored: Private<Note>) {
    (show, _) = key
    note = stored.read_for_index(@open_on_cue)
    if note.status != :open { return }
    @open_in_show.add(show)
    @open_on_cue.add((show, note.cue))
  }
}

// An objection to a note, or else a reply to an earlier post in its thread.
pub data Post { reply_to: Text?, author: Text, posted_at: Moment, text: Message }

pub type AuthorInThread = (NoteId, Text)  // with a member's name
pub data PostIndexes { author: store.Index<AuthorInThread> }

pub PostIndexes is store.Indexes<PostKey, Private<Post>> {
  fn add_keys(edit self, key: PostKey, stored: Private<Post>) {
    (_, note, _) = key
    @author.add((note, stored.read_for_index(@author).author))
  }
}

pub type FollowTable = store.Table<MemberKey, Private<Follows>>

// Stands for the changes that one notice showed.
pub type Version = Text where it.size <= 64

// The version of an open note's notice that a member has read.
pub data Receipt { version: Version }

pub type Kind = insert | change | cut | note | move

// An edit, or the applying of a note. `author` is a member's name, and `number` is the one that the
// cue had then. `old_number` is the one that it had just before a move. Other kinds have none, and
// nor do the moves from before it was kept.
pub data Entry {
  kind: Kind,
  author: Text,
  made_at: Moment,
  is_confined: Bool,
  note: NoteId?,
  cue: CueId,
  number: CueNumber,
  old_number: CueNumber? = none,
}

// An entry in the history, with what it did. `audience` has the names of those who were told.
pub data Record { entry: Entry, old_levels: Levels, outcome: Outcome, audience: List<Text> }

pub type HistoryTable = store.Table<EntryKey, Private<Record>>

pub data NoticeIndexes { subject: store.Index<SubjectKey> }

pub NoticeIndexes is store.Indexes<NoticeKey, Private<Follows>> {
  fn add_keys(edit self, key: NoticeKey, _stored: Private<Follows>) {
    (show, _, subject) = key
    @subject.add((show, subject))
  }
}

// A notice is its member's follows as they were then, which pick their own changes out of its
// subject's outcome. It doesn't use the history, which it may outlast.
pub type Notices {
  pub unread: store.Table<NoticeKey, Private<Follows>, store.InMemory, NoticeIndexes> =
    store.Table(),
  pub outcomes: store.Table<SubjectKey, Private<Outcome>> = store.Table(),
  pub edits: store.Table<SubjectKey, Private<Entry>> = store.Table(),
  pub departures: store.Table<MemberKey, Departure, store.InMemory, DepartureIndexes> =
    store.Table(),
}

pub Notices is store.Tables

// Each row but a departure is private to its show, and can only be read through access.stet.
pub type State {
  pub shows: store.Table<ShowId, Private<Show>, store.InMemory, ShowIndexes> = store.Table(),
  pub seats: SeatTable = store.Table(),
  pub scenes: store.Table<SceneKey, Private<Scene>> = store.Table(),
  pub cues: CueTable = store.Table(),
  pub notes: store.Table<NoteKey, Private<Note>, store.InMemory, NoteIndexes> = store.Table(),
  pub posts: store.Table<PostKey, Private<Post>, store.InMemory, PostIndexes> = store.Table(),
  pub follows: FollowTable = store.Table(),
  pub receipts: store.Table<ReceiptKey, Private<Receipt>> = store.Table(),
  pub notices: Notices = Notices {},
  pub history: HistoryTable = store.Table(),
  pub moves: MoveTable = store.Table(),
}

pub State is store.Tables

pub const database = saved_state.Database<State>.new()

pub State is saved_state.Stored {
  keeps_members = true

  fn rules(before: State, after: State, edit tx: Tx) {
    // A new table won't compile until it's listed here. Give it its rules in rules.stet.
    State {
      shows: _,
      seats: _,
      scenes: _,
      cues: _,
      notes: _,
      posts: _,
      follows: _,
      receipts: _,
      notices: Notices { unread: _, outcomes: _, edits: _, departures: _ },
      history: _,
      moves: _,
    } = after

    // These four are also proved, for every route.
    kept_designers = tx.keeps_rule(
      "only a designer changes cues",
      are_cues_changed_by_designer(before, after, tx.user_id),
    )
    proved require kept_designers

    kept_notes = tx.keeps_rule(
      "a note keeps its cue and its levels, and a closed one never changes",
      are_notes_kept(before, after),
    )
    proved require kept_notes

    kept_notices = tx.keeps_rule(
      "a notice stays as it is until its member reads it or leaves",
      are_notices_kept(before, after, tx.user_id),
    )
    proved require kept_notices

    kept_short = tx.keeps_rule(
      "a change removes only a few notices",
      after.notices.unread.size() >= before.notices.unread.size() - max_removed_notices,
    )
    proved require kept_short

    if not tx.skips_proof {
      // These are only proved, since checking them would take as long as the change itself.
      proved require are_notes_applied_in_full(before, after)
      proved require are_edits_entered(before, after)
      proved require are_new_entries_true(before, after)

      // `guard_cues` also checks this, but only against a cue's two neighbors.
      proved require renumbering.keeps_order(before.cues, after.cues) or is_one_move(before, after)
    }

    guard_company(before, after, edit tx)
    guard_scenes(before, after, edit tx)
    guard_cues(before, after, edit tx)
    guard_moves(before, after, edit tx)
    guard_notes(before, after, edit tx)
    guard_posts(before, after, edit tx)
    guard_follows(before, after, edit tx)
    guard_receipts(before, after, edit tx)
    guard_notices(before, after, edit tx)
    guard_history(before, after, edit tx)
  }
}
