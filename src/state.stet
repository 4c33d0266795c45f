// The stored data, and the rules that every change to it has to follow.
import unicode
import server/private_rows { Private }
import server/saved_state { Tx }
import server/store

pub type Name = Text
  where not unicode.trim(it).is_empty() and it.char_count() <= 200, "must be 1 to 200 characters"

pub data Show { title: Name, founder: Text }

pub data ShowIndexes { founder: store.Index<Text> }

pub ShowIndexes is store.Indexes<Text, Private<Show>> {
  fn add_keys(edit self, _id: Text, stored: Private<Show>) {
    @founder.add(stored.read_for_index(@founder).founder)
  }
}

pub type Role = designer | staff

// A member's place in a show's company. `name` is their account's, which never changes.
pub data Seat { name: Text, role: Role }

pub data SeatIndexes { member: store.Index<Text>, designers: store.Index<Text> }

pub SeatIndexes is store.Indexes<(Text, Text), Private<Seat>> {
  fn add_keys(edit self, key: (Text, Text), stored: Private<Seat>) {
    @member.add(key.1)
    if stored.read_for_index(@designers).role == :designer { @designers.add(key.0) }
  }
}

// Each row is private to its show, and can only be read through access.stet.
pub type State {
  pub shows: store.Table<Text, Private<Show>, store.InMemory, ShowIndexes> = store.Table(),
  // by show and member
  pub seats: store.Table<(Text, Text), Private<Seat>, store.InMemory, SeatIndexes> = store.Table(),
}

pub State is store.Tables

pub const database = saved_state.Database<State>.new()

pub State is saved_state.Stored {
  keeps_members = true

  // This runs after every change. A rule with a message is one that a request may break, and
  // gets 409.
  fn rules(before: State, after: State, edit tx: Tx) {
    State { shows, seats } = after  // A new table won't compile until it's listed here.
    user = copy tx.user_id

    tx.guard_rule(
      "a show is never changed or removed",
      shows.all_old_rows(before.shows, _ => false),
    )
    tx.guard_rule(
      "a member founds at most 100 shows",
      shows.count_by(it => it.founder, user) <= 100,
      message: "You can found at most 100 shows.",
    )

    seated_by_designer = seats.all_changes(before.seats, ((show, member), _, seat) => {
      is_founding = not before.shows.has(show) and shows.has(show)
      before.is_designer(show, user) or (member == user and (seat is none or is_founding))
    })

    tx.guard_rule(
      "only a designer changes the company, though anyone may leave",
      seated_by_designer,
    )
    tx.guard_rule(
      "a show keeps a designer",
      seats.all_changes(
        before.seats,
        ((show, _), _, _) => seats.count_by(it => it.designers, show) > 0,
      ),
      message: "A show needs at least one designer.",
    )
    tx.guard_rule(
      "a company has at most 200 members",
      seats.all_changes(before.seats, ((show, _), _, _) => seats.count_under(show) <= 200),
      message: "A company can have at most 200 members.",
    )
  }
}

fn State.is_designer(self, show: Str, member: Str) -> Bool {
  @seats.get((show, member)) is some(stored) and row_of(stored).role == :designer
}

// Only the rules may use this, as main.stet claims.
fn row_of<T: Copy>(stored: Private<T>) -> T {
  stored.read(private_rows.read_as(stored.owner)) else panic("its owner can read it")
}
