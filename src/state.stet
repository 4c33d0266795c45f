// The stored data, and the rules that every change to it has to follow.
import unicode
import server/private_rows { Private }
import server/saved_state { Tx }
import server/store

pub type Name = Text
  where not unicode.trim(it).is_empty() and it.char_count() <= 200, "must be 1 to 200 characters"

pub data Show { title: Name, founder: Text }

pub data ShowIndexes { founder: store.Index<Text> }

pub ShowIndexes is store.Indexes<Text, Private<Show>> {
  fn add_keys(edit self, _id: Text, stored: Private<Show>) {
    @founder.add(stored.read_for_index(@founder).founder)
  }
}

// Each row is private to its show, and can only be read through access.stet.
pub type State {
  pub shows: store.Table<Text, Private<Show>, store.InMemory, ShowIndexes> = store.Table(),
}

pub State is store.Tables

pub const database = saved_state.Database<State>.new()

pub State is saved_state.Stored {
  keeps_members = true

  fn rules(before: State, after: State, edit tx: Tx) {
    State { shows } = after  // A new table won't compile until it's listed here.

    tx.guard_rule(
      "a show is never changed or removed",
      shows.all_old_rows(before.shows, _ => false),
    )
    tx.guard_rule(
      "a member founds at most 100 shows",
      shows.count_by(it => it.founder, tx.user_id) <= 100,
      message: "You can found at most 100 shows.",
    )
  }
}
