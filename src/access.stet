// Who may do what. Handlers look inside rows only through a Viewer, and don't test the caller
// themselves.
import error
import server/http
import server/private_rows { Private, Reader }
import server/saved_state { Tx }
import ./row_keys { ShowId }
import ./state { Role, State }

// A member of one show's company. They may read all of that show's rows.
pub check Viewer {
  reader: Reader,
  pub readonly id: Text,
  pub readonly name: Text,
  pub readonly role: Role,
}

// To someone outside its company, a show gets 404, as if it didn't exist.
pub fn viewer_for(state: State, caller: http.SignedIn<Text>, show: Str) -> Viewer {
  claim if state.seats.has((show, caller.id)) {
    succeeds and result.reader.owner == show and result.id == caller.id
  } else {
    fails error.Error { status: 404, .. }
  }

  admit(state, caller.id, show)
}

// The same inside a change, for whoever the change is made for.
pub fn writer_for(state: State, tx: Tx, show: Str) -> Viewer {
  claim if state.seats.has((show, tx.user_id)) {
    succeeds and result.reader.owner == show and result.id == tx.user_id
  } else {
    fails error.Error { status: 404, .. }
  }

  admit(state, tx.user_id, show)
}

pub fn designer_for(state: State, tx: Tx, show: Str) -> Viewer {
  viewer = writer_for(state, tx, show)
  viewer.check_is_designer()
  viewer
}

fn admit(state: State, id: Str, show: Str) -> Viewer {
  reader = private_rows.read_as(show)
  stored = error.found(state.seats.get((show, id)))
  seat = stored.read(reader) else panic("a row belongs to the show in its key")
  Viewer { reader, id, name: seat.name, role: seat.role }
}

fn Viewer.check_is_designer(self) {
  if @role != :designer {
    fail error.forbidden("Only a designer can do that.", code: "not_designer")
  }
}

// Anyone may leave, but only a designer may remove someone else.
pub fn Viewer.check_may_remove(self, member: Str) {
  if member != @id { @check_is_designer() }
}

pub fn Viewer.show(self) -> Str { @reader.owner }

// The key of one of the show's rows, in any table whose keys are a show and an id.
pub fn Viewer.key(self, id: Str) -> (ShowId, Text) { (@show(), id) }

// Looks inside a row that was found under the viewer's show.
pub fn Viewer.open<T: Copy>(self, stored: Private<T>) -> T {
  claim stored.owner == @reader.owner

  stored.read(@reader) else panic("a row belongs to the show in its key")
}

// The same for one part of a large row, without copying the rest.
pub fn Viewer.pick<T, Part: Owned>(self, stored: Private<T>, part: fn(T) -> Part) -> Part {
  claim stored.owner == @reader.owner

  part(stored.read(@reader) else panic("a row belongs to the show in its key"))
}

pub fn Viewer.seal<T>(self, take row: T) -> Private<T> { Private(@show(), row) }
