// The routes for shows, and for who is in their companies.
import error
import json { Json }
import server/http { Body, Created, Later, Reply, Request, Response, SignedIn }
import server/members { Member }
import server/private_rows { Private }
import server/saved_state { Tx }
import server/verbs { Verbs }
import ./access { Viewer }
import ./bodies { NoFields }
import ./departures
import ./paging { Wanted }
import ./state { database, Name, Role, Seat, Show, State }

pub fn add_routes(edit router: http.Router<Text>) {
  router.write("POST /shows", create_show)
  router.read("GET /shows", list_shows)
  router.read("GET /shows/:show/company", list_company)
  router.write("PUT /shows/:show/company/:name", seat_member)
  router.write("DELETE /shows/:show/company/:name", remove_member)
}

data NewShow is Json { title: Name }
data ShowReply is Json { id: Text, title: Text, role: Role }
data ShowsReply is Json { shows: List<ShowReply>, next: Text? }

fn create_show(caller: SignedIn<Text>, request: Request, new: NewShow) -> Response {
  database.write(request, caller, (state, tx) => {
    id = tx.new_id()
    founder = error.found(tx.members.get(tx.user_id))
    state.shows.insert(id, Private(id, Show { title: new.title, founder: tx.user_id }))
    state.seats.insert((id, tx.user_id), Private(id, Seat { name: founder.name, role: :designer }))
    Created(ShowReply { id, title: new.title, role: :designer }).respond()
  })
}

fn list_shows(caller: SignedIn<Text>, request: Request, wanted: Wanted) -> ShowsReply {
  database.read(request, state => {
    seats = state.seats.all_with_key(it => it.member, caller.id)
    page = seats.page(wanted.from, wanted.limit, ((id, _), _) => {
      viewer = access.viewer_for(state, caller, id)
      show = viewer.open(state.shows.get(id) else panic("a show is never removed"))
      ShowReply { id, title: show.title, role: viewer.role }
    })

    ShowsReply { shows: page.items, next: page.next }
  })
}

data NewSeat is Json { role: Role }
data SeatReply is Json { name: Text, role: Role }
data CompanyReply is Json { company: List<SeatReply> }

fn list_company(caller: SignedIn<Text>, request: Request, show: Str) -> CompanyReply {
  database.read(request, state => {
    viewer = access.viewer_for(state, caller, show)
    seats = state.seats.all().under(show).map(row => viewer.open(row.value()))
    company = seats.map(seat => SeatReply { name: seat.name, role: seat.role })
    CompanyReply { company: company.sorted_by(seat => seat.name[..]) }
  })
}

// An older account may be named by an email address, which could be someone else's. So it's only
// found in a company that it's already in.
fn find_member(state: State, tx: Tx, viewer: Viewer, name: Str) -> Member? {
  member = try tx.members.any_by_name(name)
  if member.unconfirmed and not state.seats.has(viewer.key(member.id)) { return none }
  member
}

fn seat_member(
  caller: SignedIn<Text>,
  request: Request,
  show: Str,
  name: Str,
  new: NewSeat,
) -> Response {
  database.write(request, caller, (state, tx) => {
    designer = access.designer_for(state, tx, show)
    member =
      find_member(state, tx, designer, name) else fail error.not_found("Nobody has that name.")
    state.seats.put(
      designer.key(member.id),
      designer.seal(Seat { name: member.name, role: new.role }),
    )
    http.json_of(200, SeatReply { name: member.name, role: new.role })
  })
}

fn remove_member(
  caller: SignedIn<Text>,
  request: Request,
  show: Str,
  name: Str,
  sent: Body,
  body: Later<NoFields>,
) -> Response {
  bodies.check_empty(sent, body)
  database.write(request, caller, (state, tx) => {
    viewer = access.writer_for(state, tx, show)
    member = error.found(find_member(state, tx, viewer, name))
    viewer.check_may_remove(member.id)
    _ = error.found(state.seats.get(viewer.key(member.id)))
    state.seats.remove(viewer.key(member.id))
    state.follows.remove(viewer.key(member.id))
    _ = state.receipts.remove_range(:under((show, member.id)))
    departures.drop_notices(edit state, tx.now, show, member.id)
    tx.withhold_stored_responses(member.id)
    tx.allow_when_full()
    http.empty(204)
  })
}
