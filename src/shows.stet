// The routes for shows.
import json { Json }
import server/http { Created, Reply, Request, Response, SignedIn }
import server/private_rows { Private }
import server/verbs { Verbs }
import ./state { database, Name, Show }

pub fn add_routes(edit router: http.Router<Text>) { router.write("POST /shows", found_show) }

data NewShow is Json { title: Name }
data ShowReply is Json { id: Text, title: Text }

fn found_show(caller: SignedIn<Text>, request: Request, new: NewShow) -> Response {
  database.write(request, caller, (state, tx) => {
    id = tx.new_id()
    state.shows.insert(id, Private(id, Show { title: new.title, founder: tx.user_id }))
    Created(ShowReply { id, title: new.title }).respond()
  })
}
