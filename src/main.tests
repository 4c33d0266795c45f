// Tests of the whole server, which cover every route.
import server/access_test { Customer }
import server/request_search
import server/scenarios { kill, start }
import ./stage { log_in, sign_up }

fn with_server(scenario: fn()) { scenarios.run(main, scenario) }

test "a show is founded once for each idempotency key, even across a crash" with scenarios {
  with_server(() => {
    ann = sign_up("ann").with_header("idempotency-key", "k")
    id = ann.post("/shows", `{"title":"King Lear"}`).text_at("id")
    kill()
    start([])
    expect ann.post("/shows", `{"title":"King Lear"}`).text_at("id") == id
    expect log_in("ann").post("/shows", `{"title":" "}`).status() == 400
  })
}

fn set_up_customer(name: Str) -> Customer {
  (owner, spare) = (sign_up(name), log_in(name))
  Customer { people: [owner], leavers: [(spare, spare.new_request("POST", "/logout", ""))] }
}

test "each route keeps shows apart" with scenarios {
  set_time_limit(5m)
  access_test.run(with_server, set_up_customer)
}

test "no sequence of requests breaks a rule" (seed: request_search.Seed) with scenarios {
  request_search.run(with_server, seed, set_up_customer)
}
