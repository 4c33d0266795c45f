// A write to a show takes no query. The library would ignore one, and the write might then do
// something other than what it was asked.
import error
import server/http

// The usual order of refusals, with a query refused where an unknown field would be. It's here and
// not in the handlers so that no route can leave it out.
pub data RefusedOnWrites {}

pub RefusedOnWrites is http.Order<Text> {
  fn answer(self, edit arrived: http.Arrived<Text>, steps: http.OrderSteps<Text>) -> http.Response {
    arrived.require_path()
    route = arrived.require_route()

    // The path may be escaped, so this goes by the route's own.
    changes_show = route.writes and arrived.pattern(route).starts_with("/shows")
    if changes_show and has_query(arrived.request()) {
      arrived.require_caller()
      fail error.bad_request("A write takes no query parameters.", code: "unknown_name")
    }

    arrived.run(steps, route)
  }
}

fn has_query(request: http.Request) -> Bool { not (request.target().cut('?').1 else "").is_empty() }
