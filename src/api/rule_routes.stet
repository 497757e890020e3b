// The routes for the company's rest rules.
import error
import server/http { Request, Response }
import server/verbs { Verbs }
import /src/access { Dispatcher, Driver }
import /src/hours { RestRules }
import /src/state { database }

pub fn add_routes(edit router: http.Router<Text>) {
  // allow(mass-assignment): a dispatcher is meant to set every one of the rules.
  router.write("PUT /rest-rules", save)
  router.read("GET /rest-rules", show)
}

fn save(caller: Dispatcher, request: Request, rules: RestRules) -> Response {
  database.write(request, caller, (state, _) => {
    state.rest_rules = rules
    http.empty(204)
  })
}

fn show(_: Driver) -> RestRules { error.found(database.state().rest_rules) }
