// The routes that show and replace the enabled rules.
import error
import json { Json }
import server/http { Later, Request, Response, SignedIn, Staff }
import server/verbs { Verbs }
import ./parameters
import ./rule { Policy, Rules }
import ./state { database }

pub fn add_routes(edit router: http.Router<Text>) {
  router.read("GET /rules", show)
  router.write("PUT /rules", enable)
}

fn show(_: SignedIn<Text>, request: Request) -> Policy {
  parameters.refuse_unknown(request)
  database.read(request, state => state.policy)
}

// `revision` is that of the rules which the administrator last saw.
data Edit is Json { revision: Int, rules: Rules }

// The rules are replaced together. One at a time, a rule that removes a version could be in force
// before the one that keeps it.
fn enable(caller: Staff<Text>, request: Request, body: Later<Edit>) -> Response {
  parameters.refuse_unknown(request)
  edited = body.read()
  database.write(request, caller, (state, tx) => {
    if edited.revision != state.policy.revision { fail error.conflict(code: "rules_changed") }
    state.enable(edited.rules, tx.now)
    http.json_of(200, state.policy)
  })
}
