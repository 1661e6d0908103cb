// The routes that show and replace the enabled rules.
import error
import json { Json }
import server/http { Later, Request, Response, SignedIn, Staff }
import server/verbs { Verbs }
import ./parameters
import ./rule { Policy, Rules }
import ./state { State, database }

pub fn add_routes(edit router: http.Router<Text>) {
  router.read("GET /rules", show)
  router.write("PUT /rules", enable)
}

fn show(_: SignedIn<Text>, request: Request) -> Policy {
  parameters.refuse_unknown(request)
  database.read(request, state => state.policy)
}

// `revision` is that of the rules which the administrator last saw, and `stamp` is that of their
// forecast. A null isn't taken for no stamp, or a script that failed to read one would go
// unguarded.
data Edit { revision: Int, rules: Rules, stamp: Text? }
Edit is Json { null_is_none = false }

// The rules are replaced together. One at a time, a rule that removes a version could be in force
// before the one that keeps it.
fn enable(caller: Staff<Text>, request: Request, body: Later<Edit>) -> Response {
  parameters.refuse_unknown(request)
  edited = body.read()
  database.write(request, caller, (state, tx) => {
    apply(edit state, edited, tx.now)
    http.json_of(200, state.policy)
  })
}

fn apply(edit state: State, edited: Edit, now: Moment) {
  claim succeeds
    == (edited.revision == old state.policy.revision
      and if edited.stamp is some(stamp) { stamp == (old state).stamp() })
  claim if succeeds { state.policy.rules == edited.rules } else { identical(state, old state) }
  claim identical(state.versions, old state.versions)

  if edited.revision != state.policy.revision {
    fail error.conflict(
      "Get /rules to see the current rules, and send your change again with their revision.",
      code: "rules_changed",
    )
  }

  if edited.stamp is some(stamp) and stamp != state.stamp() {
    fail error.conflict(
      "Forecast the rules again, check what they would now remove, and send the new stamp.",
      code: "forecast_outdated",
    )
  }

  state.enable(edited.rules, now)
}
