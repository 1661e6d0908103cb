// The routes that show and replace the enabled rules.
import error
import json { Json }
import server/http { Later, Request, Response, SignedIn, Staff }
import server/verbs { Verbs }
import ./parameters
import ./rule { Policy, Rules, are_same_for, check_prefixes, only_differ_within }
import ./stamps { check_stamp, prefix_of_stamp, stamp_of }
import ./state { State, database }
import ./version { starts_a_name }

pub fn add_routes(edit router: http.Router<Text>) {
  router.read("GET /rules", show)
  router.write("PUT /rules", enable)
}

fn show(_: SignedIn<Text>, request: Request) -> Policy {
  parameters.refuse_unknown(request)
  database.read(request, state => state.policy)
}

// `revision` is that of the rules which the administrator last saw, and `stamp` is that of their
// forecast. A null isn't taken for no stamp, or a script that failed to read one would go
// unguarded.
data Edit { revision: Int, rules: Rules, stamp: Text? }
Edit is Json { null_is_none = false }

// The rules are replaced together. One at a time, a rule that removes a version could be in force
// before the one that keeps it.
fn enable(caller: Staff<Text>, request: Request, body: Later<Edit>) -> Response {
  parameters.refuse_unknown(request)
  edited = body.read()
  database.write(request, caller, (state, tx) => {
    apply(edit state, edited, tx.now)
    http.json_of(200, state.policy)
  })
}

fn apply(edit state: State, edited: Edit, now: Moment) {
  claim succeeds
    == ((every rule in edited.rules { starts_a_name(rule.prefix) })
      and edited.revision == old state.policy.revision
      and if edited.stamp is some(stamp) {
        stamp == stamp_of(old state, prefix_of_stamp(stamp))
          and only_differ_within(prefix_of_stamp(stamp), old state.policy.rules, edited.rules)
      })

  claim if succeeds { state.policy.rules == edited.rules } else { identical(state, old state) }
  claim identical(state.versions, old state.versions)

  // A file that the forecast didn't cover stays under the same rules.
  claim every prefix: Text, name: Text {
    if succeeds and edited.stamp == stamp_of(old state, prefix) and not name.starts_with(prefix) {
      are_same_for(name, old state.policy.rules, state.policy.rules)
    }
  }

  check_prefixes(edited.rules)
  if edited.revision != state.policy.revision {
    fail error.conflict(
      "Get /rules to see the current rules, and send your change again with their revision.",
      code: "rules_changed",
    )
  }

  if edited.stamp is some(stamp) { check_stamp(stamp, state, edited.rules) }
  state.enable(edited.rules, now)
}
