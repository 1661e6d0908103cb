// An object store that keeps every version of a file until a cleanup rule removes it. NOTES.md has
// the rules that must always hold, and README.md says what checks each of them.

import cores
import settings
import system
import server/attachments
import server/auth
import server/config
import server/http
import server/saved_state
import ./cleanup
import ./forecast
import ./listings
import ./objects
import ./parameters
import ./policy
import ./state { admin_role, database }

// The team shares one store, so only the disk and the memory limit how much a caller keeps.
const storage = saved_state.Options {
  files: attachments.Options { max_bytes_per_owner: system.no_limit },
}

// The library ignores a query parameter that a handler doesn't read. So a route has to refuse those
// that it doesn't take before it reads or writes the store. A stream isn't inside `run_route`.
claim before saved_state.Database.read(_, _, _) inside http.run_route, objects.download {
  parameters.refuse_unknown returned _
}

claim before saved_state.Database.write(_, _, _, _) inside http.run_route {
  parameters.refuse_unknown returned _
}

claim before attachments.receive(_, _, _, _, _, _, _, _) inside objects.upload {
  parameters.refuse_unknown returned _
}

fn add_routes(edit router: http.Router<Text>) {
  // Every route needs a token, except for the health check.
  claim before http.Router.adds(_, route, _) {
    route.entry is :credential | :staff or route.text == "GET /healthz"
  }

  objects.add_routes(edit router)
  listings.add_routes(edit router)
  forecast.add_routes(edit router)
  policy.add_routes(edit router)
  cleanup.add_jobs(edit router)
  router.health("/healthz", () => true)
}

// A full store keeps a reserve for cleanup, which any change with the administrator's role may use.
// So that role is only for the calls that make room.
fn role_of_admin(request: http.Request) -> Int {
  if request.path == "/rules" or request.method == "DELETE" { admin_role } else { 0 }
}

fn sign_in(
  request: http.SignInRequest,
  admins: config.Tokens,
  members: config.Tokens,
) -> auth.SignIn<Text> {
  if auth.verify_token(request.bearer(), admins) is some(proof) {
    return auth.by_proof(proof, role_of_admin(request.without_body()))
  }

  auth.by_token(request.bearer(), members)
}

fn main() {
  system.private_file_modes()  // so that this machine's other users can't read what it saves
  host = settings.host("HOST") else "127.0.0.1"
  port = settings.port("PORT") else 8080
  members = config.tokens_from_env("TOKENS")
  admins = config.tokens_from_env("ADMIN_TOKENS")
  http_config = http.Config {
    max_body: 2 << 20,  // enough for the largest set of rules, with every character escaped
    staff_role: admin_role,
  }

  // Check the settings first, since opening the data may upgrade it, and that can't be undone.
  http_config.validate(host)
  with saved_state.Store = database.open(options: storage) {
    cores.each(config.core_count(port), _ => {
      http.serve(
        host,
        port,
        http_config,
        request => sign_in(request, admins, members),
        parameters.coded_errors,
        add_routes,
        store: database.upkeep(),
      )
    })
  }
}
