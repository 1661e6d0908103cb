// Each route obeys a query parameter, or refuses it.
import random
import server/scenarios { anonymous, wait }
import ../main { with_server }
import ./client {
  admin, current_revision, delete, download, expect_refusal, member, stored_ids, upload,
}

with scenarios

test "a misspelled parameter is refused, and changes nothing" {
  with_server(() => {
    _ = upload("a")
    for reply in [upload("a?tag=x&tags=hold"), download("a?versionId=1"), delete("a?version=1")] {
      expect_refusal(reply, :unknown_parameter)
    }

    expect stored_ids() == [1]
  })
}

const keep_nothing = `{"revision":0,"rules":[{"name":"all","prefix":"","min_age_seconds":0}]}`

test "rules that are sent with a query parameter aren't enabled" {
  with_server(() => {
    for name in ["logs/a", "logs/a", "exports/b", "exports/b"] { _ = upload(name) }
    expect_refusal(admin().put("/rules?prefix=logs/", keep_nothing), :unknown_parameter, "prefix")
    expect_refusal(admin().put("/rules?dry_run=1", keep_nothing), :unknown_parameter, "dry_run")
    expect member().put("/rules?prefix=logs/", keep_nothing).status() == 403
    wait(5s)
    expect current_revision() == 0 and stored_ids() == [3, 4, 1, 2]
  })
}

test "a read names the first parameter that it doesn't take, unless it's the health check" {
  with_server(() => {
    for path in ["/objects", "/forecast", "/rules", "/objects/a"] {
      expect_refusal(member().get("{path}?prefx=logs/"), :unknown_parameter, "prefx")
    }

    expect_refusal(member().get("/versions?limit=5&prefx=logs/&b=1"), :unknown_parameter, "prefx")
    expect_refusal(
      member().post("/forecast?prefx=logs/", keep_nothing),
      :unknown_parameter,
      "prefx",
    )
    expect anonymous().get("/healthz?x=1").status() == 200
  })
}

data Route { method: Text, path: Text, takes: List<Text> = [] }

const paging: List<Text> = ["prefix", "limit", "cursor"]

const routes: List<Route> = [
  Route { method: "PUT", path: "/objects/a", takes: ["tag"] },
  Route { method: "GET", path: "/objects/a", takes: ["version"] },
  Route { method: "DELETE", path: "/objects/a" },
  Route { method: "GET", path: "/objects", takes: paging },
  Route { method: "GET", path: "/versions", takes: paging },
  Route { method: "GET", path: "/forecast", takes: paging + ["order"] },
  Route { method: "POST", path: "/forecast", takes: paging + ["order"] },
  Route { method: "GET", path: "/rules" },
  Route { method: "PUT", path: "/rules" },
]

const parameter_names: List<Text> = paging
  + ["order"]
  + ["tag", "version", "revision", "tags", "Prefix", "pre", "tag[]", "a b", "a&tag=", "é", ""]

// Returns a name and a value, as a client may spell them.
fn draw_parameter(edit rng: random.Rng, name: Str) -> Text {
  escaped = name.bytes.map(byte => "%{Int(byte).hex(2)}").join("")
  spelling = if rng.below(3) == 0 { escaped } else { name.percent_encode() }
  value = ["=1", "=x", "=", ""][rng.below(4)]
  if name.is_empty() { "=1" } else { spelling + value }
}

test "every route refuses the first parameter that it doesn't take, and changes nothing" (
  seed: u64,
) {
  set_time_limit(120s)
  var rng = random.new(seed)
  with_server(() => {
    for _ in 0..2 { _ = upload("a") }
    for route in routes {
      unknown = parameter_names.filter(name => not route.takes.has(name))
      first = unknown[rng.below(unknown.size)]
      names = route.takes.filter(_ => rng.below(2) == 0)
        + [first]
        + parameter_names.filter(_ => rng.below(8) == 0)
      target = "{route.path}?{names.map(name => draw_parameter(edit rng, name)).join("&")}"

      // A bad value or a bad body doesn't hide the parameter, but a 401 or a 403 does.
      body = if route.method is "PUT" | "POST" { [keep_nothing, "\{"][rng.below(2)] } else { "" }
      expect_refusal(admin().call(route.method, target, body), :unknown_parameter, first)
      expect anonymous().call(route.method, target, body).status() == 401
      expect member().call(route.method, target, body).status()
        == if route.method == "PUT" and route.path == "/rules" { 403 } else { 400 }
    }

    wait(5s)
    expect stored_ids() == [1, 2] and current_revision() == 0
  })
}

test "every route obeys each parameter that it takes, even if the name is escaped" {
  spell_t = each("t", "%74")
  with_server(() => {
    expect upload("a?{spell_t}ag=x&&").json_at("tags") == `["x"]`
    for name in ["b", "b2", "a"] { _ = upload(name, "newer") }
    expect download("a?versio%6E=1").body == "some text"
    for route in routes.filter(route => route.takes.has("cursor")) {
      body = if route.method == "POST" { keep_nothing } else { "" }
      target = "{route.path}?prefix=b&limi{spell_t}=1"
      first = member().call(route.method, target, body)
      expect first.int_at("entries.size") == 1 and first.text_at("entries.0.name") == "b"
      second = member().call(route.method, "{target}&cursor={first.text_at("next")}", body)
      expect second.text_at("entries.0.name") == "b2"
    }
  })
}
