// How the scenes in this folder call the server and read its replies. Each runs the real server on
// a simulated network, disk and clock.
import json { Json }
import time
import server/scenarios { Reply, TestClient, as_user }
import ../fixtures { rule_named }
import ../forecast { PlannedDeletion }
import ../rule { Rule }

pub fn member() -> TestClient {
  as_user("mo").with_header("authorization", "Bearer [REDACTED]")
}

pub fn admin() -> TestClient {
  as_user("ada").with_header("authorization", "Bearer [REDACTED]")
}

pub fn upload(target: Str, text: Str = "some text") -> Reply {
  member().put("/objects/{target}", text, :text)
}

pub fn download(target: Str) -> Reply { member().get("/objects/{target}") }

pub fn delete(name: Str) -> Reply { member().delete("/objects/{name}") }

pub fn is_deleted(name: Str) -> Bool {
  reply = download(name)
  reply.status() == 404 and reply.text_at("error") == "deleted"
}

pub fn stored_ids() -> List<Int> { ids_in(member().get("/versions")) }

pub data Forecasted {
  name: Text,
  version: Int?,  // A marker that cleanup has yet to add has none.
  created_at: Moment,
  deleted_by_rule: Text?,
  deletion: PlannedDeletion? = none,
  removed_at: Moment? = none,
}

data ForecastPage is Json { entries: List<Forecasted> }

pub fn entries_of(reply: Reply) -> List<Forecasted> {
  json.decode<ForecastPage>(reply.body).entries
}

pub fn ids_in(reply: Reply) -> List<Int> { entries_of(reply).filter_map(entry => entry.version) }

pub fn time_at(reply: Reply, path: Str) -> Moment {
  time.parse(reply.text_at(path)) else panic("not a time")
}

pub fn forecast_of(rules: [Rule], query: Str = "") -> Reply {
  member().post("/forecast?{query}", json.object().put("rules", rules).finish())
}

pub fn stamp_of(forecast: Reply) -> Text { json.decode<Text>(forecast.json_at("stamp")) }

// Returns each entry's reason, with spaces between them.
pub fn reasons_in(forecast: Reply) -> Text {
  count = forecast.int_at("entries.size")
  List.filled_by(count, i => forecast.text_at("entries.{i}.why.reason")).join(" ")
}

data SentEdit is Json { revision: Int, rules: List<Rule>, stamp: Text? }

pub fn edit_with(rules: [Rule], revision: Int, stamp: Str?) -> Text {
  json.encode(SentEdit { revision, rules, stamp })
}

pub fn send_rules(rules: [Rule], revision: Int, stamp: Str? = none) -> Reply {
  admin().put("/rules", edit_with(rules, revision, stamp))
}

pub fn current_revision() -> Int { admin().get("/rules").int_at("revision") }

pub fn enable(rules: [Rule]) { expect send_rules(rules, current_revision()).status() == 200 }

// Enables one rule for every file.
pub fn keep_for(age: Duration, newer: Size = 0) {
  enable([rule_named("all", age: age.seconds(), newer: newer)])
}

// A case's name is the error's code. It has a message if the tests check that too.
pub table Refusal       | status: Int | message: Str? {
  unknown_parameter     | 400         | "This route doesn't take that query parameter."
  unsupported_condition | 400         | none
  odd_path              | 400         | none
  not_found             | 404         | none
  deleted               | 404         | none
  rules_changed         | 409         | "Get /rules to see the current rules, and send your change again with their revision."
  forecast_outdated     | 409         | "Forecast the rules again, check what they would now remove, and send the new stamp."
  forecast_too_narrow   | 409         | "Forecast the rules again, under a prefix that covers each rule that you add, change or drop."
  exists                | 412         | none
}

pub fn expect_refusal(reply: Reply, refusal: Refusal, field: Str? = none) {
  expect reply.status() == refusal.status and reply.text_at("error") == refusal.name
  if refusal.message is some(message) { expect reply.text_at("message") == message }
  if field is some(name) { expect reply.text_at("field") == name }
}

pub const overlapping_rules = """
  \{"revision": 0, "rules": [
    \{"name": "logs", "prefix": "logs/", "min_age_seconds": 86400},
    \{"name": "audit", "prefix": "", "tags": ["audit"], "min_age_seconds": 259200},
    \{"name": "last two", "prefix": "logs/db", "min_age_seconds": 0, "min_newer_versions": 2}
  ]}
  """

// The versions have the ids 1 to 8, in the order of a listing.
pub fn write_sample_files() {
  _ = upload("logs/app?tag=audit", "an audited log")
  _ = upload("logs/app")
  _ = delete("logs/app")
  for name in ["logs/db", "logs/db", "logs/db", "other", "other"] { _ = upload(name) }
}
