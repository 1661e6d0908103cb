// These tests run the real server on a simulated network, disk and clock.
import json
import random
import runtime
import sim
import tasks
import time
import server/scenarios {
  Reply, becomes_true, count_files_containing, day, kill, move_clock, power_loss, set_disk_fault,
  start, wait,
}
import ./fixtures { rule_named }
import ./rule { Rule }
import ./version { Tags }
import ./scenes/client {
  Forecasted, admin, current_revision, delete, download, edit_with, enable, entries_of,
  expect_refusal, forecast_of, ids_in, is_deleted, keep_for, member, overlapping_rules, reasons_in,
  send_rules, stamp_of, stored_ids, time_at, upload, write_sample_files,
}
import ./scenes/drawn {
  draw_action, draw_rules, drawn_names, drawn_prefixes, expect_stored_as_in, perform,
}

with scenarios

pub fn with_server(scene: fn()) {
  scenarios.run(
    main,
    settings: ["TOKENS=mo:the-token-of-a-member", "ADMIN_TOKENS=ada:the-token-of-an-admin"],
    scene,
  )
}

test "a forecast says when and why each version goes, and removes nothing" {
  with_server(() => {
    write_sample_files()
    reply = member().post("/forecast", overlapping_rules)
    expect reasons_in(reply)
      == "expired expired hides_nothing expired too_few_newer current no_rule current"

    replaced_at = time.parse(reply.text_at("entries.0.replaced_at")) else panic("not a time")
    expect reply.text_at("entries.0.removed_at") == "{replaced_at + day * 3}"
    expect reply.json_at("entries.0.why.rules") == `["audit"]`
    expect reply.text_at("entries.2.removed_at") == reply.text_at("entries.0.removed_at")
    expect reply.json_at("entries.3.why.rules") == `["logs","last two"]`
    expect reply.text_at("entries.3.why.text")
      == "Rule 'logs' keeps it for 1 day after it was replaced, and no rule keeps it longer. "
        + "Rule 'last two' needs 2 newer versions, and it has 2 left when its turn comes."
    expect reply.json_at("entries.4.removed_at") == "null"
    expect reply.text_at("entries.4.why.text")
      == "Rule 'last two' needs 2 newer versions, and it has 1 left when its turn comes."

    wait(day * 4)
    expect member().get("/versions").int_at("entries.size") == 8
  })
}

test "a forecast is the same a page at a time" {
  with_server(() => {
    write_sample_files()
    whole = member().post("/forecast", overlapping_rules)
    var cursor = ""
    for i in 0..6 {
      page = member().post("/forecast?prefix=logs/&limit=1&cursor={cursor}", overlapping_rules)
      expect page.json_at("entries.0") == whole.json_at("entries.{i}")
      if i < 5 { cursor = page.text_at("next") } else { expect page.json_at("next") == "null" }
    }
  })
}

test "a rule that's incomplete, misspelled, out of range or named twice is refused" {
  with_server(() => {
    for rules in [
      `{"name":"r","min_age_seconds":1}`,
      `{"name":"r","prefix":""}`,
      `{"name":"r","prefix":"","min_age_seconds":1,"tag":["temporary"]}`,
      `{"name":"r","prefix":"","min_age_seconds":-1}`,
      `{"name":"r","prefix":"","min_age_seconds":31557600001}`,
      `{"name":"r","prefix":"","min_age_seconds":1,"min_newer_versions":-1}`,
      `{"name":"r","prefix":"a","min_age_seconds":1},{"name":"r","prefix":"b","min_age_seconds":1}`,
    ] {
      expect member().post("/forecast", "\{\"rules\":[{rules}]}").status() == 400
    }
  })
}

test "the largest rules are accepted, even if every character in them is escaped" {
  tags: Tags = List.filled_by(10, i => "{i}".pad_start(128, '<'))
  rules = List.filled_by(
    100,
    i => rule_named(
      "{i}".pad_start(100, '<'),
      prefix: "<".repeat(1024),
      tags: tags,
      age: 31_557_600_000,
      newer: 1 << 56,
    ),
  )

  // Go's encoder escapes <, > and & like this.
  body = json.object().put("revision", 0).put("rules", rules).finish().replace("<", `\u003c`)
  with_server(() => {
    expect admin().post("/forecast", body).status() == 200
    expect admin().put("/rules", body).status() == 200
    expect admin().get("/rules").text_at("rules.99.prefix") == rules[99].prefix
  })
}

test "enabled rules outlast a crash, and have the forecast that was proposed" {
  with_server(() => {
    write_sample_files()
    proposed = admin().post("/forecast", overlapping_rules)
    expect admin().put("/rules", overlapping_rules).int_at("revision") == 1
    kill()
    start([])
    expect member().get("/forecast").body == proposed.body
    expect admin().put("/rules", admin().get("/rules").body).int_at("revision") == 2
  })
}

test "an edit to an older or a later revision is refused, and changes nothing" {
  with_server(() => {
    for age in [1h, 2h] { keep_for(age) }
    enabled = admin().get("/rules").body
    for revision in [0, 1, 3] {
      reply = admin().put("/rules", "\{\"revision\":{revision},\"rules\":[]}")
      expect_refusal(reply, :rules_changed)
    }

    expect admin().put("/rules", `{"rules":[]}`).status() == 400
    expect admin().get("/rules").body == enabled
  })
}

test "of two edits to the same revision, one is refused" {
  with_server(() => {
    statuses = simulate(
      only: [],
      () => tasks.map_index(2, _ => admin().put("/rules", overlapping_rules).status()),
    )
    expect statuses.sorted() == [200, 409]
  })
}

test "cleanup removes what the forecast named, when it said, and frees the content" {
  with_server(() => {
    write_sample_files()
    _ = admin().put("/rules", overlapping_rules)
    wait(day - 2s)
    expect stored_ids().size == 8
    wait(3s)
    expect stored_ids() == [1, 3, 5, 6, 7, 8]
    wait(day * 2 - 4s)
    expect download("logs/app?version=1").body == "an audited log"
    expect count_files_containing("an audited log") == 1
    wait(4s)
    expect stored_ids() == [5, 6, 7, 8] and download("logs/app?version=1").status() == 404
    wait(day * 30)
    expect stored_ids() == [5, 6, 7, 8] and count_files_containing("an audited log") == 0
    expect upload("logs/app").int_at("version") == 9
  })
}

// Version 1 goes after a day, while version 2 still counts for it. Judged together at some later
// time, it would be kept.
const racing_rules = """
  \{"revision": 0, "rules": [
    \{"name": "x", "prefix": "", "tags": ["x"], "min_age_seconds": 86400, "min_newer_versions": 2},
    \{"name": "y", "prefix": "", "tags": ["y"], "min_age_seconds": 172800}
  ]}
  """

test "a forecast holds if the rules are enabled late, or the server is down for days" {
  is_enabled_late = each(true, false)
  with_server(() => {
    for target in ["a?tag=x", "a?tag=y", "a"] { _ = upload(target) }
    forecast = admin().post("/forecast", racing_rules)
    for i in 0..2 {
      expect forecast.text_at("entries.{i}.why.reason") == "expired"
    }

    if not is_enabled_late { _ = admin().put("/rules", racing_rules) }
    power_loss()
    wait(day * 5)
    start([])
    if is_enabled_late { _ = admin().put("/rules", racing_rules) }
    wait(3s)
    expect stored_ids() == [3]
  })
}

test "without a stamp, a forecast only holds if the old rules remove nothing before it's enabled" {
  is_paused = each(true, false)
  proposed = [("x", 5, 2), ("y", 3, 2), ("z", 4, 0)].map(
    ((tag, hours, newer)) => rule_named(tag, tags: [tag], age: hours * 3600, newer: newer)
  )

  with_server(() => {
    for target in ["a?tag=x", "a?tag=y", "a?tag=z", "a"] { _ = upload(target) }
    enable([rule_named("old", tags: ["z"], age: 60)])
    if is_paused { enable([]) }
    forecast = forecast_of(proposed)
    kept = entries_of(forecast).filter(entry => entry.removed_at is none)
    expect kept.filter_map(entry => entry.version) == [1, 4]

    wait(2m)
    enable(proposed)
    wait(6h)
    expect stored_ids() == if is_paused { [1, 4] } else { [2, 4] }
  })
}

test "the longest age and the highest count keep a version, and don't stop other cleanup" {
  with_server(() => {
    for name in ["age", "age", "count", "count", "other", "other"] { _ = upload(name) }
    enable([
      rule_named("all"),
      rule_named("age", prefix: "age", age: 31_557_600_000),
      rule_named("count", prefix: "count", newer: 1 << 56),
    ])

    expect member().get("/forecast").text_at("entries.0.removed_at").starts_with("3027-")
    wait(day)
    expect stored_ids() == [1, 2, 3, 4, 6]
  })
}

test "removing a version leaves another that has the same content" {
  with_server(() => {
    keep_for(0s)
    for name in ["a", "a", "b"] { _ = upload(name, "the same") }
    _ = delete("b")
    wait(day * 2)
    expect stored_ids() == [2] and download("a").body == "the same"
  })
}

test "a write lets an older version go" {
  with_server(() => {
    keep_for(0s, newer: 2)
    for _ in 0..2 { _ = upload("a") }
    wait(5s)
    expect stored_ids() == [1, 2]
    _ = upload("a")
    wait(2s)
    expect stored_ids() == [2, 3]
  })
}

test "cleanup reaches the files under every rule's prefix, written before the rules or after" {
  is_enabled_first = each(true, false)
  rules = ["logs/", "exports/"].map(prefix => rule_named(prefix, prefix: prefix, age: 60))
  with_server(() => {
    if is_enabled_first { enable(rules) }
    wait(5s)
    for name in ["exports/a", "exports/a", "logs/a", "logs/a", "other", "other"] {
      _ = upload(name)
    }

    if not is_enabled_first { enable(rules) }
    wait(62s)
    expect stored_ids() == [2, 4, 5, 6]
  })
}

test "a file that's deleted once the rules are enabled is cleaned up" {
  with_server(() => {
    _ = upload("a")
    keep_for(60s)
    wait(5s)  // The sweep is over, so only the delete can ask for a review.
    _ = delete("a")
    wait(58s)
    expect stored_ids() == [1, 2]
    wait(4s)
    expect stored_ids() == []
  })
}

test "changing the rules puts off a planned removal, or brings it forward" {
  with_server(() => {
    keep_for(10s)
    for _ in 0..2 { _ = upload("a") }
    wait(5s)
    keep_for(day)
    wait(20s)
    expect stored_ids() == [1, 2]
    keep_for(10s)
    wait(3s)
    expect stored_ids() == [2]
  })
}

test "an upload that meets the cleanup of its deleted name is kept" {
  with_server(() => {
    keep_for(0s)
    _ = upload("a")
    simulate(only: [], () => {
      _ = delete("a")
      wait(900ms + 10ms * Sim.below(20))
      expect upload("a", "again").status() == 201
    })

    wait(5s)
    expect stored_ids() == [3] and download("a").body == "again"
  })
}

test "rules that meet a removal either save the version, or find it gone" {
  with_server(() => {
    keep_for(0s)
    _ = upload("a")
    simulate(only: [], () => {
      _ = upload("a")
      wait(900ms + 10ms * Sim.below(20))
      keep_for(day)
    })

    left = stored_ids()
    wait(3s)  // Long enough for a review that was planned under the old rules.
    expect stored_ids() == left and (left == [1, 2] or left == [2])
  })
}

test "whatever fails during cleanup, it ends as the forecast said" {
  with_server(() => {
    write_sample_files()
    move_clock(day * 4)
    expect admin().put("/rules", overlapping_rules).status() == 200
    simulate(() => wait(3s))
    expect becomes_true(2m, () => stored_ids() == [5, 6, 7, 8])
    expect download("logs/db?version=5").body == "some text"
  })
}

test "a clock that's set back doesn't reorder a history, or remove a version early" {
  with_server(() => {
    keep_for(1h)
    for _ in 0..2 { _ = upload("a") }
    move_clock(-day)
    _ = upload("a", "newest")
    wait(2h)
    expect stored_ids() == [1, 3] and download("a").body == "newest"
    wait(day)
    expect stored_ids() == [3]
  })
}

test "cleanup that met a full disk is finished later" {
  with_server(() => {
    keep_for(10s)
    for _ in 0..2 { _ = upload("a") }
    set_disk_fault(:full)
    expect upload("a").status() == 507
    wait(20s)
    set_disk_fault(:ok)
    expect becomes_true(2m, () => stored_ids() == [2])
  })
}

// Lets `span` pass with no writes, and returns the versions that are left. A file that the forecast
// has deleted by then is taken out of `shown`.
fn expect_forecast_holds_for(span: Duration, edit shown: Map<Text, Text>) -> List<Forecasted> {
  entries = entries_of(member().get("/forecast"))
  wait(span)
  for entry in entries {
    if entry.deletion is some(deletion) and deletion.at <= Clock.now() {
      expect shown.swap_remove(entry.name) is not none
    }
  }

  expect_stored_as_in(entries)
}

// Only the server's own jobs clean up here, so this also covers which files they look at, and when.
// Ages are whole hours, so nothing falls due in the seconds that they're given to catch up.
test "after any writes and changes of rules, the server removes just what it forecast" (seed: u64) {
  set_time_limit(120s)
  var rng = random.new(seed)
  with_server(() => {
    var shown = Map<Text, Text>(), bodies = Map<Int, Text>()
    enable(draw_rules(edit rng))
    for step in 0..16 {
      var span = 3s
      match draw_action(edit rng) {
        :upload(name, tag) => {
          shown[name] = "text {step}"
          bodies[upload("{name}?tag={tag}", "text {step}").int_at("version")] = "text {step}"
        }
        :delete(name) => expect delete(name).status()
          == if shown.swap_remove(name) is none { 404 } else { 200 }
        :enable(rules) => enable(rules)
        :wait_an_hour => span += 1h
        :crash => {
          kill()
          start([])
        }
      }

      _ = expect_forecast_holds_for(span, edit shown)
      for name in drawn_names {
        reply = download(name)
        match shown.get(name) {
          some(text) => expect reply.body == text
          none => expect reply.status() == 404
        }
      }
    }

    for entry in expect_forecast_holds_for(5h, edit shown) {
      expect entry.removed_at is none
      if entry.version is some(id) and bodies.get(id) is some(text) {
        expect download("{entry.name}?version={id}").body == text
      }
    }
  })
}

test "when memory is short, an administrator's upload leaves the room that cleanup needs" {
  with_server(() => {
    for _ in 0..2 { _ = upload("a") }
    runtime.simulate_memory_shortage(true)
    expect admin().put("/objects/a", "text", :text).status() == 507
    keep_for(0s)
    expect becomes_true(5s, () => stored_ids() == [2])
  })
}

test "the only writes that may use a full store's reserve are an administrator's that make room" {
  is_admin = each(false, true)
  client = if is_admin { admin() } else { member() }
  with_server(() => {
    for name in ["a", "rules"] { _ = upload(name) }
    runtime.simulate_memory_shortage(true)
    for target in ["/objects/a", "/objects/new?tag=x", "/objects/rules", "/%6fbjects/a"] {
      expect client.put(target, "text", :text).status() == 507
      expect client.with_header("idempotency-key", target).put(target, "", :text).status() == 507
    }

    expect client.delete("/objects/a").status() == if is_admin { 200 } else { 507 }
    expect client.put("/rules", overlapping_rules).status() == if is_admin { 200 } else { 403 }
  })
}

// Under these, version 1 is only kept if version 3 is still there when version 2's turn comes.
const new_rules: List<Rule> = [
  rule_named("x", tags: ["x"], age: 9, newer: 2),
  rule_named("y", tags: ["y"], age: 7, newer: 2),
  rule_named("z", tags: ["z"], age: 8),
]

// Enables a rule that removes version 3 in 3 seconds, and returns the stamp of a forecast.
fn forecast_ahead_of_old_rule() -> Text {
  for target in ["a?tag=x", "a?tag=y", "a?tag=z", "a"] { _ = upload(target) }
  enable([rule_named("old", tags: ["z"], age: 3)])
  forecast = forecast_of(new_rules)
  expect reasons_in(forecast) == "too_few_newer expired expired current"
  stamp_of(forecast)
}

test "rules that are enabled with their forecast's stamp remove what it named" {
  with_server(() => {
    expect send_rules(new_rules, 1, forecast_ahead_of_old_rule()).status() == 200
    wait(12s)
    expect stored_ids() == [1, 4]
  })
}

test "a forecast that the old rules overtook is refused, and a new one isn't" {
  with_server(() => {
    stamp = forecast_ahead_of_old_rule()
    wait(5s)
    expect_refusal(send_rules(new_rules, 1, stamp), :forecast_outdated)
    expect_refusal(send_rules(new_rules, 0, stamp), :rules_changed)
    wait(7s)
    expect current_revision() == 1 and stored_ids() == [1, 2, 4]

    fresh = forecast_of(new_rules)
    expect reasons_in(fresh) == "expired too_few_newer current"
    expect stamp_of(fresh) != stamp and send_rules(new_rules, 1, stamp_of(fresh)).status() == 200
    wait(3s)
    expect stored_ids() == [2, 4]
  })
}

test "an outdated stamp stays so after a restart, and a stamp is a text or is left out" {
  with_server(() => {
    stamp = forecast_ahead_of_old_rule()
    wait(5s)
    kill()
    start([])
    for text in [stamp, "", "null"] {
      expect_refusal(send_rules(new_rules, 1, text), :forecast_outdated)
    }

    for other in ["null", "7", "1", "true", "[]"] {
      body = "\{\"revision\":1,\"rules\":{json.encode(new_rules)},\"stamp\":{other}}"
      expect admin().put("/rules", body).status() == 400
      expect admin().post("/forecast", body).status() == 400
    }

    expect admin().post("/forecast", `{"revision":null,"rules":[]}`).status() == 200
    expect current_revision() == 1
    enable(new_rules)
  })
}

test "writes, changes of rules, restarts and queries leave the stamp as it was" {
  with_server(() => {
    stamp = forecast_ahead_of_old_rule()
    narrow = stamp_of(member().get("/forecast?prefix=b"))
    enable([])
    _ = upload("b")
    _ = delete("b")
    wait(5s)
    kill()
    start([])
    var cursor = ""
    for i in 0..6 {
      page = member().get("/forecast?limit=1&cursor={cursor}")
      expect stamp_of(page) == stamp
      if i < 5 { cursor = page.text_at("next") } else { expect page.json_at("next") == "null" }
    }

    for (prefix, expected) in [("", stamp), ("b", narrow)] {
      proposed = member().post("/forecast?prefix={prefix}", edit_with(new_rules, 2, "stale"))
      expect stamp_of(proposed) == expected
    }

    expect send_rules(new_rules, 2, stamp).status() == 200
    wait(7s)
    expect stored_ids() == [1, 4, 5, 6]
  })
}

test "two forecasts of a prefix have the same stamp exactly if cleanup did nothing between them" (
  seed: u64,
) {
  set_time_limit(120s)
  var rng = random.new(seed)
  with_server(() => {
    var written = List<Int>(), markers = List<Int>(), seen = List<(Text, List<Int>, List<Int>)>()
    prefix = drawn_prefixes[rng.below(4)]
    enable(draw_rules(edit rng))
    for _ in 0..16 {
      if perform(draw_action(edit rng)) is some(id) { written.push(id) }
      wait(3s)
      stored = stored_ids()
      markers += stored.filter(id => not written.has(id) and not markers.has(id))
      gone = (written + markers).filter(id => not stored.has(id)).sorted()
      target = "/forecast?prefix={prefix}&limit={1 + rng.below(3)}"
      proposal = json.object().put("rules", draw_rules(edit rng)).finish()
      reply = if rng.below(2) == 0 { member().get(target) } else { member().post(target, proposal) }
      stamp = stamp_of(reply)
      for (earlier, markers_then, gone_then) in seen {
        expect (earlier == stamp) == (markers_then == markers and gone_then == gone)
      }

      seen.push((stamp, markers, gone))
    }
  })
}

test "whatever cleanup does after a forecast, its rules are refused or remove just what it named" (
  seed: u64,
) {
  set_time_limit(120s)
  var rng = random.new(seed)
  with_server(() => {
    enable(draw_rules(edit rng))
    for _ in 0..10 { _ = perform(draw_action(edit rng)) }
    wait(3s)
    proposed = draw_rules(edit rng)
    forecast = forecast_of(proposed)
    (entries, ids) = (entries_of(forecast), stored_ids())
    for _ in 0..rng.below(6) {
      action = draw_action(edit rng)
      if action is not :upload(_, _) | :delete(_) { _ = perform(action) }
    }

    wait(3s)
    is_overtaken = stored_ids() != ids
    enabled = admin().get("/rules")
    body = edit_with(proposed, enabled.int_at("revision"), stamp_of(forecast))
    reply = admin().put("/rules", body)
    if is_overtaken {
      expect_refusal(reply, :forecast_outdated)
      expect admin().get("/rules").body == enabled.body
    } else {
      expect reply.status() == 200
      wait(5h)
      expect expect_stored_as_in(entries).all(entry => entry.removed_at is none)
    }
  })
}

test "stamped rules that meet a removal are enabled before it, or refused after it" {
  with_server(() => {
    stamp = forecast_ahead_of_old_rule()
    status = simulate(only: [], () => {
      wait(2850ms + 5ms * Sim.below(40))
      send_rules(new_rules, 1, stamp).status()
    })

    wait(12s)
    expect (status, stored_ids()) == if status == 200 { (200, [1, 4]) } else { (409, [1, 2, 4]) }
  })
}

test "a wait before a delete is a whole number of seconds, up to the longest age, or null" {
  rule = `{"name":"r","prefix":"","tags":[],"min_age_seconds":0,"min_newer_versions":0`
  with_server(() => {
    for seconds in ["0", "-1", "1.5", `"30"`, "true", "31557600001"] {
      body = "\{\"revision\":0,\"rules\":[{rule},\"delete_after_seconds\":{seconds}}]}"
      expect admin().post("/forecast", body).status() == 400
      expect admin().put("/rules", body).status() == 400
    }

    expect current_revision() == 0
    for revision, seconds in ["null", "1", "31557600000"] {
      sent = "{rule},\"delete_after_seconds\":{seconds}}"
      body = "\{\"revision\":{revision},\"rules\":[{sent}]}"
      expect admin().post("/forecast", body).status() == 200
      expect admin().put("/rules", body).status() == 200
      expect admin().get("/rules").json_at("rules.0")
        == if seconds == "null" { "{rule}}" } else { sent }
    }
  })
}

// How long after its upload a forecast's entry has the time in `field`.
fn time_until(forecast: Reply, entry: Int, field: Str) -> Duration {
  time_at(forecast, "entries.{entry}.{field}") - time_at(forecast, "entries.{entry}.created_at")
}

test "a rule deletes an old file, and then removes it and its marker, as the forecast said" {
  rules = [rule_named("logs", prefix: "logs/", age: 6, delete: 3)]
  with_server(() => {
    for name in ["logs/a", "exports/b"] { expect upload(name).json_at("deleted_by_rule") == "null" }

    first = forecast_of(rules)
    expect first.int_at("entries.size") == 2 and first.json_at("entries.0.deletion") == "null"
    expect first.text_at("entries.0.why.reason") == "current"
    expect first.text_at("entries.1.deletion.rule") == "logs"
    expect time_until(first, 1, "deletion.at") == 3s
    expect time_until(first, 1, "removed_at") == 9s
    expect time_until(first, 1, "deletion.marker_removed_at") == 9s
    expect first.json_at("entries.1.replaced_at") == "null"
    expect first.text_at("entries.1.why.reason") == "expired"
    expect first.text_at("entries.1.why.text")
      == "Rule 'logs' deletes the file 3 seconds after this version was written. "
        + "Rule 'logs' keeps it for 6 seconds after it was replaced, and no rule keeps it longer."

    enable(rules)
    wait(2s)
    expect download("logs/a").status() == 200
    wait(4s)
    expect is_deleted("logs/a") and download("logs/a?version=1").status() == 200
    listed = member().get("/objects")
    expect listed.int_at("entries.size") == 1 and listed.text_at("entries.0.name") == "exports/b"

    second = member().get("/forecast")
    expect second.int_at("entries.2.version") == 3
    expect second.text_at("entries.2.deleted_by_rule") == "logs"
    expect second.json_at("entries.1.deleted_by_rule") == "null"
    expect second.text_at("entries.2.why.reason") == "hides_nothing"
    for path in ["entries.1.replaced_at", "entries.2.created_at"] {
      expect second.text_at(path) == first.text_at("entries.1.deletion.at")
    }

    for i in 0..3 { expect second.json_at("entries.{i}.deletion") == "null" }
    for i in 1..3 {
      expect second.text_at("entries.{i}.removed_at") == first.text_at("entries.1.removed_at")
    }

    wait(6s)
    expect stored_ids() == [2]
  })
}

test "the longest wait wins, and a matching rule with none keeps a file current" {
  with_server(() => {
    for target in ["logs/a", "logs/b?tag=slow", "logs/c?tag=slow&tag=audit", "other?tag=audit"] {
      _ = upload(target)
    }

    enable([
      rule_named("logs", prefix: "logs/", delete: 2),
      rule_named("slow", tags: ["slow"], delete: 7),
      rule_named("audit", tags: ["audit"]),
    ])

    forecast = member().get("/forecast")
    for i, (rule, after) in [("logs", 2s), ("slow", 7s)] {
      expect forecast.text_at("entries.{i}.deletion.rule") == rule
      expect time_until(forecast, i, "deletion.at") == after
    }

    for (i, rules) in [(2, `["audit"]`), (3, "[]")] {
      expect forecast.text_at("entries.{i}.why.reason") == "current"
      expect forecast.json_at("entries.{i}.why.rules") == rules
      expect forecast.json_at("entries.{i}.deletion") == "null"
    }

    wait(5s)
    expect stored_ids() == [2, 3, 4] and download("logs/b").status() == 200
    wait(5s)
    expect stored_ids() == [3, 4]
    for name in ["logs/c", "other"] { expect download(name).status() == 200 }
  })
}

test "an upload starts the wait again, and a deleted file gets no second marker" {
  with_server(() => {
    enable([rule_named("r", age: 100, delete: 6)])
    for name in ["a", "b"] { _ = upload(name) }
    expect delete("b").json_at("deleted_by_rule") == "null"
    wait(4s)
    second = upload("a")
    wait(5s)
    expect download("a").status() == 200 and stored_ids() == [1, 4, 2, 3]
    wait(4s)
    expect is_deleted("a") and stored_ids() == [1, 4, 5, 2, 3]
    expect upload("a", "third").status() == 201 and download("a").body == "third"

    versions = member().get("/versions")
    expect time_at(versions, "entries.2.created_at") == time_at(second, "created_at") + 6s
    expect versions.text_at("entries.2.deleted_by_rule") == "r"
    expect versions.json_at("entries.5.deleted_by_rule") == "null"
  })
}

test "a rule that needs newer versions keeps the last of a file that it deletes" {
  with_server(() => {
    for _ in 0..3 { _ = upload("a") }
    enable([rule_named("r", age: 1, newer: 2, delete: 2)])
    forecast = member().get("/forecast")
    for i, reason in ["expired", "too_few_newer", "too_few_newer"] {
      expect forecast.text_at("entries.{i}.why.reason") == reason
      expect (forecast.json_at("entries.{i}.deletion") == "null") == (i < 2)
    }

    expect forecast.json_at("entries.2.deletion.marker_removed_at") == "null"
    wait(6s)
    expect is_deleted("a") and stored_ids() == [2, 3, 4]
  })
}

test "a deleted version stops counting as newer when it's due, even under rules enabled late" {
  age = each(1, 5)
  rules = [
    rule_named("x", tags: ["x"], age: 4, newer: 1),
    rule_named("y", tags: ["y"], age: age, delete: 1),
  ]

  with_server(() => {
    _ = upload("a?tag=x")
    second = upload("a?tag=y")
    forecast = forecast_of(rules)
    expect forecast.text_at("entries.1.why.reason") == "expired"
    expect time_until(forecast, 1, "removed_at") == 1s + 1s * age
    expect forecast.text_at("entries.0.why.reason")
      == if age == 1 { "too_few_newer" } else { "expired" }
    expect forecast.json_at("entries.1.deletion.marker_removed_at")
      == if age == 1 { "null" } else { forecast.json_at("entries.1.removed_at") }

    wait(7s)
    before = Clock.now()
    late = forecast_of(rules)
    expect time_at(late, "entries.1.deletion.at") == time_at(late, "entries.1.removed_at")
    expect before <= time_at(late, "entries.1.deletion.at") <= Clock.now()

    expect send_rules(rules, 0, stamp_of(forecast)).status() == 200
    wait(3s)
    if age == 5 {
      expect stored_ids() == []
      return
    }

    versions = member().get("/versions")
    expect stored_ids() == [1, 3] and versions.json_at("entries.1.tags") == `["y"]`
    expect time_at(versions, "entries.1.created_at") == time_at(second, "created_at") + 1s
  })
}

test "a rule's delete outdates a forecast, and new rules only save a file before it" {
  is_in_time = each(true, false)
  with_server(() => {
    enable([rule_named("r", age: 100, delete: 3)])
    _ = upload("a")
    forecast = forecast_of([])
    expect forecast.text_at("entries.0.why.reason") == "current"
    stamp = stamp_of(forecast)
    if is_in_time {
      wait(1s)
      expect send_rules([], 1, stamp).status() == 200
      wait(5s)
      expect download("a").status() == 200
      return
    }

    wait(6s)
    kill()
    start([])
    expect_refusal(send_rules([], 1, stamp), :forecast_outdated)
    enable([])
    wait(5s)
    expect is_deleted("a") and stored_ids() == [1, 2]
    expect member().get("/versions").text_at("entries.1.deleted_by_rule") == "r"
  })
}

test "the longest wait and the longest age add up, and leave the file as it is" {
  rules = [rule_named("r", age: 31_557_600_000, delete: 31_557_600_000)]
  with_server(() => {
    _ = upload("a")
    forecast = forecast_of(rules)
    expect time_until(forecast, 0, "deletion.at") == 1s * 31_557_600_000
    expect time_until(forecast, 0, "removed_at") == 2s * 31_557_600_000
    enable(rules)
    wait(day)
    expect download("a").status() == 200
  })
}

test "an upload that meets a rule's delete is current, whichever comes first" {
  with_server(() => {
    enable([rule_named("r", age: 1000, delete: 3)])
    _ = upload("a")
    simulate(only: [], () => {
      wait(2900ms + 5ms * Sim.below(40))
      expect upload("a", "again").status() == 201
    })

    wait(2s)  // The new version's own wait is 3.
    expect download("a").body == "again" and download("a?version=1").status() == 200
  })
}

test "a caller's delete that meets a rule's leaves one marker" {
  with_server(() => {
    enable([rule_named("r", age: 1000, delete: 3)])
    _ = upload("a")
    status = simulate(only: [], () => {
      wait(2900ms + 5ms * Sim.below(40))
      delete("a").status()
    })

    wait(5s)
    by_rule = member().get("/versions").json_at("entries.1.deleted_by_rule")
    expect stored_ids() == [1, 2]
    expect (status, by_rule) == if status == 200 { (200, "null") } else { (404, `"r"`) }
  })
}

test "stamped rules that meet a rule's delete save the file, or are refused" {
  with_server(() => {
    enable([rule_named("r", age: 1000, delete: 3)])
    _ = upload("a")
    stamp = stamp_of(forecast_of([]))
    status = simulate(only: [], () => {
      wait(2900ms + 5ms * Sim.below(40))
      send_rules([], 1, stamp).status()
    })

    wait(5s)
    expect (status, stored_ids()) == if status == 200 { (200, [1]) } else { (409, [1, 2]) }
  })
}

test "whatever fails while files are deleted, each gets one marker, dated when it was due" {
  with_server(() => {
    kept = upload("kept?tag=last")
    _ = upload("gone")
    move_clock(day * 4)
    last = rule_named("last", tags: ["last"], newer: 1, delete: 120)
    enable([rule_named("r", age: 60, delete: 60), last])
    simulate(() => wait(3s))
    expect becomes_true(2m, () => stored_ids().size == 2 and is_deleted("kept"))
    expect time_at(member().get("/versions"), "entries.1.created_at")
      == time_at(kept, "created_at") + 2m
    expect download("kept?version=1").status() == 200 and download("gone").status() == 404
  })
}

test "a clock that's set back puts a delete off" {
  with_server(() => {
    enable([rule_named("r", delete: 3600)])
    _ = upload("a")
    move_clock(-day)
    wait(day)
    expect download("a").status() == 200
    wait(2h)
    expect stored_ids() == []
  })
}

test "when memory is short, new rules still delete a file, whether or not it's overdue" {
  with_server(() => {
    for _ in 0..2 { _ = upload("logs/a?tag=x") }
    runtime.simulate_memory_shortage(true)
    expect delete("logs/a").status() == 507
    enable([rule_named("r", age: 60, delete: each(1, 3))])
    expect becomes_true(5s, () => is_deleted("logs/a"))
    expect becomes_true(2m, () => stored_ids() == [])
  })
}

test "when memory is short, a rule deletes a file that has the longest name and tags" {
  name = "n".repeat(1024)
  tags = List.filled_by(10, i => "tag=" + "{i}".pad_start(128, 't'))
  with_server(() => {
    enable([rule_named("r".repeat(100), age: 60, delete: 10)])
    _ = upload("{name}?{tags.join("&")}")
    runtime.simulate_memory_shortage(true)
    expect becomes_true(15s, () => is_deleted(name))
    expect becomes_true(2m, () => stored_ids() == [])
  })
}

// Its marker is too large for what a store that's this full lets a job add.
test "when memory is short, a file that's past both waits goes without needing room" {
  tags = List.filled_by(10, i => "tag=" + "{i}".pad_start(128, 't'))
  with_server(() => {
    _ = upload("a?{tags.join("&")}")
    runtime.simulate_memory_shortage(true)
    wait(2m)
    enable([rule_named("r", age: 60, delete: 60)])
    expect becomes_true(5s, () => stored_ids() == [])
  })
}

// Under the rules that it returns, version 3 goes before version 1, and the other three are kept.
fn write_two_histories() -> List<Rule> {
  for name in ["a", "a", "b", "b", "c"] { _ = upload(name) }
  [rule_named("a", prefix: "a", age: 2000), rule_named("b", prefix: "b", age: 1000)]
}

test "soonest first, a forecast lists just what goes, with the same fates and stamp" {
  with_server(() => {
    rules = write_two_histories()
    soonest = forecast_of(rules, "order=soonest")
    expect ids_in(soonest) == [3, 1] and soonest.json_at("next") == "null"
    for by_name in [forecast_of(rules, "order=name"), forecast_of(rules)] {
      expect ids_in(by_name) == [1, 2, 3, 4, 5]
      expect by_name.json_at("entries.0") == soonest.json_at("entries.1")
      expect by_name.json_at("entries.2") == soonest.json_at("entries.0")
      expect stamp_of(by_name) == stamp_of(soonest)
    }
  })
}

test "an entry's time is that of its delete, if it has one" {
  logs = rule_named("logs", prefix: "logs/", age: 5000, delete: 1000)
  with_server(() => {
    for name in ["a", "a", "logs/x"] { _ = upload(name) }
    early = forecast_of([rule_named("a", prefix: "a", age: 2000), logs], "order=soonest")
    expect ids_in(early) == [3, 1]
    expect time_at(early, "entries.0.removed_at") > time_at(early, "entries.1.removed_at")

    late = [rule_named("a", prefix: "a", age: 2000), Rule { ..logs, delete_after_seconds: 3000 }]
    expect ids_in(forecast_of(late, "order=soonest")) == [1, 3]

    keeping = [rule_named("a", prefix: "a", age: 2000), Rule { ..logs, min_newer_versions: 1 }]
    kept = forecast_of(keeping, "order=soonest")
    expect ids_in(kept) == [3, 1] and kept.json_at("entries.0.removed_at") == "null"
  })
}

test "soonest first, a marker follows what it hides, by page, by prefix and under enabled rules" {
  rules = [rule_named("a", prefix: "a", age: 1000), rule_named("b", prefix: "b", age: 500)]
  with_server(() => {
    _ = upload("a")
    _ = delete("a")
    for _ in 0..2 { _ = upload("b") }
    whole = forecast_of(rules, "order=soonest")
    expect ids_in(whole) == [3, 1, 2]
    expect whole.text_at("entries.1.removed_at") == whole.text_at("entries.2.removed_at")

    first = forecast_of(rules, "order=soonest&limit=2")
    second = forecast_of(rules, "order=soonest&limit=2&cursor={first.text_at("next")}")
    expect ids_in(first) == [3, 1] and ids_in(second) == [2] and second.json_at("next") == "null"
    expect ids_in(forecast_of(rules, "order=soonest&prefix=a")) == [1, 2]

    enable(rules)
    expect member().get("/forecast?order=soonest").body == whole.body
  })
}

test "soonest first, a forecast that takes nothing is empty" {
  held: List<Rule> = [
    rule_named("r", age: 100, delete: 100),
    rule_named("hold", tags: ["hold"], newer: 5),
  ]

  with_server(() => {
    for _ in 0..2 { _ = upload("a?tag=hold") }
    for rules in [held, []] {
      reply = forecast_of(rules, "order=soonest")
      expect reply.status() == 200 and ids_in(reply) == [] and reply.json_at("next") == "null"
      expect stamp_of(reply) == stamp_of(forecast_of(rules, "order=name"))
    }
  })
}

test "a forecast refuses any other order, and a listing refuses every order" {
  with_server(() => {
    for query in ["order=time", "order=Soonest", "order=", "order", "order=name&order=soonest"] {
      for reply in [member().get("/forecast?{query}"), forecast_of([], query)] {
        expect reply.status() == 400 and reply.text_at("field") == "order"
      }
    }

    expect_refusal(member().get("/versions?order=name"), :unknown_parameter, "order")
    expect_refusal(member().get("/objects?order=soonest"), :unknown_parameter, "order")
  })
}

test "a cursor from the other order or another prefix gives the first page" {
  with_server(() => {
    rules = write_two_histories()
    by_name = forecast_of(rules, "order=name&limit=2").text_at("next")
    soonest = forecast_of(rules, "order=soonest&limit=1").text_at("next")
    for cursor in [by_name, soonest.first_bytes(soonest.size - 1), "{soonest}AA", "%00"] {
      expect ids_in(forecast_of(rules, "order=soonest&cursor={cursor}")) == [3, 1]
    }

    expect ids_in(forecast_of(rules, "order=name&cursor={soonest}")) == [1, 2, 3, 4, 5]
    expect ids_in(member().get("/versions?cursor={soonest}")) == [1, 2, 3, 4, 5]
    expect ids_in(forecast_of(rules, "order=soonest&prefix=b&cursor={soonest}")) == [3]
    expect ids_in(forecast_of(rules, "order=soonest&cursor={soonest}")) == [1]
  })
}

test "overdue entries come by name, and one that falls due between pages isn't skipped" {
  rules = [
    rule_named("a", prefix: "a", age: 90),
    rule_named("b", prefix: "b", age: 60),
    rule_named("y", prefix: "y", age: 2),
    rule_named("z", prefix: "z", age: 1),
  ]
  with_server(() => {
    for name in ["a", "a", "b", "b", "y", "y", "z", "z"] { _ = upload(name) }
    wait(10s)
    first = forecast_of(rules, "order=soonest&limit=1")
    expect ids_in(first) == [5]

    kill()
    wait(2m)
    start([])
    before = Clock.now()
    second = forecast_of(rules, "order=soonest&cursor={first.text_at("next")}")
    expect ids_in(second) == [1, 3, 7] and second.json_at("next") == "null"
    for i in 0..3 {
      expect before <= time_at(second, "entries.{i}.removed_at") <= Clock.now()
    }
  })
}

test "soonest first, a cursor can be sent back with the longest name and prefix" {
  name = `"`.repeat(1024).percent_encode()
  rules = [rule_named("r", age: 31_557_600_000, delete: 31_557_600_000)]
  with_server(() => {
    for _ in 0..3 { _ = upload(name) }
    var cursor = ""
    for id in 1..=3 {
      page = forecast_of(rules, "order=soonest&limit=1&prefix={name}&cursor={cursor}")
      expect ids_in(page) == [id]
      if id < 3 { cursor = page.text_at("next") } else { expect page.json_at("next") == "null" }
    }
  })
}

test "a stamp only vouches for rules within its forecast's prefix" {
  query = each("prefix=logs/", "prefix=logs/&order=soonest")
  everywhere = rule_named("r")
  with_server(() => {
    for name in ["logs/a", "logs/a", "exports/a", "exports/a"] { _ = upload(name) }
    forecast = forecast_of([everywhere], query)
    for rule in [everywhere, Rule { ..everywhere, prefix: "logs" }] {
      expect_refusal(send_rules([rule], 0, stamp_of(forecast)), :forecast_too_narrow)
      kill()
      start([])
      expect_refusal(send_rules([rule], 0, stamp_of(forecast)), :forecast_too_narrow)
    }

    wait(3s)
    expect current_revision() == 0 and stored_ids() == [3, 4, 1, 2]
    expect send_rules([Rule { ..everywhere, prefix: "logs/" }], 0, stamp_of(forecast)).status()
      == 200
    wait(3s)
    expect stored_ids() == [3, 4, 2]
    expect_refusal(send_rules([everywhere], 0, stamp_of(forecast)), :rules_changed)
    expect_refusal(send_rules([everywhere], 1, stamp_of(forecast)), :forecast_outdated)
  })
}

test "outside a stamp's prefix, a rule may be reordered, but not dropped or changed" {
  all = rule_named("all", age: 1000)
  hold = rule_named("hold", prefix: "exports/", age: 5000)
  app = rule_named("app", prefix: "logs/app/", age: 10)
  with_server(() => {
    enable([all, hold])
    for forecast in [forecast_of([all], "prefix=logs/"), member().get("/forecast?prefix=logs/")] {
      expect_refusal(send_rules([all], 1, stamp_of(forecast)), :forecast_too_narrow)
      for changed in [Rule { ..hold, prefix: "logs/" }, Rule { ..hold, min_age_seconds: 1 }] {
        expect_refusal(send_rules([all, changed], 1, stamp_of(forecast)), :forecast_too_narrow)
      }
    }

    expect send_rules([hold, all, app], 1, stamp_of(forecast_of([all], "prefix=logs/"))).status()
      == 200
    expect send_rules([all, app], 2, stamp_of(forecast_of([all, app]))).status() == 200
  })
}

// When each version outside a prefix is to be deleted and removed, with a time that's past as
// `now`.
fn times_outside(prefix: Str, forecast: Reply, now: Moment) -> List<List<Moment?>> {
  entries_of(forecast).filter(entry => not entry.name.starts_with(prefix)).map(entry => {
    times: List<Moment?> = [entry.deletion?.at, entry.deletion?.marker_removed_at, entry.removed_at]
    times.map(time => time.map(due => max(due, now)))
  })
}

test "outside a forecast's prefix, rules enabled with its stamp change neither what goes nor when" (
  seed: u64,
) {
  set_time_limit(120s)
  var rng = random.new(seed)
  with_server(() => {
    enabled = draw_rules(edit rng)
    enable(enabled)
    for _ in 0..10 {
      action = draw_action(edit rng)
      if action is :upload(_, _) | :delete(_) { _ = perform(action) }
    }

    wait(3s)
    added = draw_rules(edit rng).map(rule => Rule { ..rule, name: "new {rule.name}" })
    var proposed = enabled.filter(_ => rng.below(4) > 0) + added.filter(_ => rng.below(2) == 0)
    rng.shuffle(edit proposed)

    prefix = drawn_prefixes[rng.below(4)]
    forecast = forecast_of(proposed, "prefix={prefix}&order={["name", "soonest"][rng.below(2)]}")
    (before, after) = (member().get("/forecast"), forecast_of(proposed))
    reply = send_rules(proposed, 1, stamp_of(forecast))
    if reply.status() == 200 {
      now = Clock.now()
      expect times_outside(prefix, after, now) == times_outside(prefix, before, now)
    } else {
      expect_refusal(reply, :forecast_too_narrow)
      expect member().get("/forecast").body == before.body
    }

    outside = (enabled + proposed).filter(rule => not rule.prefix.starts_with(prefix))
    expect (reply.status() == 200) == outside.all(rule => enabled.has(rule) and proposed.has(rule))
  })
}

test "a stamp keeps any prefix whole, and one that's cut short vouches for nothing" {
  prefix = each("a@0", "@", "7", "my logs/\"é\"")
  rules = [rule_named("r", prefix: prefix)]
  with_server(() => {
    forecast = forecast_of(rules, "prefix={prefix.percent_encode()}")
    stamp = stamp_of(forecast)
    cut = stamp.first_bytes(stamp.size - 1)
    expect_refusal(send_rules(rules, 0, cut), :forecast_outdated)

    wider = [Rule { ..rules[0], prefix: prefix.first_bytes(prefix.size - 1) }]
    expect_refusal(send_rules(wider, 0, stamp_of(forecast)), :forecast_too_narrow)
    expect send_rules(rules, 0, stamp_of(forecast)).status() == 200
  })
}

// Sends holds on these prefixes to both routes that take rules. They needn't fit a rule's type.
fn send_holds(prefixes: [Text]) -> List<Reply> {
  rules = List.filled_by(prefixes.size, i => {
    "\{\"name\":\"hold {i}\",\"prefix\":{json.quote(prefixes[i])},\"min_age_seconds\":1000}"
  })

  body = "\{\"revision\":{current_revision()},\"rules\":[{rules.join(",")}]}"
  [admin().post("/forecast", body), admin().put("/rules", body)]
}

test "a rule is refused if no name starts with its prefix, and the first of those is named" {
  letters = "a".repeat(1023)
  unmatched: List<Text> = [
    "/logs/legal/",
    "/",
    "logs//",
    "./logs/",
    "logs/../x",
    "logs\n",
    letters + "/",
    letters + "aa",
  ]
  with_server(() => {
    for prefix in unmatched {
      for later in ["logs/", "/", letters + "aa"] {
        for reply in send_holds(["logs/", prefix, later]) {
          expect reply.status() == 400 and reply.text_at("field") == "rules[1].prefix"
        }
      }
    }

    expect current_revision() == 0
    for prefix in ["", "logs/", ".", "logs/.", "logs/..", letters + "a"] {
      for reply in send_holds(["logs/", prefix]) { expect reply.status() == 200 }
    }

    _ = upload("logs/a")
    for path in ["/objects", "/versions", "/forecast"] {
      expect member().get("{path}?prefix=/logs/").int_at("entries.size") == 0
    }
  })
}

test "when memory is short, a stricter rule clears the logs that an earlier one scheduled" {
  month = rule_named("logs", age: 2_592_000, delete: 2_592_000)
  with_server(() => {
    for i in 0..100 { _ = upload("logs/{i.zero_pad(35)}") }
    enable([month])
    wait(30s)
    runtime.simulate_memory_shortage(true)
    enable([Rule { ..month, delete_after_seconds: 1, min_age_seconds: 0 }])
    expect becomes_true(5m, () => stored_ids() == [])
  })
}

// A few names of this size are more than a store that's short of memory lets a sweep schedule.
fn long_name(start: Str, number: Int) -> Text { "{start}{number}".pad_end(1024, 'n') }

// Ages are whole hours, so nothing falls due in the minutes that cleanup is given to catch up.
test "when memory is short, the server removes just what it forecast" (seed: u64) {
  set_time_limit(120s)
  var rng = random.new(seed)
  with_server(() => {
    enable(draw_rules(edit rng))
    for _ in 0..16 {
      name = long_name(drawn_prefixes[rng.below(3)], rng.below(3))
      _ = if rng.below(4) == 0 {
        delete(name)
      } else {
        upload("{name}?tag={["x", "y"][rng.below(2)]}")
      }
    }

    wait(3s)
    runtime.simulate_memory_shortage(true)
    enable(draw_rules(edit rng))
    entries = entries_of(member().get("/forecast"))
    for span in [10m, 1h, 1h, 2h] {
      wait(span)
      stored = stored_ids()
      for entry in entries {
        is_due = entry.removed_at is some(time) and time <= Clock.now()
        expect stored.any(id => entry.version == id) == not is_due
      }
    }
  })
}

test "soonest first, a file that a rule deletes between pages comes again, under another stamp" {
  with_server(() => {
    for name in ["logs/a", "logs/b"] { _ = upload(name) }
    enable([rule_named("r", age: 1000, delete: 2)])
    first = member().get("/forecast?order=soonest&limit=1")
    expect ids_in(first) == [1] and first.json_at("entries.0.deletion") != "null"

    wait(4s)
    second = member().get("/forecast?order=soonest&limit=1&cursor={first.text_at("next")}")
    expect ids_in(second) == [1] and second.json_at("entries.0.deletion") == "null"
    expect stamp_of(second) != stamp_of(first)
  })
}
