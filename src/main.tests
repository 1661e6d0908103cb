// These tests run the real server on a simulated network, disk and clock.
import json
import random
import runtime
import sim
import server/scenarios {
  Reply, becomes_true, count_files_containing, day, kill, move_clock, power_loss, set_disk_fault,
  start, wait,
}
import ./fixtures { rule_named }
import ./rule { Rule }
import ./scenes/client {
  Forecasted, admin, current_revision, delete, download, edit_with, enable, entries_of,
  expect_refusal, forecast_of, is_deleted, keep_for, member, overlapping_rules, reasons_in,
  send_rules, stamp_of, stored_ids, time_at, upload, write_sample_files,
}
import ./scenes/drawn {
  draw_action, draw_rules, drawn_names, drawn_prefixes, expect_stored_as_in, perform,
}

with scenarios

pub fn with_server(scene: fn()) {
  scenarios.run(
    main,
    settings: ["TOKENS=mo:the-token-of-a-member", "ADMIN_TOKENS=ada:the-token-of-an-admin"],
    scene,
  )
}

test "cleanup removes what the forecast named, when it said, and frees the content" {
  with_server(() => {
    write_sample_files()
    _ = admin().put("/rules", overlapping_rules)
    wait(day - 2s)
    expect stored_ids().size == 8
    wait(3s)
    expect stored_ids() == [1, 3, 5, 6, 7, 8]
    wait(day * 2 - 4s)
    expect download("logs/app?version=1").body == "an audited log"
    expect count_files_containing("an audited log") == 1
    wait(4s)
    expect stored_ids() == [5, 6, 7, 8] and download("logs/app?version=1").status() == 404
    wait(day * 30)
    expect stored_ids() == [5, 6, 7, 8] and count_files_containing("an audited log") == 0
    expect upload("logs/app").int_at("version") == 9
  })
}

// Version 1 goes after a day, while version 2 still counts for it. Judged together at some later
// time, it would be kept.
const racing_rules = """
  \{"revision": 0, "rules": [
    \{"name": "x", "prefix": "", "tags": ["x"], "min_age_seconds": 86400, "min_newer_versions": 2},
    \{"name": "y", "prefix": "", "tags": ["y"], "min_age_seconds": 172800}
  ]}
  """

test "a forecast holds if the rules are enabled late, or the server is down for days" {
  is_enabled_late = each(true, false)
  with_server(() => {
    for target in ["a?tag=x", "a?tag=y", "a"] { _ = upload(target) }
    forecast = admin().post("/forecast", racing_rules)
    for i in 0..2 {
      expect forecast.text_at("entries.{i}.why.reason") == "expired"
    }

    if not is_enabled_late { _ = admin().put("/rules", racing_rules) }
    power_loss()
    wait(day * 5)
    start([])
    if is_enabled_late { _ = admin().put("/rules", racing_rules) }
    wait(3s)
    expect stored_ids() == [3]
  })
}

test "without a stamp, a forecast only holds if the old rules remove nothing before it's enabled" {
  is_paused = each(true, false)
  proposed = [("x", 5, 2), ("y", 3, 2), ("z", 4, 0)].map(
    ((tag, hours, newer)) => rule_named(tag, tags: [tag], age: hours * 3600, newer: newer)
  )

  with_server(() => {
    for target in ["a?tag=x", "a?tag=y", "a?tag=z", "a"] { _ = upload(target) }
    enable([rule_named("old", tags: ["z"], age: 60)])
    if is_paused { enable([]) }
    forecast = forecast_of(proposed)
    kept = entries_of(forecast).filter(entry => entry.removed_at is none)
    expect kept.filter_map(entry => entry.version) == [1, 4]

    wait(2m)
    enable(proposed)
    wait(6h)
    expect stored_ids() == if is_paused { [1, 4] } else { [2, 4] }
  })
}

test "the longest age and the highest count keep a version, and don't stop other cleanup" {
  with_server(() => {
    for name in ["age", "age", "count", "count", "other", "other"] { _ = upload(name) }
    enable([
      rule_named("all"),
      rule_named("age", prefix: "age", age: 31_557_600_000),
      rule_named("count", prefix: "count", newer: 1 << 56),
    ])

    expect member().get("/forecast").text_at("entries.0.removed_at").starts_with("3027-")
    wait(day)
    expect stored_ids() == [1, 2, 3, 4, 6]
  })
}

test "removing a version leaves another that has the same content" {
  with_server(() => {
    keep_for(0s)
    for name in ["a", "a", "b"] { _ = upload(name, "the same") }
    _ = delete("b")
    wait(day * 2)
    expect stored_ids() == [2] and download("a").body == "the same"
  })
}

test "a write lets an older version go" {
  with_server(() => {
    keep_for(0s, newer: 2)
    for _ in 0..2 { _ = upload("a") }
    wait(5s)
    expect stored_ids() == [1, 2]
    _ = upload("a")
    wait(2s)
    expect stored_ids() == [2, 3]
  })
}

test "cleanup reaches the files under every rule's prefix, written before the rules or after" {
  is_enabled_first = each(true, false)
  rules = ["logs/", "exports/"].map(prefix => rule_named(prefix, prefix: prefix, age: 60))
  with_server(() => {
    if is_enabled_first { enable(rules) }
    wait(5s)
    for name in ["exports/a", "exports/a", "logs/a", "logs/a", "other", "other"] {
      _ = upload(name)
    }

    if not is_enabled_first { enable(rules) }
    wait(62s)
    expect stored_ids() == [2, 4, 5, 6]
  })
}

test "a file that's deleted once the rules are enabled is cleaned up" {
  with_server(() => {
    _ = upload("a")
    keep_for(60s)
    wait(5s)  // The sweep is over, so only the delete can ask for a review.
    _ = delete("a")
    wait(58s)
    expect stored_ids() == [1, 2]
    wait(4s)
    expect stored_ids() == []
  })
}

test "changing the rules puts off a planned removal, or brings it forward" {
  with_server(() => {
    keep_for(10s)
    for _ in 0..2 { _ = upload("a") }
    wait(5s)
    keep_for(day)
    wait(20s)
    expect stored_ids() == [1, 2]
    keep_for(10s)
    wait(3s)
    expect stored_ids() == [2]
  })
}

test "an upload that meets the cleanup of its deleted name is kept" {
  with_server(() => {
    keep_for(0s)
    _ = upload("a")
    simulate(only: [], () => {
      _ = delete("a")
      wait(900ms + 10ms * Sim.below(20))
      expect upload("a", "again").status() == 201
    })

    wait(5s)
    expect stored_ids() == [3] and download("a").body == "again"
  })
}

test "rules that meet a removal either save the version, or find it gone" {
  with_server(() => {
    keep_for(0s)
    _ = upload("a")
    simulate(only: [], () => {
      _ = upload("a")
      wait(900ms + 10ms * Sim.below(20))
      keep_for(day)
    })

    left = stored_ids()
    wait(3s)  // Long enough for a review that was planned under the old rules.
    expect stored_ids() == left and (left == [1, 2] or left == [2])
  })
}

test "whatever fails during cleanup, it ends as the forecast said" {
  with_server(() => {
    write_sample_files()
    move_clock(day * 4)
    expect admin().put("/rules", overlapping_rules).status() == 200
    simulate(() => wait(3s))
    expect becomes_true(2m, () => stored_ids() == [5, 6, 7, 8])
    expect download("logs/db?version=5").body == "some text"
  })
}

test "a clock that's set back doesn't reorder a history, or remove a version early" {
  with_server(() => {
    keep_for(1h)
    for _ in 0..2 { _ = upload("a") }
    move_clock(-day)
    _ = upload("a", "newest")
    wait(2h)
    expect stored_ids() == [1, 3] and download("a").body == "newest"
    wait(day)
    expect stored_ids() == [3]
  })
}

test "cleanup that met a full disk is finished later" {
  with_server(() => {
    keep_for(10s)
    for _ in 0..2 { _ = upload("a") }
    set_disk_fault(:full)
    expect upload("a").status() == 507
    wait(20s)
    set_disk_fault(:ok)
    expect becomes_true(2m, () => stored_ids() == [2])
  })
}

// Lets `span` pass with no writes, and returns the versions that are left. A file that the forecast
// has deleted by then is taken out of `shown`.
fn expect_forecast_holds_for(span: Duration, edit shown: Map<Text, Text>) -> List<Forecasted> {
  entries = entries_of(member().get("/forecast"))
  wait(span)
  for entry in entries {
    if entry.deletion is some(deletion) and deletion.at <= Clock.now() {
      expect shown.swap_remove(entry.name) is not none
    }
  }

  expect_stored_as_in(entries)
}

// Only the server's own jobs clean up here, so this also covers which files they look at, and when.
// Ages are whole hours, so nothing falls due in the seconds that they're given to catch up.
test "after any writes and changes of rules, the server removes just what it forecast" (seed: u64) {
  set_time_limit(120s)
  var rng = random.new(seed)
  with_server(() => {
    var shown = Map<Text, Text>(), bodies = Map<Int, Text>()
    enable(draw_rules(edit rng))
    for step in 0..16 {
      var span = 3s
      match draw_action(edit rng) {
        :upload(name, tag) => {
          shown[name] = "text {step}"
          bodies[upload("{name}?tag={tag}", "text {step}").int_at("version")] = "text {step}"
        }
        :delete(name) => expect delete(name).status()
          == if shown.swap_remove(name) is none { 404 } else { 200 }
        :enable(rules) => enable(rules)
        :wait_an_hour => span += 1h
        :crash => {
          kill()
          start([])
        }
      }

      _ = expect_forecast_holds_for(span, edit shown)
      for name in drawn_names {
        reply = download(name)
        match shown.get(name) {
          some(text) => expect reply.body == text
          none => expect reply.status() == 404
        }
      }
    }

    for entry in expect_forecast_holds_for(5h, edit shown) {
      expect entry.removed_at is none
      if entry.version is some(id) and bodies.get(id) is some(text) {
        expect download("{entry.name}?version={id}").body == text
      }
    }
  })
}

test "when memory is short, an administrator's upload leaves the room that cleanup needs" {
  with_server(() => {
    for _ in 0..2 { _ = upload("a") }
    runtime.simulate_memory_shortage(true)
    expect admin().put("/objects/a", "text", :text).status() == 507
    keep_for(0s)
    expect becomes_true(5s, () => stored_ids() == [2])
  })
}

test "the only writes that may use a full store's reserve are an administrator's that make room" {
  is_admin = each(false, true)
  client = if is_admin { admin() } else { member() }
  with_server(() => {
    for name in ["a", "rules"] { _ = upload(name) }
    runtime.simulate_memory_shortage(true)
    for target in ["/objects/a", "/objects/new?tag=x", "/objects/rules", "/%6fbjects/a"] {
      expect client.put(target, "text", :text).status() == 507
      expect client.with_header("idempotency-key", target).put(target, "", :text).status() == 507
    }

    expect client.delete("/objects/a").status() == if is_admin { 200 } else { 507 }
    expect client.put("/rules", overlapping_rules).status() == if is_admin { 200 } else { 403 }
  })
}

// Under these, version 1 is only kept if version 3 is still there when version 2's turn comes.
const new_rules: List<Rule> = [
  rule_named("x", tags: ["x"], age: 9, newer: 2),
  rule_named("y", tags: ["y"], age: 7, newer: 2),
  rule_named("z", tags: ["z"], age: 8),
]

// Enables a rule that removes version 3 in 3 seconds, and returns the stamp of a forecast.
fn forecast_ahead_of_old_rule() -> Text {
  for target in ["a?tag=x", "a?tag=y", "a?tag=z", "a"] { _ = upload(target) }
  enable([rule_named("old", tags: ["z"], age: 3)])
  forecast = forecast_of(new_rules)
  expect reasons_in(forecast) == "too_few_newer expired expired current"
  stamp_of(forecast)
}

test "rules that are enabled with their forecast's stamp remove what it named" {
  with_server(() => {
    expect send_rules(new_rules, 1, forecast_ahead_of_old_rule()).status() == 200
    wait(12s)
    expect stored_ids() == [1, 4]
  })
}

test "a forecast that the old rules overtook is refused, and a new one isn't" {
  with_server(() => {
    stamp = forecast_ahead_of_old_rule()
    wait(5s)
    expect_refusal(send_rules(new_rules, 1, stamp), :forecast_outdated)
    expect_refusal(send_rules(new_rules, 0, stamp), :rules_changed)
    wait(7s)
    expect current_revision() == 1 and stored_ids() == [1, 2, 4]

    fresh = forecast_of(new_rules)
    expect reasons_in(fresh) == "expired too_few_newer current"
    expect stamp_of(fresh) != stamp and send_rules(new_rules, 1, stamp_of(fresh)).status() == 200
    wait(3s)
    expect stored_ids() == [2, 4]
  })
}

test "an outdated stamp stays so after a restart, and a stamp is a text or is left out" {
  with_server(() => {
    stamp = forecast_ahead_of_old_rule()
    wait(5s)
    kill()
    start([])
    for text in [stamp, "", "null"] {
      expect_refusal(send_rules(new_rules, 1, text), :forecast_outdated)
    }

    for other in ["null", "7", "1", "true", "[]"] {
      body = "\{\"revision\":1,\"rules\":{json.encode(new_rules)},\"stamp\":{other}}"
      expect admin().put("/rules", body).status() == 400
      expect admin().post("/forecast", body).status() == 400
    }

    expect admin().post("/forecast", `{"revision":null,"rules":[]}`).status() == 200
    expect current_revision() == 1
    enable(new_rules)
  })
}

test "writes, changes of rules, restarts and queries leave the stamp as it was" {
  with_server(() => {
    stamp = forecast_ahead_of_old_rule()
    narrow = stamp_of(member().get("/forecast?prefix=b"))
    enable([])
    _ = upload("b")
    _ = delete("b")
    wait(5s)
    kill()
    start([])
    var cursor = ""
    for i in 0..6 {
      page = member().get("/forecast?limit=1&cursor={cursor}")
      expect stamp_of(page) == stamp
      if i < 5 { cursor = page.text_at("next") } else { expect page.json_at("next") == "null" }
    }

    for (prefix, expected) in [("", stamp), ("b", narrow)] {
      proposed = member().post("/forecast?prefix={prefix}", edit_with(new_rules, 2, "stale"))
      expect stamp_of(proposed) == expected
    }

    expect send_rules(new_rules, 2, stamp).status() == 200
    wait(7s)
    expect stored_ids() == [1, 4, 5, 6]
  })
}

test "two forecasts of a prefix have the same stamp exactly if cleanup did nothing between them" (
  seed: u64,
) {
  set_time_limit(120s)
  var rng = random.new(seed)
  with_server(() => {
    var written = List<Int>(), markers = List<Int>(), seen = List<(Text, List<Int>, List<Int>)>()
    prefix = drawn_prefixes[rng.below(4)]
    enable(draw_rules(edit rng))
    for _ in 0..16 {
      if perform(draw_action(edit rng)) is some(id) { written.push(id) }
      wait(3s)
      stored = stored_ids()
      markers += stored.filter(id => not written.has(id) and not markers.has(id))
      gone = (written + markers).filter(id => not stored.has(id)).sorted()
      target = "/forecast?prefix={prefix}&limit={1 + rng.below(3)}"
      proposal = json.object().put("rules", draw_rules(edit rng)).finish()
      reply = if rng.below(2) == 0 { member().get(target) } else { member().post(target, proposal) }
      stamp = stamp_of(reply)
      for (earlier, markers_then, gone_then) in seen {
        expect (earlier == stamp) == (markers_then == markers and gone_then == gone)
      }

      seen.push((stamp, markers, gone))
    }
  })
}

test "whatever cleanup does after a forecast, its rules are refused or remove just what it named" (
  seed: u64,
) {
  set_time_limit(120s)
  var rng = random.new(seed)
  with_server(() => {
    enable(draw_rules(edit rng))
    for _ in 0..10 { _ = perform(draw_action(edit rng)) }
    wait(3s)
    proposed = draw_rules(edit rng)
    forecast = forecast_of(proposed)
    (entries, ids) = (entries_of(forecast), stored_ids())
    for _ in 0..rng.below(6) {
      action = draw_action(edit rng)
      if action is not :upload(_, _) | :delete(_) { _ = perform(action) }
    }

    wait(3s)
    is_overtaken = stored_ids() != ids
    enabled = admin().get("/rules")
    body = edit_with(proposed, enabled.int_at("revision"), stamp_of(forecast))
    reply = admin().put("/rules", body)
    if is_overtaken {
      expect_refusal(reply, :forecast_outdated)
      expect admin().get("/rules").body == enabled.body
    } else {
      expect reply.status() == 200
      wait(5h)
      expect expect_stored_as_in(entries).all(entry => entry.removed_at is none)
    }
  })
}

test "stamped rules that meet a removal are enabled before it, or refused after it" {
  with_server(() => {
    stamp = forecast_ahead_of_old_rule()
    status = simulate(only: [], () => {
      wait(2850ms + 5ms * Sim.below(40))
      send_rules(new_rules, 1, stamp).status()
    })

    wait(12s)
    expect (status, stored_ids()) == if status == 200 { (200, [1, 4]) } else { (409, [1, 2, 4]) }
  })
}

// How long after its upload a forecast's entry has the time in `field`.
fn time_until(forecast: Reply, entry: Int, field: Str) -> Duration {
  time_at(forecast, "entries.{entry}.{field}") - time_at(forecast, "entries.{entry}.created_at")
}

test "a rule deletes an old file, and then removes it and its marker, as the forecast said" {
  rules = [rule_named("logs", prefix: "logs/", age: 6, delete: 3)]
  with_server(() => {
    for name in ["logs/a", "exports/b"] { expect upload(name).json_at("deleted_by_rule") == "null" }

    first = forecast_of(rules)
    expect first.int_at("entries.size") == 2 and first.json_at("entries.0.deletion") == "null"
    expect first.text_at("entries.0.why.reason") == "current"
    expect first.text_at("entries.1.deletion.rule") == "logs"
    expect time_until(first, 1, "deletion.at") == 3s
    expect time_until(first, 1, "removed_at") == 9s
    expect time_until(first, 1, "deletion.marker_removed_at") == 9s
    expect first.json_at("entries.1.replaced_at") == "null"
    expect first.text_at("entries.1.why.reason") == "expired"
    expect first.text_at("entries.1.why.text")
      == "Rule 'logs' deletes the file 3 seconds after this version was written. "
        + "Rule 'logs' keeps it for 6 seconds after it was replaced, and no rule keeps it longer."

    enable(rules)
    wait(2s)
    expect download("logs/a").status() == 200
    wait(4s)
    expect is_deleted("logs/a") and download("logs/a?version=1").status() == 200
    listed = member().get("/objects")
    expect listed.int_at("entries.size") == 1 and listed.text_at("entries.0.name") == "exports/b"

    second = member().get("/forecast")
    expect second.int_at("entries.2.version") == 3
    expect second.text_at("entries.2.deleted_by_rule") == "logs"
    expect second.json_at("entries.1.deleted_by_rule") == "null"
    expect second.text_at("entries.2.why.reason") == "hides_nothing"
    for path in ["entries.1.replaced_at", "entries.2.created_at"] {
      expect second.text_at(path) == first.text_at("entries.1.deletion.at")
    }

    for i in 0..3 { expect second.json_at("entries.{i}.deletion") == "null" }
    for i in 1..3 {
      expect second.text_at("entries.{i}.removed_at") == first.text_at("entries.1.removed_at")
    }

    wait(6s)
    expect stored_ids() == [2]
  })
}

test "the longest wait wins, and a matching rule with none keeps a file current" {
  with_server(() => {
    for target in ["logs/a", "logs/b?tag=slow", "logs/c?tag=slow&tag=audit", "other?tag=audit"] {
      _ = upload(target)
    }

    enable([
      rule_named("logs", prefix: "logs/", delete: 2),
      rule_named("slow", tags: ["slow"], delete: 7),
      rule_named("audit", tags: ["audit"]),
    ])

    forecast = member().get("/forecast")
    for i, (rule, after) in [("logs", 2s), ("slow", 7s)] {
      expect forecast.text_at("entries.{i}.deletion.rule") == rule
      expect time_until(forecast, i, "deletion.at") == after
    }

    for (i, rules) in [(2, `["audit"]`), (3, "[]")] {
      expect forecast.text_at("entries.{i}.why.reason") == "current"
      expect forecast.json_at("entries.{i}.why.rules") == rules
      expect forecast.json_at("entries.{i}.deletion") == "null"
    }

    wait(5s)
    expect stored_ids() == [2, 3, 4] and download("logs/b").status() == 200
    wait(5s)
    expect stored_ids() == [3, 4]
    for name in ["logs/c", "other"] { expect download(name).status() == 200 }
  })
}

test "an upload starts the wait again, and a deleted file gets no second marker" {
  with_server(() => {
    enable([rule_named("r", age: 100, delete: 6)])
    for name in ["a", "b"] { _ = upload(name) }
    expect delete("b").json_at("deleted_by_rule") == "null"
    wait(4s)
    second = upload("a")
    wait(5s)
    expect download("a").status() == 200 and stored_ids() == [1, 4, 2, 3]
    wait(4s)
    expect is_deleted("a") and stored_ids() == [1, 4, 5, 2, 3]
    expect upload("a", "third").status() == 201 and download("a").body == "third"

    versions = member().get("/versions")
    expect time_at(versions, "entries.2.created_at") == time_at(second, "created_at") + 6s
    expect versions.text_at("entries.2.deleted_by_rule") == "r"
    expect versions.json_at("entries.5.deleted_by_rule") == "null"
  })
}

test "a rule that needs newer versions keeps the last of a file that it deletes" {
  with_server(() => {
    for _ in 0..3 { _ = upload("a") }
    enable([rule_named("r", age: 1, newer: 2, delete: 2)])
    forecast = member().get("/forecast")
    for i, reason in ["expired", "too_few_newer", "too_few_newer"] {
      expect forecast.text_at("entries.{i}.why.reason") == reason
      expect (forecast.json_at("entries.{i}.deletion") == "null") == (i < 2)
    }

    expect forecast.json_at("entries.2.deletion.marker_removed_at") == "null"
    wait(6s)
    expect is_deleted("a") and stored_ids() == [2, 3, 4]
  })
}

test "a deleted version stops counting as newer when it's due, even under rules enabled late" {
  age = each(1, 5)
  rules = [
    rule_named("x", tags: ["x"], age: 4, newer: 1),
    rule_named("y", tags: ["y"], age: age, delete: 1),
  ]

  with_server(() => {
    _ = upload("a?tag=x")
    second = upload("a?tag=y")
    forecast = forecast_of(rules)
    expect forecast.text_at("entries.1.why.reason") == "expired"
    expect time_until(forecast, 1, "removed_at") == 1s + 1s * age
    expect forecast.text_at("entries.0.why.reason")
      == if age == 1 { "too_few_newer" } else { "expired" }
    expect forecast.json_at("entries.1.deletion.marker_removed_at")
      == if age == 1 { "null" } else { forecast.json_at("entries.1.removed_at") }

    wait(7s)
    before = Clock.now()
    late = forecast_of(rules)
    expect time_at(late, "entries.1.deletion.at") == time_at(late, "entries.1.removed_at")
    expect before <= time_at(late, "entries.1.deletion.at") <= Clock.now()

    expect send_rules(rules, 0, stamp_of(forecast)).status() == 200
    wait(3s)
    if age == 5 {
      expect stored_ids() == []
      return
    }

    versions = member().get("/versions")
    expect stored_ids() == [1, 3] and versions.json_at("entries.1.tags") == `["y"]`
    expect time_at(versions, "entries.1.created_at") == time_at(second, "created_at") + 1s
  })
}

test "a rule's delete outdates a forecast, and new rules only save a file before it" {
  is_in_time = each(true, false)
  with_server(() => {
    enable([rule_named("r", age: 100, delete: 3)])
    _ = upload("a")
    forecast = forecast_of([])
    expect forecast.text_at("entries.0.why.reason") == "current"
    stamp = stamp_of(forecast)
    if is_in_time {
      wait(1s)
      expect send_rules([], 1, stamp).status() == 200
      wait(5s)
      expect download("a").status() == 200
      return
    }

    wait(6s)
    kill()
    start([])
    expect_refusal(send_rules([], 1, stamp), :forecast_outdated)
    enable([])
    wait(5s)
    expect is_deleted("a") and stored_ids() == [1, 2]
    expect member().get("/versions").text_at("entries.1.deleted_by_rule") == "r"
  })
}

test "the longest wait and the longest age add up, and leave the file as it is" {
  rules = [rule_named("r", age: 31_557_600_000, delete: 31_557_600_000)]
  with_server(() => {
    _ = upload("a")
    forecast = forecast_of(rules)
    expect time_until(forecast, 0, "deletion.at") == 1s * 31_557_600_000
    expect time_until(forecast, 0, "removed_at") == 2s * 31_557_600_000
    enable(rules)
    wait(day)
    expect download("a").status() == 200
  })
}

test "an upload that meets a rule's delete is current, whichever comes first" {
  with_server(() => {
    enable([rule_named("r", age: 1000, delete: 3)])
    _ = upload("a")
    simulate(only: [], () => {
      wait(2900ms + 5ms * Sim.below(40))
      expect upload("a", "again").status() == 201
    })

    wait(2s)  // The new version's own wait is 3.
    expect download("a").body == "again" and download("a?version=1").status() == 200
  })
}

test "a caller's delete that meets a rule's leaves one marker" {
  with_server(() => {
    enable([rule_named("r", age: 1000, delete: 3)])
    _ = upload("a")
    status = simulate(only: [], () => {
      wait(2900ms + 5ms * Sim.below(40))
      delete("a").status()
    })

    wait(5s)
    by_rule = member().get("/versions").json_at("entries.1.deleted_by_rule")
    expect stored_ids() == [1, 2]
    expect (status, by_rule) == if status == 200 { (200, "null") } else { (404, `"r"`) }
  })
}

test "stamped rules that meet a rule's delete save the file, or are refused" {
  with_server(() => {
    enable([rule_named("r", age: 1000, delete: 3)])
    _ = upload("a")
    stamp = stamp_of(forecast_of([]))
    status = simulate(only: [], () => {
      wait(2900ms + 5ms * Sim.below(40))
      send_rules([], 1, stamp).status()
    })

    wait(5s)
    expect (status, stored_ids()) == if status == 200 { (200, [1]) } else { (409, [1, 2]) }
  })
}

test "whatever fails while files are deleted, each gets one marker, dated when it was due" {
  with_server(() => {
    kept = upload("kept?tag=last")
    _ = upload("gone")
    move_clock(day * 4)
    last = rule_named("last", tags: ["last"], newer: 1, delete: 120)
    enable([rule_named("r", age: 60, delete: 60), last])
    simulate(() => wait(3s))
    expect becomes_true(2m, () => stored_ids().size == 2 and is_deleted("kept"))
    expect time_at(member().get("/versions"), "entries.1.created_at")
      == time_at(kept, "created_at") + 2m
    expect download("kept?version=1").status() == 200 and download("gone").status() == 404
  })
}

test "a clock that's set back puts a delete off" {
  with_server(() => {
    enable([rule_named("r", delete: 3600)])
    _ = upload("a")
    move_clock(-day)
    wait(day)
    expect download("a").status() == 200
    wait(2h)
    expect stored_ids() == []
  })
}

test "when memory is short, new rules still delete a file, whether or not it's overdue" {
  with_server(() => {
    for _ in 0..2 { _ = upload("logs/a?tag=x") }
    runtime.simulate_memory_shortage(true)
    expect delete("logs/a").status() == 507
    enable([rule_named("r", age: 60, delete: each(1, 3))])
    expect becomes_true(5s, () => is_deleted("logs/a"))
    expect becomes_true(2m, () => stored_ids() == [])
  })
}

test "when memory is short, a rule deletes a file that has the longest name and tags" {
  name = "n".repeat(1024)
  tags = List.filled_by(10, i => "tag=" + "{i}".pad_start(128, 't'))
  with_server(() => {
    enable([rule_named("r".repeat(100), age: 60, delete: 10)])
    _ = upload("{name}?{tags.join("&")}")
    runtime.simulate_memory_shortage(true)
    expect becomes_true(15s, () => is_deleted(name))
    expect becomes_true(2m, () => stored_ids() == [])
  })
}

// Its marker is too large for what a store that's this full lets a job add.
test "when memory is short, a file that's past both waits goes without needing room" {
  tags = List.filled_by(10, i => "tag=" + "{i}".pad_start(128, 't'))
  with_server(() => {
    _ = upload("a?{tags.join("&")}")
    runtime.simulate_memory_shortage(true)
    wait(2m)
    enable([rule_named("r", age: 60, delete: 60)])
    expect becomes_true(5s, () => stored_ids() == [])
  })
}

test "a stamp only vouches for rules within its forecast's prefix" {
  query = each("prefix=logs/", "prefix=logs/&order=soonest")
  everywhere = rule_named("r")
  with_server(() => {
    for name in ["logs/a", "logs/a", "exports/a", "exports/a"] { _ = upload(name) }
    forecast = forecast_of([everywhere], query)
    for rule in [everywhere, Rule { ..everywhere, prefix: "logs" }] {
      expect_refusal(send_rules([rule], 0, stamp_of(forecast)), :forecast_too_narrow)
      kill()
      start([])
      expect_refusal(send_rules([rule], 0, stamp_of(forecast)), :forecast_too_narrow)
    }

    wait(3s)
    expect current_revision() == 0 and stored_ids() == [3, 4, 1, 2]
    expect send_rules([Rule { ..everywhere, prefix: "logs/" }], 0, stamp_of(forecast)).status()
      == 200
    wait(3s)
    expect stored_ids() == [3, 4, 2]
    expect_refusal(send_rules([everywhere], 0, stamp_of(forecast)), :rules_changed)
    expect_refusal(send_rules([everywhere], 1, stamp_of(forecast)), :forecast_outdated)
  })
}

test "outside a stamp's prefix, a rule may be reordered, but not dropped or changed" {
  all = rule_named("all", age: 1000)
  hold = rule_named("hold", prefix: "exports/", age: 5000)
  app = rule_named("app", prefix: "logs/app/", age: 10)
  with_server(() => {
    enable([all, hold])
    for forecast in [forecast_of([all], "prefix=logs/"), member().get("/forecast?prefix=logs/")] {
      expect_refusal(send_rules([all], 1, stamp_of(forecast)), :forecast_too_narrow)
      for changed in [Rule { ..hold, prefix: "logs/" }, Rule { ..hold, min_age_seconds: 1 }] {
        expect_refusal(send_rules([all, changed], 1, stamp_of(forecast)), :forecast_too_narrow)
      }
    }

    expect send_rules([hold, all, app], 1, stamp_of(forecast_of([all], "prefix=logs/"))).status()
      == 200
    expect send_rules([all, app], 2, stamp_of(forecast_of([all, app]))).status() == 200
  })
}

// When each version outside a prefix is to be deleted and removed, with a time that's past as
// `now`.
fn times_outside(prefix: Str, forecast: Reply, now: Moment) -> List<List<Moment?>> {
  entries_of(forecast).filter(entry => not entry.name.starts_with(prefix)).map(entry => {
    times: List<Moment?> = [entry.deletion?.at, entry.deletion?.marker_removed_at, entry.removed_at]
    times.map(time => time.map(due => max(due, now)))
  })
}

test "outside a forecast's prefix, rules enabled with its stamp change neither what goes nor when" (
  seed: u64,
) {
  set_time_limit(120s)
  var rng = random.new(seed)
  with_server(() => {
    enabled = draw_rules(edit rng)
    enable(enabled)
    for _ in 0..10 {
      action = draw_action(edit rng)
      if action is :upload(_, _) | :delete(_) { _ = perform(action) }
    }

    wait(3s)
    added = draw_rules(edit rng).map(rule => Rule { ..rule, name: "new {rule.name}" })
    var proposed = enabled.filter(_ => rng.below(4) > 0) + added.filter(_ => rng.below(2) == 0)
    rng.shuffle(edit proposed)

    prefix = drawn_prefixes[rng.below(4)]
    forecast = forecast_of(proposed, "prefix={prefix}&order={["name", "soonest"][rng.below(2)]}")
    (before, after) = (member().get("/forecast"), forecast_of(proposed))
    reply = send_rules(proposed, 1, stamp_of(forecast))
    if reply.status() == 200 {
      now = Clock.now()
      expect times_outside(prefix, after, now) == times_outside(prefix, before, now)
    } else {
      expect_refusal(reply, :forecast_too_narrow)
      expect member().get("/forecast").body == before.body
    }

    outside = (enabled + proposed).filter(rule => not rule.prefix.starts_with(prefix))
    expect (reply.status() == 200) == outside.all(rule => enabled.has(rule) and proposed.has(rule))
  })
}

test "a stamp keeps any prefix whole, and one that's cut short vouches for nothing" {
  prefix = each("a@0", "@", "7", "my logs/\"é\"")
  rules = [rule_named("r", prefix: prefix)]
  with_server(() => {
    forecast = forecast_of(rules, "prefix={prefix.percent_encode()}")
    stamp = stamp_of(forecast)
    cut = stamp.first_bytes(stamp.size - 1)
    expect_refusal(send_rules(rules, 0, cut), :forecast_outdated)

    wider = [Rule { ..rules[0], prefix: prefix.first_bytes(prefix.size - 1) }]
    expect_refusal(send_rules(wider, 0, stamp_of(forecast)), :forecast_too_narrow)
    expect send_rules(rules, 0, stamp_of(forecast)).status() == 200
  })
}

test "when memory is short, a stricter rule clears the logs that an earlier one scheduled" {
  month = rule_named("logs", age: 2_592_000, delete: 2_592_000)
  with_server(() => {
    for i in 0..100 { _ = upload("logs/{i.zero_pad(35)}") }
    enable([month])
    wait(30s)
    runtime.simulate_memory_shortage(true)
    enable([Rule { ..month, delete_after_seconds: 1, min_age_seconds: 0 }])
    expect becomes_true(5m, () => stored_ids() == [])
  })
}

// A few names of this size are more than a store that's short of memory lets a sweep schedule.
fn long_name(start: Str, number: Int) -> Text { "{start}{number}".pad_end(1024, 'n') }

// Ages are whole hours, so nothing falls due in the minutes that cleanup is given to catch up.
test "when memory is short, the server removes just what it forecast" (seed: u64) {
  set_time_limit(120s)
  var rng = random.new(seed)
  with_server(() => {
    enable(draw_rules(edit rng))
    for _ in 0..16 {
      name = long_name(drawn_prefixes[rng.below(3)], rng.below(3))
      _ = if rng.below(4) == 0 {
        delete(name)
      } else {
        upload("{name}?tag={["x", "y"][rng.below(2)]}")
      }
    }

    wait(3s)
    runtime.simulate_memory_shortage(true)
    enable(draw_rules(edit rng))
    entries = entries_of(member().get("/forecast"))
    for span in [10m, 1h, 1h, 2h] {
      wait(span)
      stored = stored_ids()
      for entry in entries {
        is_due = entry.removed_at is some(time) and time <= Clock.now()
        expect stored.any(id => entry.version == id) == not is_due
      }
    }
  })
}
