// What a forecast's stamp vouches for, and when it's refused.
import json
import random
import sim
import server/scenarios { Reply, kill, start, wait }
import ../fixtures { rule_named }
import ../main { with_server }
import ../rule { Rule }
import ./client {
  admin, current_revision, delete, download, edit_with, enable, entries_of, expect_refusal,
  forecast_of, is_deleted, member, reasons_in, send_rules, stamp_of, stored_ids, upload,
}
import ./drawn { draw_action, draw_rules, drawn_prefixes, expect_stored_as_in, perform }

with scenarios

test "without a stamp, a forecast only holds if the old rules remove nothing before it's enabled" {
  is_paused = each(true, false)
  proposed = [("x", 5, 2), ("y", 3, 2), ("z", 4, 0)].map(
    ((tag, hours, newer)) => rule_named(tag, tags: [tag], age: hours * 3600, newer: newer)
  )

  with_server(() => {
    for target in ["a?tag=x", "a?tag=y", "a?tag=z", "a"] { _ = upload(target) }
    enable([rule_named("old", tags: ["z"], age: 60)])
    if is_paused { enable([]) }
    forecast = forecast_of(proposed)
    kept = entries_of(forecast).filter(entry => entry.removed_at is none)
    expect kept.filter_map(entry => entry.version) == [1, 4]

    wait(2m)
    enable(proposed)
    wait(6h)
    expect stored_ids() == if is_paused { [1, 4] } else { [2, 4] }
  })
}

// Under these, version 1 is only kept if version 3 is still there when version 2's turn comes.
const new_rules: List<Rule> = [
  rule_named("x", tags: ["x"], age: 9, newer: 2),
  rule_named("y", tags: ["y"], age: 7, newer: 2),
  rule_named("z", tags: ["z"], age: 8),
]

// Enables a rule that removes version 3 in 3 seconds, and returns the stamp of a forecast.
fn forecast_ahead_of_old_rule() -> Text {
  for target in ["a?tag=x", "a?tag=y", "a?tag=z", "a"] { _ = upload(target) }
  enable([rule_named("old", tags: ["z"], age: 3)])
  forecast = forecast_of(new_rules)
  expect reasons_in(forecast) == "too_few_newer expired expired current"
  stamp_of(forecast)
}

test "rules that are enabled with their forecast's stamp remove what it named" {
  with_server(() => {
    expect send_rules(new_rules, 1, forecast_ahead_of_old_rule()).status() == 200
    wait(12s)
    expect stored_ids() == [1, 4]
  })
}

test "a forecast that the old rules overtook is refused, and a new one isn't" {
  with_server(() => {
    stamp = forecast_ahead_of_old_rule()
    wait(5s)
    expect_refusal(send_rules(new_rules, 1, stamp), :forecast_outdated)
    expect_refusal(send_rules(new_rules, 0, stamp), :rules_changed)
    wait(7s)
    expect current_revision() == 1 and stored_ids() == [1, 2, 4]

    fresh = forecast_of(new_rules)
    expect reasons_in(fresh) == "expired too_few_newer current"
    expect stamp_of(fresh) != stamp and send_rules(new_rules, 1, stamp_of(fresh)).status() == 200
    wait(3s)
    expect stored_ids() == [2, 4]
  })
}

test "a rule's delete outdates a forecast, and new rules only save a file before it" {
  is_in_time = each(true, false)
  with_server(() => {
    enable([rule_named("r", age: 100, delete: 3)])
    _ = upload("a")
    forecast = forecast_of([])
    expect forecast.text_at("entries.0.why.reason") == "current"
    stamp = stamp_of(forecast)
    if is_in_time {
      wait(1s)
      expect send_rules([], 1, stamp).status() == 200
      wait(5s)
      expect download("a").status() == 200
      return
    }

    wait(6s)
    kill()
    start([])
    expect_refusal(send_rules([], 1, stamp), :forecast_outdated)
    enable([])
    wait(5s)
    expect is_deleted("a") and stored_ids() == [1, 2]
    expect member().get("/versions").text_at("entries.1.deleted_by_rule") == "r"
  })
}

test "an outdated stamp stays so after a restart, and a stamp is a text or is left out" {
  with_server(() => {
    stamp = forecast_ahead_of_old_rule()
    wait(5s)
    kill()
    start([])
    for text in [stamp, "", "null"] {
      expect_refusal(send_rules(new_rules, 1, text), :forecast_outdated)
    }

    for other in ["null", "7", "1", "true", "[]"] {
      body = "\{\"revision\":1,\"rules\":{json.encode(new_rules)},\"stamp\":{other}}"
      expect admin().put("/rules", body).status() == 400
      expect admin().post("/forecast", body).status() == 400
    }

    expect admin().post("/forecast", `{"revision":null,"rules":[]}`).status() == 200
    expect current_revision() == 1
    enable(new_rules)
  })
}

test "writes, changes of rules, restarts and queries leave the stamp as it was" {
  with_server(() => {
    stamp = forecast_ahead_of_old_rule()
    narrow = stamp_of(member().get("/forecast?prefix=b"))
    enable([])
    _ = upload("b")
    _ = delete("b")
    wait(5s)
    kill()
    start([])
    var cursor = ""
    for i in 0..6 {
      page = member().get("/forecast?limit=1&cursor={cursor}")
      expect stamp_of(page) == stamp
      if i < 5 { cursor = page.text_at("next") } else { expect page.json_at("next") == "null" }
    }

    for (prefix, expected) in [("", stamp), ("b", narrow)] {
      proposed = member().post("/forecast?prefix={prefix}", edit_with(new_rules, 2, "stale"))
      expect stamp_of(proposed) == expected
    }

    expect send_rules(new_rules, 2, stamp).status() == 200
    wait(7s)
    expect stored_ids() == [1, 4, 5, 6]
  })
}

test "two forecasts of a prefix have the same stamp exactly if cleanup did nothing between them" (
  seed: u64,
) {
  set_time_limit(120s)
  var rng = random.new(seed)
  with_server(() => {
    var written = List<Int>(), markers = List<Int>(), seen = List<(Text, List<Int>, List<Int>)>()
    prefix = drawn_prefixes[rng.below(4)]
    enable(draw_rules(edit rng))
    for _ in 0..16 {
      if perform(draw_action(edit rng)) is some(id) { written.push(id) }
      wait(3s)
      stored = stored_ids()
      markers += stored.filter(id => not written.has(id) and not markers.has(id))
      gone = (written + markers).filter(id => not stored.has(id)).sorted()
      target = "/forecast?prefix={prefix}&limit={1 + rng.below(3)}"
      proposal = json.object().put("rules", draw_rules(edit rng)).finish()
      reply = if rng.below(2) == 0 { member().get(target) } else { member().post(target, proposal) }
      stamp = stamp_of(reply)
      for (earlier, markers_then, gone_then) in seen {
        expect (earlier == stamp) == (markers_then == markers and gone_then == gone)
      }

      seen.push((stamp, markers, gone))
    }
  })
}

test "whatever cleanup does after a forecast, its rules are refused or remove just what it named" (
  seed: u64,
) {
  set_time_limit(120s)
  var rng = random.new(seed)
  with_server(() => {
    enable(draw_rules(edit rng))
    for _ in 0..10 { _ = perform(draw_action(edit rng)) }
    wait(3s)
    proposed = draw_rules(edit rng)
    forecast = forecast_of(proposed)
    (entries, ids) = (entries_of(forecast), stored_ids())
    for _ in 0..rng.below(6) {
      action = draw_action(edit rng)
      if action is not :upload(_, _) | :delete(_) { _ = perform(action) }
    }

    wait(3s)
    is_overtaken = stored_ids() != ids
    enabled = admin().get("/rules")
    body = edit_with(proposed, enabled.int_at("revision"), stamp_of(forecast))
    reply = admin().put("/rules", body)
    if is_overtaken {
      expect_refusal(reply, :forecast_outdated)
      expect admin().get("/rules").body == enabled.body
    } else {
      expect reply.status() == 200
      wait(5h)
      expect expect_stored_as_in(entries).all(entry => entry.removed_at is none)
    }
  })
}

test "stamped rules that meet a removal are enabled before it, or refused after it" {
  with_server(() => {
    stamp = forecast_ahead_of_old_rule()
    status = simulate(only: [], () => {
      wait(2850ms + 5ms * Sim.below(40))
      send_rules(new_rules, 1, stamp).status()
    })

    wait(12s)
    expect (status, stored_ids()) == if status == 200 { (200, [1, 4]) } else { (409, [1, 2, 4]) }
  })
}

test "stamped rules that meet a rule's delete save the file, or are refused" {
  with_server(() => {
    enable([rule_named("r", age: 1000, delete: 3)])
    _ = upload("a")
    stamp = stamp_of(forecast_of([]))
    status = simulate(only: [], () => {
      wait(2900ms + 5ms * Sim.below(40))
      send_rules([], 1, stamp).status()
    })

    wait(5s)
    expect (status, stored_ids()) == if status == 200 { (200, [1]) } else { (409, [1, 2]) }
  })
}

test "a stamp only vouches for rules within its forecast's prefix" {
  query = each("prefix=logs/", "prefix=logs/&order=soonest")
  everywhere = rule_named("r")
  with_server(() => {
    for name in ["logs/a", "logs/a", "exports/a", "exports/a"] { _ = upload(name) }
    forecast = forecast_of([everywhere], query)
    for rule in [everywhere, Rule { ..everywhere, prefix: "logs" }] {
      expect_refusal(send_rules([rule], 0, stamp_of(forecast)), :forecast_too_narrow)
      kill()
      start([])
      expect_refusal(send_rules([rule], 0, stamp_of(forecast)), :forecast_too_narrow)
    }

    wait(3s)
    expect current_revision() == 0 and stored_ids() == [3, 4, 1, 2]
    expect send_rules([Rule { ..everywhere, prefix: "logs/" }], 0, stamp_of(forecast)).status()
      == 200
    wait(3s)
    expect stored_ids() == [3, 4, 2]
    expect_refusal(send_rules([everywhere], 0, stamp_of(forecast)), :rules_changed)
    expect_refusal(send_rules([everywhere], 1, stamp_of(forecast)), :forecast_outdated)
  })
}

test "outside a stamp's prefix, a rule may be reordered, but not dropped or changed" {
  all = rule_named("all", age: 1000)
  hold = rule_named("hold", prefix: "exports/", age: 5000)
  app = rule_named("app", prefix: "logs/app/", age: 10)
  with_server(() => {
    enable([all, hold])
    for forecast in [forecast_of([all], "prefix=logs/"), member().get("/forecast?prefix=logs/")] {
      expect_refusal(send_rules([all], 1, stamp_of(forecast)), :forecast_too_narrow)
      for changed in [Rule { ..hold, prefix: "logs/" }, Rule { ..hold, min_age_seconds: 1 }] {
        expect_refusal(send_rules([all, changed], 1, stamp_of(forecast)), :forecast_too_narrow)
      }
    }

    expect send_rules([hold, all, app], 1, stamp_of(forecast_of([all], "prefix=logs/"))).status()
      == 200
    expect send_rules([all, app], 2, stamp_of(forecast_of([all, app]))).status() == 200
  })
}

// When each version outside a prefix is to be deleted and removed, with a time that's past as
// `now`.
fn times_outside(prefix: Str, forecast: Reply, now: Moment) -> List<List<Moment?>> {
  entries_of(forecast).filter(entry => not entry.name.starts_with(prefix)).map(entry => {
    times: List<Moment?> = [entry.deletion?.at, entry.deletion?.marker_removed_at, entry.removed_at]
    times.map(time => time.map(due => max(due, now)))
  })
}

test "outside a forecast's prefix, rules enabled with its stamp change neither what goes nor when" (
  seed: u64,
) {
  set_time_limit(120s)
  var rng = random.new(seed)
  with_server(() => {
    enabled = draw_rules(edit rng)
    enable(enabled)
    for _ in 0..10 {
      action = draw_action(edit rng)
      if action is :upload(_, _) | :delete(_) { _ = perform(action) }
    }

    wait(3s)
    added = draw_rules(edit rng).map(rule => Rule { ..rule, name: "new {rule.name}" })
    var proposed = enabled.filter(_ => rng.below(4) > 0) + added.filter(_ => rng.below(2) == 0)
    rng.shuffle(edit proposed)

    prefix = drawn_prefixes[rng.below(4)]
    forecast = forecast_of(proposed, "prefix={prefix}&order={["name", "soonest"][rng.below(2)]}")
    (before, after) = (member().get("/forecast"), forecast_of(proposed))
    reply = send_rules(proposed, 1, stamp_of(forecast))
    if reply.status() == 200 {
      now = Clock.now()
      expect times_outside(prefix, after, now) == times_outside(prefix, before, now)
    } else {
      expect_refusal(reply, :forecast_too_narrow)
      expect member().get("/forecast").body == before.body
    }

    outside = (enabled + proposed).filter(rule => not rule.prefix.starts_with(prefix))
    expect (reply.status() == 200) == outside.all(rule => enabled.has(rule) and proposed.has(rule))
  })
}

test "a stamp keeps any prefix whole, and one that's cut short vouches for nothing" {
  prefix = each("a@0", "@", "7", "my logs/\"é\"")
  rules = [rule_named("r", prefix: prefix)]
  with_server(() => {
    forecast = forecast_of(rules, "prefix={prefix.percent_encode()}")
    stamp = stamp_of(forecast)
    cut = stamp.first_bytes(stamp.size - 1)
    expect_refusal(send_rules(rules, 0, cut), :forecast_outdated)

    wider = [Rule { ..rules[0], prefix: prefix.first_bytes(prefix.size - 1) }]
    expect_refusal(send_rules(wider, 0, stamp_of(forecast)), :forecast_too_narrow)
    expect send_rules(rules, 0, stamp_of(forecast)).status() == 200
  })
}

test "outside a stamp's prefix, a rule's name and the order of its tags can't change" {
  exports = rule_named("exports", prefix: "exports/", tags: ["a", "b"], age: 5000)
  with_server(() => {
    enable([exports])
    stamp = stamp_of(member().get("/forecast?prefix=logs/"))
    for changed in [Rule { ..exports, name: "renamed" }, Rule { ..exports, tags: ["b", "a"] }] {
      expect_refusal(send_rules([changed], 1, stamp), :forecast_too_narrow)
    }

    expect send_rules([exports], 1, stamp).status() == 200
  })
}
