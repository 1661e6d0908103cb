// Cleanup removes what the forecast named, when it said.
import random
import sim
import server/scenarios {
  becomes_true, count_files_containing, day, kill, move_clock, power_loss, start, wait,
}
import ../fixtures { rule_named }
import ../main { with_server }
import ./client {
  Forecasted, admin, delete, download, enable, entries_of, keep_for, member, overlapping_rules,
  stored_ids, upload, write_sample_files,
}
import ./drawn { draw_action, draw_rules, drawn_names, expect_stored_as_in }

with scenarios

test "cleanup removes what the forecast named, when it said, and frees the content" {
  with_server(() => {
    write_sample_files()
    _ = admin().put("/rules", overlapping_rules)
    wait(day - 2s)
    expect stored_ids().size == 8
    wait(3s)
    expect stored_ids() == [1, 3, 5, 6, 7, 8]
    wait(day * 2 - 4s)
    expect download("logs/app?version=1").body == "an audited log"
    expect count_files_containing("an audited log") == 1
    wait(4s)
    expect stored_ids() == [5, 6, 7, 8] and download("logs/app?version=1").status() == 404
    wait(day * 30)
    expect stored_ids() == [5, 6, 7, 8] and count_files_containing("an audited log") == 0
    expect upload("logs/app").int_at("version") == 9
  })
}

// Version 1 goes after a day, while version 2 still counts for it. Judged together at some later
// time, it would be kept.
const racing_rules = """
  \{"revision": 0, "rules": [
    \{"name": "x", "prefix": "", "tags": ["x"], "min_age_seconds": 86400, "min_newer_versions": 2},
    \{"name": "y", "prefix": "", "tags": ["y"], "min_age_seconds": 172800}
  ]}
  """

test "a forecast holds if the rules are enabled late, or the server is down for days" {
  is_enabled_late = each(true, false)
  with_server(() => {
    for target in ["a?tag=x", "a?tag=y", "a"] { _ = upload(target) }
    forecast = admin().post("/forecast", racing_rules)
    for i in 0..2 {
      expect forecast.text_at("entries.{i}.why.reason") == "expired"
    }

    if not is_enabled_late { _ = admin().put("/rules", racing_rules) }
    power_loss()
    wait(day * 5)
    start([])
    if is_enabled_late { _ = admin().put("/rules", racing_rules) }
    wait(3s)
    expect stored_ids() == [3]
  })
}

test "the longest age and the highest count keep a version, and don't stop other cleanup" {
  with_server(() => {
    for name in ["age", "age", "count", "count", "other", "other"] { _ = upload(name) }
    enable([
      rule_named("all"),
      rule_named("age", prefix: "age", age: 31_557_600_000),
      rule_named("count", prefix: "count", newer: 1 << 56),
    ])

    expect member().get("/forecast").text_at("entries.0.removed_at").starts_with("3027-")
    wait(day)
    expect stored_ids() == [1, 2, 3, 4, 6]
  })
}

test "removing a version leaves another that has the same content" {
  with_server(() => {
    keep_for(0s)
    for name in ["a", "a", "b"] { _ = upload(name, "the same") }
    _ = delete("b")
    wait(day * 2)
    expect stored_ids() == [2] and download("a").body == "the same"
  })
}

test "a write lets an older version go" {
  with_server(() => {
    keep_for(0s, newer: 2)
    for _ in 0..2 { _ = upload("a") }
    wait(5s)
    expect stored_ids() == [1, 2]
    _ = upload("a")
    wait(2s)
    expect stored_ids() == [2, 3]
  })
}

test "cleanup reaches the files under every rule's prefix, written before the rules or after" {
  is_enabled_first = each(true, false)
  rules = ["logs/", "exports/"].map(prefix => rule_named(prefix, prefix: prefix, age: 60))
  with_server(() => {
    if is_enabled_first { enable(rules) }
    wait(5s)
    for name in ["exports/a", "exports/a", "logs/a", "logs/a", "other", "other"] {
      _ = upload(name)
    }

    if not is_enabled_first { enable(rules) }
    wait(62s)
    expect stored_ids() == [2, 4, 5, 6]
  })
}

test "a file that's deleted once the rules are enabled is cleaned up" {
  with_server(() => {
    _ = upload("a")
    keep_for(60s)
    wait(5s)  // The sweep is over, so only the delete can ask for a review.
    _ = delete("a")
    wait(58s)
    expect stored_ids() == [1, 2]
    wait(4s)
    expect stored_ids() == []
  })
}

test "changing the rules puts off a planned removal, or brings it forward" {
  with_server(() => {
    keep_for(10s)
    for _ in 0..2 { _ = upload("a") }
    wait(5s)
    keep_for(day)
    wait(20s)
    expect stored_ids() == [1, 2]
    keep_for(10s)
    wait(3s)
    expect stored_ids() == [2]
  })
}

test "an upload that meets the cleanup of its deleted name is kept" {
  with_server(() => {
    keep_for(0s)
    _ = upload("a")
    simulate(only: [], () => {
      _ = delete("a")
      wait(900ms + 10ms * Sim.below(20))
      expect upload("a", "again").status() == 201
    })

    wait(5s)
    expect stored_ids() == [3] and download("a").body == "again"
  })
}

test "rules that meet a removal either save the version, or find it gone" {
  with_server(() => {
    keep_for(0s)
    _ = upload("a")
    simulate(only: [], () => {
      _ = upload("a")
      wait(900ms + 10ms * Sim.below(20))
      keep_for(day)
    })

    left = stored_ids()
    wait(3s)  // Long enough for a review that was planned under the old rules.
    expect stored_ids() == left and (left == [1, 2] or left == [2])
  })
}

test "whatever fails during cleanup, it ends as the forecast said" {
  with_server(() => {
    write_sample_files()
    move_clock(day * 4)
    expect admin().put("/rules", overlapping_rules).status() == 200
    simulate(() => wait(3s))
    expect becomes_true(2m, () => stored_ids() == [5, 6, 7, 8])
    expect download("logs/db?version=5").body == "some text"
  })
}

test "a clock that's set back doesn't reorder a history, or remove a version early" {
  with_server(() => {
    keep_for(1h)
    for _ in 0..2 { _ = upload("a") }
    move_clock(-day)
    _ = upload("a", "newest")
    wait(2h)
    expect stored_ids() == [1, 3] and download("a").body == "newest"
    wait(day)
    expect stored_ids() == [3]
  })
}

// Lets `span` pass with no writes, and returns the versions that are left. A file that the forecast
// has deleted by then is taken out of `shown`.
fn expect_forecast_holds_for(span: Duration, edit shown: Map<Text, Text>) -> List<Forecasted> {
  entries = entries_of(member().get("/forecast"))
  wait(span)
  for entry in entries {
    if entry.deletion is some(deletion) and deletion.at <= Clock.now() {
      expect shown.swap_remove(entry.name) is not none
    }
  }

  expect_stored_as_in(entries)
}

// Only the server's own jobs clean up here, so this also covers which files they look at, and when.
// Ages are whole hours, so nothing falls due in the seconds that they're given to catch up.
test "after any writes and changes of rules, the server removes just what it forecast" (seed: u64) {
  set_time_limit(120s)
  var rng = random.new(seed)
  with_server(() => {
    var shown = Map<Text, Text>(), bodies = Map<Int, Text>()
    enable(draw_rules(edit rng))
    for step in 0..16 {
      var span = 3s
      match draw_action(edit rng) {
        :upload(name, tag) => {
          shown[name] = "text {step}"
          bodies[upload("{name}?tag={tag}", "text {step}").int_at("version")] = "text {step}"
        }
        :delete(name) => expect delete(name).status()
          == if shown.swap_remove(name) is none { 404 } else { 200 }
        :enable(rules) => enable(rules)
        :wait_an_hour => span += 1h
        :crash => {
          kill()
          start([])
        }
      }

      _ = expect_forecast_holds_for(span, edit shown)
      for name in drawn_names {
        reply = download(name)
        match shown.get(name) {
          some(text) => expect reply.body == text
          none => expect reply.status() == 404
        }
      }
    }

    for entry in expect_forecast_holds_for(5h, edit shown) {
      expect entry.removed_at is none
      if entry.version is some(id) and bodies.get(id) is some(text) {
        expect download("{entry.name}?version={id}").body == text
      }
    }
  })
}

test "a held version counts as newer, so a hold can let an older one go" {
  is_held = each(false, true)
  rules = [rule_named("x", tags: ["x"], age: 6, newer: 2), rule_named("y", tags: ["y"], age: 4)]
  hold = rule_named("hold", tags: ["y"], age: 31_536_000_000)
  with_server(() => {
    for target in ["a?tag=x", "a?tag=y", "a"] { _ = upload(target) }
    if is_held { enable(rules + [hold]) } else { enable(rules) }
    expect member().get("/forecast").text_at("entries.0.why.reason")
      == if is_held { "expired" } else { "too_few_newer" }
    wait(10s)
    expect stored_ids() == if is_held { [2, 3] } else { [1, 3] }
  })
}
