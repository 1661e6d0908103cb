// Rules that delete old files.
import sim
import server/scenarios { Reply, becomes_true, day, move_clock, wait }
import ../fixtures { rule_named }
import ../main { with_server }
import ../rule { Rule }
import ./client {
  delete, download, enable, forecast_of, is_deleted, member, send_rules, stamp_of, stored_ids,
  time_at, upload,
}

with scenarios

// How long after its upload a forecast's entry has the time in `field`.
fn time_until(forecast: Reply, entry: Int, field: Str) -> Duration {
  time_at(forecast, "entries.{entry}.{field}") - time_at(forecast, "entries.{entry}.created_at")
}

test "a rule deletes an old file, and then removes it and its marker, as the forecast said" {
  rules = [rule_named("logs", prefix: "logs/", age: 6, delete: 3)]
  with_server(() => {
    for name in ["logs/a", "exports/b"] { expect upload(name).json_at("deleted_by_rule") == "null" }

    first = forecast_of(rules)
    expect first.int_at("entries.size") == 2 and first.json_at("entries.0.deletion") == "null"
    expect first.text_at("entries.0.why.reason") == "current"
    expect first.text_at("entries.1.deletion.rule") == "logs"
    expect time_until(first, 1, "deletion.at") == 3s
    expect time_until(first, 1, "removed_at") == 9s
    expect time_until(first, 1, "deletion.marker_removed_at") == 9s
    expect first.json_at("entries.1.replaced_at") == "null"
    expect first.text_at("entries.1.why.reason") == "expired"
    expect first.text_at("entries.1.why.text")
      == "Rule 'logs' deletes the file 3 seconds after this version was written. "
        + "Rule 'logs' keeps it for 6 seconds after it was replaced, and no rule keeps it longer."

    enable(rules)
    wait(2s)
    expect download("logs/a").status() == 200
    wait(4s)
    expect is_deleted("logs/a") and download("logs/a?version=1").status() == 200
    listed = member().get("/objects")
    expect listed.int_at("entries.size") == 1 and listed.text_at("entries.0.name") == "exports/b"

    second = member().get("/forecast")
    expect second.int_at("entries.2.version") == 3
    expect second.text_at("entries.2.deleted_by_rule") == "logs"
    expect second.json_at("entries.1.deleted_by_rule") == "null"
    expect second.text_at("entries.2.why.reason") == "hides_nothing"
    for path in ["entries.1.replaced_at", "entries.2.created_at"] {
      expect second.text_at(path) == first.text_at("entries.1.deletion.at")
    }

    for i in 0..3 { expect second.json_at("entries.{i}.deletion") == "null" }
    for i in 1..3 {
      expect second.text_at("entries.{i}.removed_at") == first.text_at("entries.1.removed_at")
    }

    wait(6s)
    expect stored_ids() == [2]
  })
}

test "the longest wait wins, and a matching rule with none keeps a file current" {
  with_server(() => {
    for target in ["logs/a", "logs/b?tag=slow", "logs/c?tag=slow&tag=audit", "other?tag=audit"] {
      _ = upload(target)
    }

    enable([
      rule_named("logs", prefix: "logs/", delete: 2),
      rule_named("slow", tags: ["slow"], delete: 7),
      rule_named("audit", tags: ["audit"]),
    ])

    forecast = member().get("/forecast")
    for i, (rule, after) in [("logs", 2s), ("slow", 7s)] {
      expect forecast.text_at("entries.{i}.deletion.rule") == rule
      expect time_until(forecast, i, "deletion.at") == after
    }

    for (i, rules) in [(2, `["audit"]`), (3, "[]")] {
      expect forecast.text_at("entries.{i}.why.reason") == "current"
      expect forecast.json_at("entries.{i}.why.rules") == rules
      expect forecast.json_at("entries.{i}.deletion") == "null"
    }

    wait(5s)
    expect stored_ids() == [2, 3, 4] and download("logs/b").status() == 200
    wait(5s)
    expect stored_ids() == [3, 4]
    for name in ["logs/c", "other"] { expect download(name).status() == 200 }
  })
}

test "an upload starts the wait again, and a deleted file gets no second marker" {
  with_server(() => {
    enable([rule_named("r", age: 100, delete: 6)])
    for name in ["a", "b"] { _ = upload(name) }
    expect delete("b").json_at("deleted_by_rule") == "null"
    wait(4s)
    second = upload("a")
    wait(5s)
    expect download("a").status() == 200 and stored_ids() == [1, 4, 2, 3]
    wait(4s)
    expect is_deleted("a") and stored_ids() == [1, 4, 5, 2, 3]
    expect upload("a", "third").status() == 201 and download("a").body == "third"

    versions = member().get("/versions")
    expect time_at(versions, "entries.2.created_at") == time_at(second, "created_at") + 6s
    expect versions.text_at("entries.2.deleted_by_rule") == "r"
    expect versions.json_at("entries.5.deleted_by_rule") == "null"
  })
}

test "a rule that needs newer versions keeps the last of a file that it deletes" {
  with_server(() => {
    for _ in 0..3 { _ = upload("a") }
    enable([rule_named("r", age: 1, newer: 2, delete: 2)])
    forecast = member().get("/forecast")
    for i, reason in ["expired", "too_few_newer", "too_few_newer"] {
      expect forecast.text_at("entries.{i}.why.reason") == reason
      expect (forecast.json_at("entries.{i}.deletion") == "null") == (i < 2)
    }

    expect forecast.json_at("entries.2.deletion.marker_removed_at") == "null"
    wait(6s)
    expect is_deleted("a") and stored_ids() == [2, 3, 4]
  })
}

test "a deleted version stops counting as newer when it's due, even under rules enabled late" {
  age = each(1, 5)
  rules = [
    rule_named("x", tags: ["x"], age: 4, newer: 1),
    rule_named("y", tags: ["y"], age: age, delete: 1),
  ]

  with_server(() => {
    _ = upload("a?tag=x")
    second = upload("a?tag=y")
    forecast = forecast_of(rules)
    expect forecast.text_at("entries.1.why.reason") == "expired"
    expect time_until(forecast, 1, "removed_at") == 1s + 1s * age
    expect forecast.text_at("entries.0.why.reason")
      == if age == 1 { "too_few_newer" } else { "expired" }
    expect forecast.json_at("entries.1.deletion.marker_removed_at")
      == if age == 1 { "null" } else { forecast.json_at("entries.1.removed_at") }

    wait(7s)
    before = Clock.now()
    late = forecast_of(rules)
    expect time_at(late, "entries.1.deletion.at") == time_at(late, "entries.1.removed_at")
    expect before <= time_at(late, "entries.1.deletion.at") <= Clock.now()

    expect send_rules(rules, 0, stamp_of(forecast)).status() == 200
    wait(3s)
    if age == 5 {
      expect stored_ids() == []
      return
    }

    versions = member().get("/versions")
    expect stored_ids() == [1, 3] and versions.json_at("entries.1.tags") == `["y"]`
    expect time_at(versions, "entries.1.created_at") == time_at(second, "created_at") + 1s
  })
}

test "the longest wait and the longest age add up, and leave the file as it is" {
  rules = [rule_named("r", age: 31_557_600_000, delete: 31_557_600_000)]
  with_server(() => {
    _ = upload("a")
    forecast = forecast_of(rules)
    expect time_until(forecast, 0, "deletion.at") == 1s * 31_557_600_000
    expect time_until(forecast, 0, "removed_at") == 2s * 31_557_600_000
    enable(rules)
    wait(day)
    expect download("a").status() == 200
  })
}

test "an upload that meets a rule's delete is current, whichever comes first" {
  with_server(() => {
    enable([rule_named("r", age: 1000, delete: 3)])
    _ = upload("a")
    simulate(only: [], () => {
      wait(2900ms + 5ms * Sim.below(40))
      expect upload("a", "again").status() == 201
    })

    wait(2s)  // The new version's own wait is 3.
    expect download("a").body == "again" and download("a?version=1").status() == 200
  })
}

test "a caller's delete that meets a rule's leaves one marker" {
  with_server(() => {
    enable([rule_named("r", age: 1000, delete: 3)])
    _ = upload("a")
    status = simulate(only: [], () => {
      wait(2900ms + 5ms * Sim.below(40))
      delete("a").status()
    })

    wait(5s)
    by_rule = member().get("/versions").json_at("entries.1.deleted_by_rule")
    expect stored_ids() == [1, 2]
    expect (status, by_rule) == if status == 200 { (200, "null") } else { (404, `"r"`) }
  })
}

test "whatever fails while files are deleted, each gets one marker, dated when it was due" {
  with_server(() => {
    kept = upload("kept?tag=last")
    _ = upload("gone")
    move_clock(day * 4)
    last = rule_named("last", tags: ["last"], newer: 1, delete: 120)
    enable([rule_named("r", age: 60, delete: 60), last])
    simulate(() => wait(3s))
    expect becomes_true(2m, () => stored_ids().size == 2 and is_deleted("kept"))
    expect time_at(member().get("/versions"), "entries.1.created_at")
      == time_at(kept, "created_at") + 2m
    expect download("kept?version=1").status() == 200 and download("gone").status() == 404
  })
}

test "a clock that's set back puts a delete off" {
  with_server(() => {
    enable([rule_named("r", delete: 3600)])
    _ = upload("a")
    move_clock(-day)
    wait(day)
    expect download("a").status() == 200
    wait(2h)
    expect stored_ids() == []
  })
}

test "both waits run while a file is held, so lifting the hold can take it at once" {
  clear = rule_named("clear", age: 3, delete: 1)
  with_server(() => {
    _ = upload("a")
    enable([clear, rule_named("hold", age: 31_536_000_000)])
    wait(5s)
    expect download("a").status() == 200
    enable([clear])
    expect becomes_true(3s, () => stored_ids() == [])
  })
}
