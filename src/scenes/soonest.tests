// Forecasts with `order=soonest`.
import server/scenarios { kill, start, wait }
import ../fixtures { rule_named }
import ../main { with_server }
import ../rule { Rule }
import ./client {
  delete, enable, expect_refusal, forecast_of, ids_in, member, stamp_of, time_at, upload,
}

with scenarios

// Under the rules that it returns, version 3 goes before version 1, and the other three are kept.
fn write_two_histories() -> List<Rule> {
  for name in ["a", "a", "b", "b", "c"] { _ = upload(name) }
  [rule_named("a", prefix: "a", age: 2000), rule_named("b", prefix: "b", age: 1000)]
}

test "soonest first, a forecast lists just what goes, with the same fates and stamp" {
  with_server(() => {
    rules = write_two_histories()
    soonest = forecast_of(rules, "order=soonest")
    expect ids_in(soonest) == [3, 1] and soonest.json_at("next") == "null"
    for by_name in [forecast_of(rules, "order=name"), forecast_of(rules)] {
      expect ids_in(by_name) == [1, 2, 3, 4, 5]
      expect by_name.json_at("entries.0") == soonest.json_at("entries.1")
      expect by_name.json_at("entries.2") == soonest.json_at("entries.0")
      expect stamp_of(by_name) == stamp_of(soonest)
    }
  })
}

test "an entry's time is that of its delete, if it has one" {
  logs = rule_named("logs", prefix: "logs/", age: 5000, delete: 1000)
  with_server(() => {
    for name in ["a", "a", "logs/x"] { _ = upload(name) }
    early = forecast_of([rule_named("a", prefix: "a", age: 2000), logs], "order=soonest")
    expect ids_in(early) == [3, 1]
    expect time_at(early, "entries.0.removed_at") > time_at(early, "entries.1.removed_at")

    late = [rule_named("a", prefix: "a", age: 2000), Rule { ..logs, delete_after_seconds: 3000 }]
    expect ids_in(forecast_of(late, "order=soonest")) == [1, 3]

    keeping = [rule_named("a", prefix: "a", age: 2000), Rule { ..logs, min_newer_versions: 1 }]
    kept = forecast_of(keeping, "order=soonest")
    expect ids_in(kept) == [3, 1] and kept.json_at("entries.0.removed_at") == "null"
  })
}

test "soonest first, a marker follows what it hides, by page, by prefix and under enabled rules" {
  rules = [rule_named("a", prefix: "a", age: 1000), rule_named("b", prefix: "b", age: 500)]
  with_server(() => {
    _ = upload("a")
    _ = delete("a")
    for _ in 0..2 { _ = upload("b") }
    whole = forecast_of(rules, "order=soonest")
    expect ids_in(whole) == [3, 1, 2]
    expect whole.text_at("entries.1.removed_at") == whole.text_at("entries.2.removed_at")

    first = forecast_of(rules, "order=soonest&limit=2")
    second = forecast_of(rules, "order=soonest&limit=2&cursor={first.text_at("next")}")
    expect ids_in(first) == [3, 1] and ids_in(second) == [2] and second.json_at("next") == "null"
    expect ids_in(forecast_of(rules, "order=soonest&prefix=a")) == [1, 2]

    enable(rules)
    expect member().get("/forecast?order=soonest").body == whole.body
  })
}

test "soonest first, a forecast that takes nothing is empty" {
  held: List<Rule> = [
    rule_named("r", age: 100, delete: 100),
    rule_named("hold", tags: ["hold"], newer: 5),
  ]

  with_server(() => {
    for _ in 0..2 { _ = upload("a?tag=hold") }
    for rules in [held, []] {
      reply = forecast_of(rules, "order=soonest")
      expect reply.status() == 200 and ids_in(reply) == [] and reply.json_at("next") == "null"
      expect stamp_of(reply) == stamp_of(forecast_of(rules, "order=name"))
    }
  })
}

test "a forecast refuses any other order, and a listing refuses every order" {
  with_server(() => {
    for query in ["order=time", "order=Soonest", "order=", "order", "order=name&order=soonest"] {
      for reply in [member().get("/forecast?{query}"), forecast_of([], query)] {
        expect reply.status() == 400 and reply.text_at("field") == "order"
      }
    }

    expect_refusal(member().get("/versions?order=name"), :unknown_parameter, "order")
    expect_refusal(member().get("/objects?order=soonest"), :unknown_parameter, "order")
  })
}

test "a cursor from the other order or another prefix gives the first page" {
  with_server(() => {
    rules = write_two_histories()
    by_name = forecast_of(rules, "order=name&limit=2").text_at("next")
    soonest = forecast_of(rules, "order=soonest&limit=1").text_at("next")
    for cursor in [by_name, soonest.first_bytes(soonest.size - 1), "{soonest}AA", "%00"] {
      expect ids_in(forecast_of(rules, "order=soonest&cursor={cursor}")) == [3, 1]
    }

    expect ids_in(forecast_of(rules, "order=name&cursor={soonest}")) == [1, 2, 3, 4, 5]
    expect ids_in(member().get("/versions?cursor={soonest}")) == [1, 2, 3, 4, 5]
    expect ids_in(forecast_of(rules, "order=soonest&prefix=b&cursor={soonest}")) == [3]
    expect ids_in(forecast_of(rules, "order=soonest&cursor={soonest}")) == [1]
  })
}

test "overdue entries come by name, and one that falls due between pages isn't skipped" {
  rules = [
    rule_named("a", prefix: "a", age: 90),
    rule_named("b", prefix: "b", age: 60),
    rule_named("y", prefix: "y", age: 2),
    rule_named("z", prefix: "z", age: 1),
  ]
  with_server(() => {
    for name in ["a", "a", "b", "b", "y", "y", "z", "z"] { _ = upload(name) }
    wait(10s)
    first = forecast_of(rules, "order=soonest&limit=1")
    expect ids_in(first) == [5]

    kill()
    wait(2m)
    start([])
    before = Clock.now()
    second = forecast_of(rules, "order=soonest&cursor={first.text_at("next")}")
    expect ids_in(second) == [1, 3, 7] and second.json_at("next") == "null"
    for i in 0..3 {
      expect before <= time_at(second, "entries.{i}.removed_at") <= Clock.now()
    }
  })
}

test "soonest first, a cursor can be sent back with the longest name and prefix" {
  name = `"`.repeat(1024).percent_encode()
  rules = [rule_named("r", age: 31_557_600_000, delete: 31_557_600_000)]
  with_server(() => {
    for _ in 0..3 { _ = upload(name) }
    var cursor = ""
    for id in 1..=3 {
      page = forecast_of(rules, "order=soonest&limit=1&prefix={name}&cursor={cursor}")
      expect ids_in(page) == [id]
      if id < 3 { cursor = page.text_at("next") } else { expect page.json_at("next") == "null" }
    }
  })
}

test "soonest first, a file that a rule deletes between pages comes again, under another stamp" {
  with_server(() => {
    for name in ["logs/a", "logs/b"] { _ = upload(name) }
    enable([rule_named("r", age: 1000, delete: 2)])
    first = member().get("/forecast?order=soonest&limit=1")
    expect ids_in(first) == [1] and first.json_at("entries.0.deletion") != "null"

    wait(4s)
    second = member().get("/forecast?order=soonest&limit=1&cursor={first.text_at("next")}")
    expect ids_in(second) == [1] and second.json_at("entries.0.deletion") == "null"
    expect stamp_of(second) != stamp_of(first)
  })
}

test "soonest first, a cursor goes on from the same time under other rules" {
  with_server(() => {
    for name in ["a", "a", "b", "b", "c", "c"] { _ = upload(name) }
    first = forecast_of([rule_named("r", age: 5000)], "order=soonest&limit=1")
    expect ids_in(first) == [1]

    pages: List<(Int, List<Int>)> = [(5000, [3, 5]), (9000, [1, 3, 5]), (10, [])]
    for (age, ids) in pages {
      page =
        forecast_of([rule_named("r", age: age)], "order=soonest&cursor={first.text_at("next")}")
      expect ids_in(page) == ids and page.json_at("next") == "null"
    }
  })
}
