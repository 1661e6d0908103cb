test "a rule needs its prefix and all of its tags" {
  rule = Rule { name: "r", prefix: "logs", tags: ["a", "b"], min_age_seconds: 0 }
  expect rule.matches(each("logs", "logs/app", "logs2"), ["b", "c", "a"])
  expect not rule.matches(each("log", "Logs", "old/logs"), ["a", "b"])
  expect not rule.matches("logs", ["a"]) and not rule.matches("logs", [])
}

test "the longest age and the highest count can come from different rules" {
  rules = [
    Rule { name: "elsewhere", prefix: "x/", min_age_seconds: 99, min_newer_versions: 99 },
    Rule { name: "many", prefix: "logs/", min_age_seconds: 1, min_newer_versions: 5 },
    Rule { name: "old", prefix: "logs/", min_age_seconds: 9 },
    Rule { name: "tie", prefix: "logs/", min_age_seconds: 9, min_newer_versions: 5 },
  ]

  expect strictest(rules, "logs/app", []) == Strictest { by_age: 2, by_count: 1 }
  expect strictest(rules, "exports/a", []) is none
  expect strictest([], "logs/app", []) is none
}
