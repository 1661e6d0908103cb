import ./fixtures { rule_named }

test "a rule needs its prefix and all of its tags" {
  rule = rule_named("r", prefix: "logs", tags: ["a", "b"])
  expect rule.matches(each("logs", "logs/app", "logs2"), ["b", "c", "a"])
  expect not rule.matches(each("log", "Logs", "old/logs"), ["a", "b"])
  expect not rule.matches("logs", ["a"]) and not rule.matches("logs", [])
}

test "the longest age and the highest count can come from different rules" {
  rules = [
    rule_named("elsewhere", prefix: "x/", age: 99, newer: 99),
    rule_named("many", prefix: "logs/", age: 1, newer: 5),
    rule_named("old", prefix: "logs/", age: 9),
    rule_named("tie", prefix: "logs/", age: 9, newer: 5),
  ]

  expect strictest(rules, "logs/app", []) == Strictest { by_age: 2, by_count: 1 }
  expect strictest(rules, "exports/a", []) is none
  expect strictest([], "logs/app", []) is none
}
