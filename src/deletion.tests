import ./fixtures { at, content, rule_named }

fn file() -> Version { Version { content: content(), created_at: at(100) } }

test "the longest wait of the matching rules wins, and the first of equals is named" {
  rules = [
    rule_named("elsewhere", prefix: "x/", delete: 99),
    rule_named("short", delete: 1),
    rule_named("long", prefix: "logs/", delete: 9),
    rule_named("tie", prefix: "logs/", delete: 9),
    rule_named("hold", prefix: "y/"),
  ]

  expect deletion_of(rules, "logs/a", file()) == Deletion { at: at(109), rule: "long" }
  expect deletion_of(rules.reversed(), "logs/a", file()) == Deletion { at: at(109), rule: "tie" }
  expect overruling_keeper(rules, "logs/a", file()) is none
}

test "a matching rule with no wait keeps a file, and is named if another would delete it" {
  rules = [
    rule_named("all"),
    rule_named("logs", prefix: "logs/", delete: 1),
    rule_named("too", prefix: "logs/"),
  ]
  expect deletion_of(rules, each("logs/a", "other"), file()) is none
  expect overruling_keeper(rules, "logs/a", file()) == 0
  expect overruling_keeper(rules[1..], "logs/a", file()) == 1
  expect overruling_keeper(rules, "other", file()) is none
  expect overruling_keeper(rules, "logs/a", Version { ..file(), content: none }) is none
}

test "only a file's current content is deleted, and only under a rule that matches it" {
  rules = [rule_named("logs", prefix: "logs/", delete: 1)]
  expect deletion_of(rules, "other", file()) is none and deletion_of([], "logs/a", file()) is none
  expect deletion_of(rules, "logs/a", Version { ..file(), content: none }) is none
  expect deletion_of(rules, "logs/a", Version { ..file(), replaced_at: at(100) }) is none
}
