import ./fixtures { at, content, rule_named }
import ./rule { Seconds }
import ./version { Tags }

data Write { at: Int, tags: Tags = [], is_delete: Bool = false }

fn history_of(writes: [Write]) -> List<Version> {
  oldest_first = List.filled_by(writes.size, i => Version {
    content: if writes[i].is_delete { none } else { content() },
    tags: writes[i].tags,
    created_at: at(writes[i].at),
    replaced_at: writes.get(i + 1).map(next => at(next.at)),
  })

  oldest_first.reversed()
}

// When each version is due, oldest first, with a dash for one that's kept.
fn dues(rules: [Rule], writes: [Write]) -> Text {
  fates = fates_of(rules, "file", history_of(writes)).reversed()
  fates.map(fate => if fate.due is some(due) { "{due.seconds()}" } else { "-" }).join(" ")
}

const four: List<Write> = [Write { at: 0 }, Write { at: 10 }, Write { at: 20 }, Write { at: 30 }]

test "age counts from replacement, and the current version stays" {
  expect dues([rule_named("r", age: 5)], four) == "15 25 35 -"
  expect dues([], four) == "- - - -"
  expect dues([rule_named("r")], []) == ""
}

test "the rule that keeps a version longer wins, in either order" {
  expect dues([rule_named("r", age: 5), rule_named("r", age: 100)], four) == "110 120 130 -"
  expect dues([rule_named("r", age: 100), rule_named("r", age: 5)], four) == "110 120 130 -"
  expect dues([rule_named("r", age: 100), rule_named("r", newer: 2)], four) == "110 120 - -"
}

test "a newer version that goes first, or at the same time, doesn't count" {
  writes = [Write { at: 0, tags: ["slow"] }, Write { at: 10, tags: ["fast"] }, Write { at: 20 }]
  slow = rule_named("r", tags: ["slow"], age: 100, newer: 2)
  expect dues([slow, rule_named("r", tags: ["fast"], age: 89)], writes) == "- 109 -"
  expect dues([slow, rule_named("r", tags: ["fast"], age: 90)], writes) == "- 110 -"
  expect dues([slow, rule_named("r", tags: ["fast"], age: 91)], writes) == "110 111 -"
}

test "a marker doesn't count as a newer version, but expires like one once it's replaced" {
  writes = [Write { at: 0 }, Write { at: 10, is_delete: true }, Write { at: 20 }]
  expect dues([rule_named("r", age: 5, newer: 2)], writes) == "- - -"
  expect dues([rule_named("r", age: 5, newer: 1)], writes) == "15 25 -"
}

test "the longest age fits" {
  expect dues([rule_named("r", age: 31_557_600_000)], four[..2]) == "31557600010 -"
}

test "removing the last version behind a marker removes the marker" {
  writes = [Write { at: 0, tags: ["hold"] }, Write { at: 10 }, Write { at: 20, is_delete: true }]
  expect dues([rule_named("r", age: 5)], writes) == "15 25 25"
  expect dues([rule_named("r", age: 5), rule_named("r", tags: ["hold"], age: 100)], writes)
    == "110 25 110"
  expect dues([rule_named("r", age: 5)], writes[2..]) == "20"
}

test "a marker stays if it hides a version that stays, or if no rule matches it" {
  writes = [Write { at: 0 }, Write { at: 10 }, Write { at: 20, is_delete: true }]
  expect dues([rule_named("r", age: 5, newer: 1)], writes) == "15 - -"
  expect dues([rule_named("r", tags: ["other"], age: 5)], writes[2..]) == "-"
}

test "a marker waits for the last of what it hides, even if the clock was set back" {
  writes = [Write { at: 0 }, Write { at: 100 }, Write { at: 20, is_delete: true }]
  expect dues([rule_named("r", age: 5)], writes) == "105 25 105"
}
