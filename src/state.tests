// Most of these tests try changes against `State.rules`, and break a rule on purpose, so that it's
// noticed if the rule is weakened. Those at the end check limits, and measure memory and work.
import random
import runtime
import tasks
import ./fixtures { at, content, rule_named }
import ./forecast { page_by_name }
import ./listings { PageQuery }
import ./rule { Lifetime, Rule, RuleName, Seconds }

// "a" has the versions 1 and 2. "b" has version 3, behind the marker 4.
fn sample() -> State {
  var state = State {}
  _ = state.upload("a", content(), [], at(1))
  _ = state.upload("a", content(), [], at(2))
  _ = state.upload("b", content(), [], at(3))
  _ = state.delete("b", at(4))
  state
}

fn allows(before: State, change: fn(edit State), role: Int = 0) -> Bool {
  var after = copy before, tx = saved_state.fake_tx("", at(10), role)
  change(edit after)
  saved_state.run_rules(before, after, edit tx)
  tx.broken_rule is none
}

test "an id is never reused" {
  expect allows(sample(), state => { _ = state.delete("a", at(10)) })
  expect not allows(sample(), state => { state.last_id = 3 })
  expect not allows(sample(), state => state.versions.insert(("c", 4), Version {
    content: none,
    created_at: at(10),
  }))

  // The stamp's rule objects to those too, but not to these.
  expect not allows(sample(), state => {
    state.last_id += 1
    state.versions.insert(("c", 4), Version { content: none, created_at: at(10) })
  })

  expect not allows(sample_under_rules([0]), state => {
    _ = state.versions.remove_range(:under("b"))
    state.last_id = 3
  })
}

test "a version only changes by being replaced, once" {
  expect not allows(sample(), state => {
    _ = state.versions.update(("a", 2), version => { version.content = content("forged") })
  })

  expect not allows(sample(), state => {
    _ = state.versions.update(("a", 1), version => { version.replaced_at = at(0) })
  })

  // No other rule objects to this one.
  expect not allows(sample(), state => state.mark_replaced("a", 1, at(10)))
}

fn State.insert_next(edit self, name: Str, created_at: Moment, replaced_at: Moment? = none) {
  @last_id += 1
  @versions.insert((name, @last_id), Version { content: content(), created_at, replaced_at })
}

fn State.mark_replaced(edit self, name: Str, id: VersionId, time: Moment) {
  _ = @versions.update((name, id), version => { version.replaced_at = time })
}

test "a name's newest version is its only current one" {
  expect allows(sample(), state => state.insert_next("c", at(10)))
  expect not allows(sample(), state => state.insert_next(each("a", "b"), at(10)))
  expect not allows(sample(), state => state.insert_next("c", at(10), replaced_at: at(10)))
  expect not allows(sample(), state => state.mark_replaced("a", 2, at(10)))
  expect not allows(sample(), state => {
    for _ in 0..2 { state.insert_next("c", at(10)) }
  })
}

test "a version has the times of its write, and of the next" {
  (created, replaced) = (each(2, 10, 11), each(2, 10, 11))
  is_allowed = allows(sample(), state => {
    state.mark_replaced("a", 2, at(replaced))
    state.insert_next("a", at(created))
  })

  expect is_allowed == (created == 10 and replaced == 10)
}

test "one change may write a name twice" {
  expect allows(sample(), state => {
    _ = state.upload("a", content(), [], at(10))
    _ = state.delete("a", at(10))
  })
}

test "nothing is removed without a rule" {
  expect not allows(sample(), state => state.versions.remove(("a", 1)))
}

test "only an administrator changes the rules" {
  expect not allows(sample(), state => state.enable([], at(10)))
  expect allows(sample(), state => state.enable([], at(10)), admin_role)
}

test "each change to the rules takes the next revision" {
  revision = each(0, 1, 2, 3)
  is_allowed = allows(sample_under_rules([0]), state => {
    state.enable([], at(10))
    state.policy.revision = revision
  }, admin_role)

  expect is_allowed == (revision == 2)
}

test "some name starts with each new rule's prefix, but a stored rule that has none still runs" {
  unmatched = [rule_named("hold", prefix: "/logs/", age: 1000)]
  expect not allows(sample(), state => state.enable(unmatched, at(10)), admin_role)

  var stored = sample()
  stored.enable(unmatched + [rule_named("all")], at(5))
  expect allows(stored, state => { expect state.clean("a", at(10), 5).removed == 1 })
  expect allows(stored, state => state.enable([], at(10)), admin_role)
}

test "new rules start a sweep of every file" {
  expect not allows(sample(), state => { state.policy.revision += 1 }, admin_role)
}

test "a write that may need cleanup gets a review" {
  (name, planned) = (each("a", "b"), each(11, 12))
  is_allowed = allows(sample_under_rules([0]), state => {
    _ = state.upload(name, content(), [], at(10))
    state.schedule.reviews.put(name, at(planned))
  })

  expect is_allowed == (planned == 11)
  expect not allows(sample_under_rules([0]), state => {
    _ = state.delete("a", at(10))
    state.schedule.reviews.remove("a")
  })
}

fn sample_under_rules(ages: [Seconds]) -> State {
  var state = sample()
  state.enable(ages.map(age => rule_named("{age}", age: age)), at(5))
  state
}

test "a version isn't removed until it's old enough for every rule" {
  expect allows(sample_under_rules([0, 8]), state => state.versions.remove(("a", 1)))
  expect not allows(sample_under_rules([0, 9]), state => state.versions.remove(("a", 1)))
}

test "a version isn't removed even a moment before it was replaced" {
  var before = sample_under_rules([0])
  _ = before.upload("a", content(), [], at(10) + 1ms)
  expect not allows(before, state => state.versions.remove(("a", 2)))
}

// "a" has the versions 1 to 4, which were written a second apart, and 2 is a marker. Version 1
// needs `newer` newer ones, and is old enough at the second 5. Version 3 is at `third_due`.
fn sample_with_counts(newer: Size, third_due: Int) -> State {
  var state = State {}
  _ = state.upload("a", content(), ["first"], at(1))
  _ = state.delete("a", at(2))
  _ = state.upload("a", content(), ["third"], at(3))
  _ = state.upload("a", content(), [], at(4))
  for _ in 0..3 { _ = state.upload("a/b", content(), [], at(4)) }
  rules = [
    rule_named("count", tags: ["first"], newer: newer),
    rule_named("age", tags: ["first"], age: 3),
    rule_named("third", tags: ["third"], age: third_due - 4),
  ]

  state.enable(rules, at(4))
  state
}

test "a version isn't removed with too few newer ones, which markers and other files aren't" {
  expect allows(sample_with_counts(2, 9), state => state.versions.remove(("a", 1)))
  expect not allows(sample_with_counts(3, 9), state => state.versions.remove(("a", 1)))
}

test "a newer version that goes in the same change only counts if its turn came later" {
  third_due = each(4, 5, 6)
  is_allowed = allows(sample_with_counts(2, third_due), state => {
    for id in [1, 3] { state.versions.remove(("a", id)) }
  })

  expect is_allowed == (third_due == 6)
  expect not allows(sample_with_counts(3, third_due), state => {
    for id in [1, 2, 3] { state.versions.remove(("a", id)) }
  })
}

test "a marker doesn't count as a newer version, even if it goes later in the same change" {
  var before = State {}
  _ = before.upload("a", content(), ["counted"], at(0))
  _ = before.upload("a", content(), [], at(1))
  _ = before.delete("a", at(2))
  _ = before.upload("a", content(), [], at(3))
  newer = each(2, 3)
  rules = [rule_named("all"), rule_named("count", tags: ["counted"], newer: newer)]

  before.enable(rules, at(3))
  is_allowed = allows(before, state => {
    for id in [1, 2, 3] { state.versions.remove(("a", id)) }
  })

  expect is_allowed == (newer == 2)
}

test "an older version doesn't count as a newer one" {
  var before = State {}
  for tag in ["old", "old", "counted", "new"] { _ = before.upload("a", content(), [tag], at(0)) }
  rules = [
    rule_named("old", tags: ["old"], age: 5),
    rule_named("count", tags: ["counted"], newer: 2),
  ]

  before.enable(rules, at(0))
  expect not allows(before, state => {
    for id in [2, 3] { state.versions.remove(("a", id)) }
  })
}

test "a removal never changes what a name shows" {
  before = sample_under_rules([0])
  expect not allows(before, state => state.versions.remove(("b", 4)))
  expect not allows(before, state => { _ = state.versions.remove_range(:under("a")) })
  expect allows(before, state => { _ = state.versions.remove_range(:under("b")) })
}

// The stamp counts on each id being given to one version.
fn State.give_an_id_twice(edit self) {
  @insert_next("c", at(10))
  @last_id -= 1
  @insert_next("d", at(10))
}

test "every removal moves the stamp on" {
  expect allows(sample_under_rules([0]), state => state.versions.remove(("a", 1)))
  expect not allows(sample_under_rules([0]), state => {
    state.versions.remove(("a", 1))
    state.give_an_id_twice()
  })
}

test "the stamp doesn't move, on or back, without a removal or a rule's delete" {
  expect not allows(sample(), state => { state.last_id += 1 })
  expect not allows(sample(), state => state.give_an_id_twice())
}

// "a" was last written at the second 2, and `waits` are those of rules that all match it.
fn sample_under_waits(waits: [Lifetime?]) -> State {
  var state = sample()
  rules = List.filled_by(waits.size, i => rule_named("rule {i}", age: 100, delete: waits[i]))

  state.enable(rules, at(5))
  state
}

// Deletes a file as a rule would, whatever the rules say.
fn State.force_delete(edit self, name: Str, time: Moment, rule: RuleName) {
  _ = @make_current(name, Version { content: none, created_at: time, deleted_by_rule: rule })
  @deleted_count += 1
}

test "a rule only deletes a file once it's old enough for every rule that matches it" {
  expect allows(sample_under_waits([8, 1]), state => state.force_delete("a", at(10), "rule 0"))
  expect not allows(sample_under_waits([9]), state => state.force_delete("a", at(11), "rule 0"))
  expect not allows(sample_under_waits([]), state => state.force_delete("a", at(10), "rule 0"))
  other: Lifetime? = each(none, some(9))
  expect not allows(
    sample_under_waits([8, other]),
    state => state.force_delete("a", at(10), "rule 0"),
  )
}

test "a rule's marker has the time that it was due, and names a rule with the longest wait" {
  (time, rule) = (each(3, 6, 7, 8, 10), each(0, 1, 2))
  is_allowed =
    allows(sample_under_waits([1, 5]), state => state.force_delete("a", at(time), "rule {rule}"))
  expect is_allowed == (time == 7 and rule == 1)
}

test "only the version that a rule's delete hides is replaced in the past, and just when it was due" {
  replaced = each(6, 7, 10)
  is_allowed = allows(sample_under_waits([5]), state => {
    _ = state.delete_if_due("a", at(10))
    state.mark_replaced("a", 2, at(replaced))
  })

  expect is_allowed == (replaced == 7)
  expect not allows(sample_under_waits([5]), state => {
    _ = state.upload("b", content(), [], at(10))
    state.mark_replaced("b", 4, at(7))
    _ = state.delete_if_due("a", at(10))
  })
}

test "a rule's delete only puts a marker in front of content, which always names that rule" {
  before = sample_under_waits([5])
  expect not allows(before, state => state.force_delete(each("b", "c"), at(9), "rule 0"))
  expect not allows(before, state => {
    _ = state.delete_if_due("a", at(10))
    _ = state.versions.update(("a", 5), marker => { marker.content = content("forged") })
  })

  var deleted = copy before
  _ = deleted.delete_if_due("a", at(10))
  expect not allows(deleted, state => {
    _ = state.upload("a", content(), [], at(10))
    _ = state.versions.update(("a", 5), marker => { marker.deleted_by_rule = none })
  })
}

test "a rule's delete moves the stamp on, and a caller's doesn't" {
  step = each(-1, 0, 1)
  before = sample_under_waits([5])
  expect (step == 1) == allows(before, state => {
    _ = state.delete_if_due("a", at(10))
    state.deleted_count = step
  })

  expect (step == 0) == allows(before, state => {
    _ = state.delete("a", at(10))
    state.deleted_count = step
  })
}

// "a" was last written at the second 2.
fn sample_under_one_rule(delete: Lifetime, age: Seconds, newer: Size = 0) -> State {
  var state = sample()
  rule = rule_named("r", age: age, newer: newer, delete: delete)

  state.enable([rule], at(5))
  state
}

test "a file's content only goes along with its delete if it's past both waits, and may go" {
  (delete, age, newer) = (each(5, 8, 9), each(0, 3, 4), each(0, 1))
  keeps_marker = each(true, false)
  is_allowed = allows(sample_under_one_rule(delete, age, newer), state => {
    state.force_delete("a", at(2 + delete), "r")
    state.versions.remove(("a", 2))
    if not keeps_marker { _ = state.versions.remove_range(:under("a")) }
  })

  expect is_allowed == (2 + delete + age <= 10 and newer == 0)
}

test "a file's content doesn't go and leave an older version with no marker" {
  expect not allows(sample_under_one_rule(1, 0), state => state.versions.remove(("a", 2)))
}

test "a file with too many versions refuses an upload, and can still be deleted" {
  var state = State {}
  empty = content()
  for _ in 0..100_000 { _ = state.upload("a", empty, [], at(0)) }
  expect state.upload("a", empty, [], at(0)) fails error.Error { status: 409, .. }

  var by_rule = copy state
  by_rule.enable([rule_named("r", delete: 1)], at(0))
  expect by_rule.delete_if_due("a", at(1)) is not none and by_rule.versions.size() == 100_001

  expect state.delete("a", at(0)).0 == 100_001
  expect state.upload("a/b", empty, [], at(0)).0 == 100_002
}

// A server that's full stops any task that needs much memory, and only cleanup can make room.
test "planning takes a few bytes a version, however large they are and whenever they're due" (
  seed: u64,
) {
  set_time_limit(120s)
  var rng = random.new(seed), state = State()
  name = "n".repeat([1, 1024][rng.below(2)])
  count = [500, 4000][rng.below(2)]
  (tag_count, tag_size, file) = (rng.below(11), 1 + rng.below(128), content())
  for second in 0..count {
    tags: UploadTags = List.filled_by(tag_count, _ => "{rng.below(10)}".pad_start(tag_size, 't'))
    _ = state.upload(name, file, tags, at(second))
  }

  if rng.below(2) == 0 { _ = state.delete(name, at(count)) }
  rule = rule_named(
    "all",
    age: rng.below(2) * rng.below(count),
    newer: rng.below(2) * rng.below(count),
    delete: Lifetime.of(rng.below(2) * count),
  )

  state.enable([rule], at(count))
  tasks.isolated(limits: tasks.Limits { memory: 100_000 + 32 * count }, () => {
    expect page_by_name(state, [rule], PageQuery { limit: 2 }, at(count)).entries.size == 2
    expect state.first_removals(name, 3).size <= 3
  })
}

// The steps that a test has run are the same on every machine.
fn steps_to_plan(state: State, rules: [Rule]) -> Int {
  start = runtime.read(:test_steps) else panic("a test counts its steps")
  _ = page_by_name(state, rules, PageQuery { limit: 1 }, at(0))
  (runtime.read(:test_steps) else panic("a test counts its steps")) - start
}

fn draw_tags(edit rng: random.Rng, count: Int, choices: Int) -> UploadTags {
  var numbers = List.filled_by(choices, i => i)
  rng.shuffle(edit numbers)
  List.filled_by(count, i => "{numbers[i]}".pad_start(128, 't'))
}

// Other writers wait while cleanup plans a file.
test "however tags overlap, a rule costs each version a few steps for each tag of its own" (
  seed: u64,
) {
  set_time_limit(120s)
  var rng = random.new(seed), state = State()
  (name, choices) = ("n".repeat([1, 1024][rng.below(2)]), [10, 12, 1000][rng.below(3)])
  for _ in 0..200 {
    _ = state.upload(name, content(), draw_tags(edit rng, 10, choices), at(0))
  }

  tag_count = [0, 1, 5, 10][rng.below(4)]
  rules = List.filled_by(
    100,
    i => rule_named(
      "rule {i}",
      prefix: name,
      tags: draw_tags(edit rng, tag_count, choices),
      age: i,
    ),
  )

  added = steps_to_plan(state, rules) - steps_to_plan(state, [])
  expect added / (200 * rules.size) < 60 + 15 * tag_count
}

// Each change that's waiting to be saved has a copy, and cleanup makes many at once.
test "a copy of the state is small, however large the rules are" {
  var rng = random.new(1), state = State()
  rules = List.filled_by(
    each(1, 100),
    i => rule_named("rule {i}", prefix: "n".repeat(1024), tags: draw_tags(edit rng, 10, 1000)),
  )

  state.enable(rules, at(0))
  tasks.isolated(limits: tasks.Limits { memory: 200_000 }, () => {
    var copies = List.filled_by(10, _ => copy state)
    for edit changed in copies { changed.last_id += 1 }
    expect copies.all(changed => changed.policy.rules.size == rules.size)
  })
}
