// Each test breaks a rule in `State.rules` on purpose, so that it's noticed if the rule is
// weakened.
import ./fixtures { at, content }
import ./rule { Rule, Seconds }

// "a" has the versions 1 and 2. "b" has version 3, behind the marker 4.
fn sample() -> State {
  var state = State {}
  _ = state.upload("a", content(), [], at(1))
  _ = state.upload("a", content(), [], at(2))
  _ = state.upload("b", content(), [], at(3))
  _ = state.delete("b", at(4))
  state
}

fn allows(before: State, change: fn(edit State)) -> Bool {
  var after = copy before, tx = saved_state.fake_tx("", at(10))
  change(edit after)
  saved_state.run_rules(before, after, edit tx)
  tx.broken_rule is none
}

test "an id is never reused" {
  expect allows(sample(), state => { _ = state.delete("a", at(10)) })
  expect not allows(sample(), state => { state.last_id = 3 })
  expect not allows(sample(), state => state.versions.insert(("c", 4), Version {
    content: none,
    created_at: at(10),
  }))
}

test "a version only changes by being replaced, once" {
  expect not allows(sample(), state => {
    _ = state.versions.update(("a", 2), version => { version.content = content("forged") })
  })

  expect not allows(sample(), state => {
    _ = state.versions.update(("a", 1), version => { version.replaced_at = at(0) })
  })
}

test "nothing is removed without a rule" {
  expect not allows(sample(), state => state.versions.remove(("a", 1)))
}

test "only an administrator changes the rules" {
  expect not allows(sample(), state => state.enable([], at(10)))
}

fn sample_under_rules(ages: [Seconds]) -> State {
  var state = sample()
  state.enable(ages.map(age => Rule { name: "{age}", prefix: "", min_age_seconds: age }), at(5))
  state
}

test "a version isn't removed until it's old enough for every rule" {
  expect allows(sample_under_rules([0, 8]), state => state.versions.remove(("a", 1)))
  expect not allows(sample_under_rules([0, 9]), state => state.versions.remove(("a", 1)))
}

test "a removal never changes what a name shows" {
  before = sample_under_rules([0])
  expect not allows(before, state => state.versions.remove(("b", 4)))
  expect not allows(before, state => { _ = state.versions.remove_range(:under("a")) })
  expect allows(before, state => { _ = state.versions.remove_range(:under("b")) })
}

test "a file with too many versions refuses an upload, and can still be deleted" {
  var state = State {}
  empty = content()
  for _ in 0..100_000 { _ = state.upload("a", empty, [], at(0)) }
  expect state.upload("a", empty, [], at(0)) fails error.Error { status: 409, .. }
  expect state.delete("a", at(0)).0 == 100_001
  expect state.upload("a/b", empty, [], at(0)).0 == 100_002
}
