import random
import tasks
import ./fixtures { at, content }
import ./forecast { page_of_forecast }
import ./listings { PageQuery }
import ./rule { Rule, Rules }
import ./version { Tags }

const names: List<Text> = ["a", "a b", "a/b", "b", "c"]
const keep_nothing: Rules = [Rule { name: "all", prefix: "", min_age_seconds: 0 }]

// Each file has three versions to remove, and the rules have just been enabled.
fn sample() -> State {
  var state = State()
  for name in names {
    for _ in 0..4 { _ = state.upload(name, content(), [], at(0)) }
  }

  state.enable(keep_nothing, at(0))
  state
}

test "a sweep reaches every file, in batches of any size" {
  var state = sample(), tx = saved_state.fake_tx("", at(0))
  limit = each(1, 2, 5, 6)
  expect state.schedule.reviews.size() == 0
  for _ in 0..names.size.ceil_div(limit) {
    [from] = state.schedule.sweep.all().keys() else panic("the sweep ended early")
    sweep(edit state, edit tx, from, limit)
  }

  expect state.schedule.sweep.size() == 0 and state.schedule.reviews.all().keys() == names
}

test "new rules start an unfinished sweep again" {
  var state = sample(), tx = saved_state.fake_tx("", at(0))
  sweep(edit state, edit tx, "", 2)
  state.enable(keep_nothing, at(0))
  expect state.schedule.sweep.all().keys() == [""]
}

test "a review that fills its batch goes on at once" {
  var state = sample(), tx = saved_state.fake_tx("", at(5))
  state.schedule.request_review("a", at(0))
  review(edit state, edit tx, "a", 2)
  expect state.history("a").ids == [4, 3] and state.schedule.reviews.get("a") == at(1) + 1ms
  review(edit state, edit tx, "a", 2)
  expect state.history("a").ids == [4] and not state.schedule.reviews.has("a")
}

test "a stream of writes doesn't put a review off" {
  var state = sample()
  for second in 0..3 { _ = state.upload("a", content(), [], at(second)) }
  expect state.schedule.reviews.get("a") == at(1)
}

test "a sweep finds a marker that's alone, and skips a file that only has its content" {
  var state = State(), tx = saved_state.fake_tx("", at(5))
  for name in ["deleted", "plain"] { _ = state.upload(name, content(), [], at(0)) }
  _ = state.delete("deleted", at(0))
  state.enable(keep_nothing, at(0))
  expect state.clean("deleted", at(0), 1).removed == 1
  sweep(edit state, edit tx, "", 5)
  expect state.schedule.reviews.all().keys() == ["deleted"]
}

// A server that's full stops any task that needs much memory, and only cleanup can make room.
test "planning takes a few bytes a version, however large they are and whenever they're due" (
  seed: u64,
) {
  set_time_limit(120s)
  var rng = random.new(seed), state = State()
  name = "n".repeat([1, 1024][rng.below(2)])
  count = [500, 4000][rng.below(2)]
  (tag_count, tag_size, file) = (rng.below(11), 1 + rng.below(128), content())
  for second in 0..count {
    tags: Tags = List.filled_by(tag_count, _ => "{rng.below(10)}".pad_start(tag_size, 't'))
    _ = state.upload(name, file, tags, at(second))
  }

  if rng.below(2) == 0 { _ = state.delete(name, at(count)) }
  rule = Rule {
    name: "all",
    prefix: "",
    min_age_seconds: rng.below(2) * rng.below(count),
    min_newer_versions: rng.below(2) * rng.below(count),
  }

  state.enable([rule], at(count))
  state.schedule.request_review(name, at(count))
  tasks.isolated(limits: tasks.Limits { memory: 100_000 + 32 * count }, () => {
    expect page_of_forecast(state, [rule], PageQuery { limit: 2 }, at(count)).entries.size == 2

    var after = copy state, tx = saved_state.fake_tx("", at(count + 1))
    review(edit after, edit tx, name, 2)
    saved_state.run_rules(state, after, edit tx)
    expect tx.broken_rule is none
  })
}
