import ./fixtures { at, content, rule_named }
import ./rule { Lifetime, Rule, Rules, Seconds }
import ./schedule { pause_between_rescues }

const names: List<Text> = ["a", "a b", "a/b", "b", "c"]
const keep_nothing: Rules = [rule_named("all")]

// Each file has three versions to remove, and the rules have just been enabled.
fn sample() -> State {
  var state = State()
  for name in names {
    for _ in 0..4 { _ = state.upload(name, content(), [], at(0)) }
  }

  state.enable(keep_nothing, at(0))
  state
}

test "a sweep reaches every file, in batches of any size" {
  var state = sample(), tx = saved_state.fake_tx("", at(0))
  limit = each(1, 2, 5, 6)
  expect state.schedule.reviews.size() == 0
  for _ in 0..names.size.ceil_div(limit) {
    [from] = state.schedule.sweep.all().keys() else panic("the sweep ended early")
    sweep(edit state, edit tx, from, limit)
  }

  expect state.schedule.sweep.size() == 0 and state.schedule.reviews.all().keys() == names
}

test "new rules start an unfinished sweep again" {
  var state = sample(), tx = saved_state.fake_tx("", at(0))
  sweep(edit state, edit tx, "", 2)
  state.enable(keep_nothing, at(0))
  expect state.schedule.sweep.all().keys() == [""]
}

fn State.ids_of(self, name: Str) -> List<Int> {
  @versions.all().under(name).map(row => row.key().1)
}

test "a review that fills its batch goes on at once" {
  var state = sample(), tx = saved_state.fake_tx("", at(5))
  state.schedule.request_review("a", at(0))
  review(edit state, edit tx, "a", 2)
  expect state.ids_of("a") == [3, 4] and state.schedule.reviews.get("a") == at(1) + 1ms
  review(edit state, edit tx, "a", 2)
  expect state.ids_of("a") == [4] and not state.schedule.reviews.has("a")
}

test "a stream of writes doesn't put a review off" {
  var state = sample()
  for second in 0..3 { _ = state.upload("a", content(), [], at(second)) }
  expect state.schedule.reviews.get("a") == at(1)
}

test "a sweep finds a marker that's alone, and skips a file that only has its content" {
  var state = State(), tx = saved_state.fake_tx("", at(5))
  for name in ["deleted", "plain"] { _ = state.upload(name, content(), [], at(0)) }
  _ = state.delete("deleted", at(0))
  state.enable(keep_nothing, at(0))
  expect state.clean("deleted", at(0), 1).removed == 1
  sweep(edit state, edit tx, "", 5)
  expect state.schedule.reviews.all().keys() == ["deleted"]
}

// "a" was written twice at the second 0, and is due for a review.
fn file_under(rules: Rules) -> State {
  var state = State()
  for _ in 0..2 { _ = state.upload("a", content(), [], at(0)) }
  state.enable(rules, at(0))
  state.schedule.request_review("a", at(0))
  state
}

test "a review schedules a removal or a delete, whichever is first" {
  age = each(19, 20, 21)
  var state = file_under([rule_named("old", prefix: "a", age: age, delete: 20)])
  var tx = saved_state.fake_tx("", at(5))
  review(edit state, edit tx, "a", 5)
  expect state.ids_of("a") == [1, 2]
  expect state.schedule.reviews.get("a") == if age < 20 { at(age) } else { none }
  expect state.schedule.deletes.get("a") == if age < 20 { none } else { at(20) }
}

test "a review waits for a delete that's overdue, which also removes a batch of what's then due" {
  var state = file_under([rule_named("old", prefix: "a", age: 30, delete: 20)])
  var tx = saved_state.fake_tx("", at(50))
  review(edit state, edit tx, "a", 5)
  expect state.ids_of("a") == [1, 2] and state.schedule.deletes.get("a") == at(20)
  is_batch_small = each(true, false)
  delete_file(edit state, edit tx, "a", if is_batch_small { 1 } else { 5 })
  if is_batch_small {
    expect state.ids_of("a") == [2, 3] and state.schedule.reviews.get("a") == at(21)
    review(edit state, edit tx, "a", 5)
  }

  expect state.ids_of("a") == []
  expect state.schedule.reviews.size() == 0 and state.schedule.deletes.size() == 0
}

test "a scheduled delete is decided again when its time comes, and a review drops one that's off" {
  var state = file_under([rule_named("old", prefix: "a", age: 30, delete: 20)])
  var tx = saved_state.fake_tx("", at(20))
  review(edit state, edit tx, "a", 5)
  match each(0, 1, 2) {
    0 => _ = state.upload("a", content(), [], at(20))
    1 => _ = state.delete("a", at(20))
    else => state.enable([rule_named("old", prefix: "a", age: 30, delete: 40)], at(20))
  }

  ids = state.ids_of("a")
  delete_file(edit state, edit tx, "a", 5)
  expect state.ids_of("a") == ids and state.schedule.reviews_soon("a", at(20))

  state.schedule.deletes.put("a", at(1000))
  review(edit state, edit tx, "a", 5)
  expect not state.schedule.deletes.has("a")
}

test "a sweep finds a file that only has its content, if the rules will delete it" {
  var state = State(), tx = saved_state.fake_tx("", at(5))
  for name in ["a", "a/held", "b"] { _ = state.upload(name, content(), [], at(0)) }
  hold = rule_named("hold", prefix: "a/")
  state.enable([rule_named("old", prefix: "a", delete: 20), hold], at(0))
  sweep(edit state, edit tx, "", 5)
  expect state.schedule.reviews.all().keys() == ["a"]
}

test "a rescue goes round the files ahead of the sweep, and schedules none that has nothing due" {
  var state = sample(), tx = saved_state.fake_tx("", at(20))
  state.enable(keep_nothing + [rule_named("hold", prefix: "a/", age: 99)], at(0))
  sweep(edit state, edit tx, "", 1)

  // A step ends at a file that has a removal due, or once it has planned enough versions.
  for next in ["a/b", "b", "c", ""] {
    rescue(edit state, edit tx, 4)
    expect state.schedule.rescue_from == next
  }

  expect names.map(name => state.ids_of(name).size) == [4, 1, 4, 1, 1]
  expect state.schedule.reviews.all().keys() == ["a"]
  expect state.schedule.rescue_time() == at(20) + pause_between_rescues

  sweep(edit state, edit tx, "a b", 5)
  rescue(edit state, edit tx, 4)
  expect state.schedule.rescue.size() == 0
}
