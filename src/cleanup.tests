import ./fixtures { at, content }
import ./rule { Lifetime, Rule, Rules, Seconds }

const names: List<Text> = ["a", "a b", "a/b", "b", "c"]
const keep_nothing: Rules = [Rule { name: "all", prefix: "", min_age_seconds: 0 }]

// Each file has three versions to remove, and the rules have just been enabled.
fn sample() -> State {
  var state = State()
  for name in names {
    for _ in 0..4 { _ = state.upload(name, content(), [], at(0)) }
  }

  state.enable(keep_nothing, at(0))
  state
}

test "a sweep reaches every file, in batches of any size" {
  var state = sample(), tx = saved_state.fake_tx("", at(0))
  limit = each(1, 2, 5, 6)
  expect state.schedule.reviews.size() == 0
  for _ in 0..names.size.ceil_div(limit) {
    [from] = state.schedule.sweep.all().keys() else panic("the sweep ended early")
    sweep(edit state, edit tx, from, limit)
  }

  expect state.schedule.sweep.size() == 0 and state.schedule.reviews.all().keys() == names
}

test "new rules start an unfinished sweep again" {
  var state = sample(), tx = saved_state.fake_tx("", at(0))
  sweep(edit state, edit tx, "", 2)
  state.enable(keep_nothing, at(0))
  expect state.schedule.sweep.all().keys() == [""]
}

fn State.ids_of(self, name: Str) -> List<Int> {
  @versions.all().under(name).map(row => row.key().1)
}

test "a review that fills its batch goes on at once" {
  var state = sample(), tx = saved_state.fake_tx("", at(5))
  state.schedule.request_review("a", at(0))
  review(edit state, edit tx, "a", 2)
  expect state.ids_of("a") == [3, 4] and state.schedule.reviews.get("a") == at(1) + 1ms
  review(edit state, edit tx, "a", 2)
  expect state.ids_of("a") == [4] and not state.schedule.reviews.has("a")
}

test "a stream of writes doesn't put a review off" {
  var state = sample()
  for second in 0..3 { _ = state.upload("a", content(), [], at(second)) }
  expect state.schedule.reviews.get("a") == at(1)
}

test "a sweep finds a marker that's alone, and skips a file that only has its content" {
  var state = State(), tx = saved_state.fake_tx("", at(5))
  for name in ["deleted", "plain"] { _ = state.upload(name, content(), [], at(0)) }
  _ = state.delete("deleted", at(0))
  state.enable(keep_nothing, at(0))
  expect state.clean("deleted", at(0), 1).removed == 1
  sweep(edit state, edit tx, "", 5)
  expect state.schedule.reviews.all().keys() == ["deleted"]
}

fn delete_after(seconds: Lifetime, age: Seconds) -> Rules {
  [Rule { name: "old", prefix: "a", min_age_seconds: age, delete_after_seconds: seconds }]
}

test "a review comes back for a removal or a delete, whichever is first" {
  var state = State(), tx = saved_state.fake_tx("", at(5))
  for _ in 0..2 { _ = state.upload("a", content(), [], at(0)) }
  age = each(10, 30)
  state.enable(delete_after(20, age), at(0))
  state.schedule.request_review("a", at(0))
  review(edit state, edit tx, "a", 5)
  expect state.ids_of("a") == [1, 2] and state.schedule.reviews.get("a") == at(min(age, 20))
}

test "a review that deletes a file goes on at once, to what that has made due" {
  var state = State(), tx = saved_state.fake_tx("", at(50))
  _ = state.upload("a", content(), [], at(0))
  state.enable(delete_after(20, 30), at(48))
  state.schedule.request_review("a", at(48))
  review(edit state, edit tx, "a", 5)
  expect state.ids_of("a") == [1, 2] and state.schedule.reviews.get("a") == at(49) + 1ms
  review(edit state, edit tx, "a", 5)
  expect state.ids_of("a") == [] and not state.schedule.reviews.has("a")
}

test "a sweep finds a file that only has its content, if the rules will delete it" {
  var state = State(), tx = saved_state.fake_tx("", at(5))
  for name in ["a", "a/held", "b"] { _ = state.upload(name, content(), [], at(0)) }
  hold = Rule { name: "hold", prefix: "a/", min_age_seconds: 0 }
  state.enable(delete_after(20, 0) + [hold], at(0))
  sweep(edit state, edit tx, "", 5)
  expect state.schedule.reviews.all().keys() == ["a"]
}
