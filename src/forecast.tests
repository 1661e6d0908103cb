// Compares the forecast with cleanup, and with a slow model that tries every version every second.
import random
import ./fixtures { at, content }
import ./version { Tags }

type Few = Int where 0 <= it <= 3
type Age = Int where 0 <= it <= 12

const tag_choices: List<Tags> = [[], ["x"], ["y"], ["x", "y"]]

data Write { pause: Few, tags: Few, is_delete: Bool }
data DrawnRule { tags: Few, age: Age, newer: Few }
data Run { pause: Age, limit: Few }

fn rules_from(drawn: [DrawnRule]) -> Rules {
  List.filled_by(drawn.size, i => Rule {
    name: "rule {i}",
    prefix: "",
    tags: tag_choices[drawn[i].tags],
    min_age_seconds: drawn[i].age,
    min_newer_versions: drawn[i].newer,
  })
}

// Returns a store with one file, and a second by which all that will ever be due is.
fn state_from(writes: [Write]) -> (State, Int) {
  var state = State(), now = 0, is_visible = false
  for write in writes {
    now += write.pause
    is_visible = not (write.is_delete and is_visible)
    _ = if is_visible {
      state.upload("file", content(), tag_choices[write.tags], at(now))
    } else {
      state.delete("file", at(now))
    }
  }

  (state, now + 12)
}

fn forecast_of(state: State, rules: [Rule], now: Int) -> List<Outlook> {
  page_of_forecast(state, rules, PageQuery { limit: 1000 }, at(now)).entries
}

// `stored` is oldest first.
fn model_removes(rules: [Rule], stored: [Entry], i: Int, now: Int) -> Bool {
  matching = rules.filter(rule => rule.tags.all(tag => stored[i].tags.has(tag)))
  if matching.is_empty() { return false }
  replaced_at = stored[i].replaced_at
    else return stored[i].is_marker and stored.size == 1 and stored[i].created_at <= at(now)

  newer = stored[i + 1..].count(entry => not entry.is_marker)
  matching.all(
    rule => now - replaced_at.seconds() >= rule.min_age_seconds and newer >= rule.min_newer_versions
  )
}

fn expect_forecast_matches_model(writes: [Write], rules: Rules) {
  (state, end) = state_from(writes)
  forecast = forecast_of(state, rules, 0)
  var stored = forecast.map(outlook => outlook.entry.value), removed_at = Map<Int, Moment>()
  for now in 0..=end {
    // Each removal starts the search again, from the newest.
    loop {
      positions = List.filled_by(stored.size, i => i)
      found = positions.find_last_where(i => model_removes(rules, stored, i, now)) else break
      removed_at[stored.remove(found).version] = at(now)
    }
  }

  for outlook in forecast {
    expect outlook.removed_at == removed_at.get(outlook.entry.value.version)
  }
}

// However late and in whatever batches cleanup runs, it removes what the forecast named.
fn expect_cleanup_matches_forecast(writes: [Write], rules: Rules, runs: [Run]) {
  (start, end) = state_from(writes)
  forecast = forecast_of(start, rules, 0)
  var state = copy start, now = 0
  state.enable(rules, at(0))
  for run in runs {
    now += run.pause
    cleaned = state.clean("file", at(now), run.limit)
    later = forecast_of(state, rules, now)
    for outlook in forecast {
      time = outlook.removed_at.map(due => max(due, at(now)))
      match later.first_where(other => other.entry.value == outlook.entry.value) {
        some(left) =>
          expect left.removed_at == time and (time != at(now) or cleaned.removed == run.limit)
        none => expect time == at(now)
      }
    }
  }

  expect state.clean("file", at(max(now, end)), writes.size).next_due is none
  kept = forecast.filter(outlook => outlook.removed_at is none)
  expect state.history("file").ids.reversed() == kept.map(outlook => outlook.entry.value.version)
}

test "the forecast matches the model and cleanup" (
  writes: List<Write>,
  drawn: [DrawnRule; 3],
  rule_count: Few,
  runs: List<Run>,
) {
  rules = rules_from(drawn[..rule_count])
  expect_forecast_matches_model(writes, rules)
  expect_cleanup_matches_forecast(writes, rules, runs)
}

// Generated values are mostly small, and seldom have one rule remove a version that another counts.
test "they also match when rules for different tags race" {
  var rng = random.new(1)
  for _ in 0..2000 {
    writes = List.filled_by(8, _ => Write {
      pause: rng.below(4),
      tags: rng.below(4),
      is_delete: rng.below(4) == 0,
    })

    rules = rules_from(List.filled_by(2 + rng.below(2), i => DrawnRule {
      tags: 2 - i,
      age: rng.below(13),
      newer: rng.below(4),
    }))

    runs = List.filled_by(4, _ => Run { pause: rng.below(13), limit: rng.below(3) })
    expect_forecast_matches_model(writes, rules)
    expect_cleanup_matches_forecast(writes, rules, runs)
  }
}
