// Compares the forecast with cleanup, and with a slow model that tries every version every second.
import random
import server/saved_state
import ./fixtures { at, content, rule_named }
import ./rule { Lifetime }
import ./state { Cleaned }
import ./version { Tags }

type Few = Int where 0 <= it <= 3
type Age = Int where 0 <= it <= 12

const tag_choices: List<Tags> = [[], ["x"], ["y"], ["x", "y"]]

data Write { pause: Few, tags: Few, is_delete: Bool }
data DrawnRule { tags: Few, age: Age, newer: Few, delete: Age = 0 }  // 0 is no delete.
data Run { pause: Age, limit: Few }

fn rules_from(drawn: [DrawnRule]) -> Rules {
  List.filled_by(
    drawn.size,
    i => rule_named(
      "rule {i}",
      tags: tag_choices[drawn[i].tags],
      age: drawn[i].age,
      newer: drawn[i].newer,
      delete: Lifetime.of(drawn[i].delete),
    ),
  )
}

// Returns a store with one file, and a second by which all that will ever be due is.
fn state_from(writes: [Write]) -> (State, Int) {
  var state = State(), now = 0, is_visible = false
  for write in writes {
    now += write.pause
    is_visible = not (write.is_delete and is_visible)
    _ = if is_visible {
      state.upload("file", content(), tag_choices[write.tags], at(now))
    } else {
      state.delete("file", at(now))
    }
  }

  (state, now + 24)
}

fn forecast_of(state: State, rules: [Rule], now: Int) -> List<Outlook> {
  page_by_name(state, rules, PageQuery { limit: 1000 }, at(now)).entries
}

fn model_matching(rules: [Rule], entry: Entry) -> List<Rule> {
  rules.filter(
    rule => entry.name.starts_with(rule.prefix) and rule.tags.all(tag => entry.tags.has(tag))
  )
}

// `stored` is one file's versions, oldest first.
fn model_removes(rules: [Rule], stored: [Entry], i: Int, now: Int) -> Bool {
  matching = model_matching(rules, stored[i])
  if matching.is_empty() { return false }
  replaced_at = stored[i].replaced_at
    else return stored[i].is_marker and stored.size == 1 and stored[i].created_at <= at(now)

  newer = stored[i + 1..].count(entry => not entry.is_marker)
  matching.all(
    rule => now - replaced_at.seconds() >= rule.min_age_seconds and newer >= rule.min_newer_versions
  )
}

// Returns the rule that deletes a file at the second `now`, given its newest version.
fn model_deletes(rules: [Rule], newest: Entry, now: Int) -> Rule? {
  matching = model_matching(rules, newest)
  age = now - newest.created_at.seconds()
  is_old = matching.all(rule => rule.delete_after_seconds is some(wait) and age >= wait)
  if newest.is_marker or not is_old { return none }
  matching.first_where(rule => rule.delete_after_seconds == age)
}

// `phrases` are what the explanation's text has to contain.
data ModelWhy { reason: Text, rules: List<Text> = [], phrases: List<Text> }

// Says why the model kept or removed the first of `entries`. The rest are its newer versions.
fn model_explains(rules: [Rule], entries: [Entry], removed_at: Map<Int, Moment>) -> ModelWhy {
  entry = entries[0]
  is_removed = removed_at.has(entry.version)
  matching = model_matching(rules, entry)
  if entry.replaced_at is none and not entry.is_marker {
    keepers = matching.filter(rule => rule.delete_after_seconds is none).map(rule => rule.name)
    named: List<Text> = if keepers.size < matching.size { [keepers[0]] } else { [] }
    phrases = named.map(name => "'{name}' keeps it current") + ["current version"]
    return ModelWhy { reason: "current", rules: named, phrases }
  }

  if matching.is_empty() { return ModelWhy { reason: "no_rule", phrases: ["No rule"] } }
  by_age = matching.sorted_by(rule => -rule.min_age_seconds)[0]
  by_count = matching.sorted_by(rule => -rule.min_newer_versions)[0]
  replaced_at = entry.replaced_at else {
    if not is_removed {
      return ModelWhy { reason: "hides_versions", phrases: ["that's kept"] }
    }

    return ModelWhy { reason: "hides_nothing", rules: [by_age.name], phrases: ["nothing to hide"] }
  }

  turn = replaced_at + 1s * by_age.min_age_seconds
  left = entries[1..].count(
    newer => not newer.is_marker
      and not (removed_at.get(newer.version) is some(time) and time <= turn)
  )

  needed = by_count.min_newer_versions.with_noun("newer version", "newer versions")
  on_count = "'{by_count.name}' needs {needed}, and it has {left} left"
  if not is_removed {
    return ModelWhy { reason: "too_few_newer", rules: [by_count.name], phrases: [on_count] }
  }

  var why = ModelWhy {
    reason: "expired",
    rules: [by_age.name],
    phrases: ["'{by_age.name}' keeps it for {by_age.min_age_seconds} second"],
  }

  if by_count.min_newer_versions > 0 {
    why.rules.push_unique(by_count.name)
    why.phrases.push(on_count)
  }

  why
}

// `forecast` is for one file, and was made at the second 0.
fn expect_model_agrees(forecast: [Outlook], rules: [Rule], end: Int) {
  var entries = forecast.map(outlook => outlook.entry.value)
  var stored = copy entries, removed_at = Map<Int, Moment>(), deleted: (Rule, Moment)? = none
  for now in 0..=end {
    if stored.last() is some(newest) and model_deletes(rules, newest, now) is some(rule) {
      deleted = (rule, at(now))
      marker = Entry { ..newest, version: 0, is_marker: true, content: none, created_at: at(now) }
      hidden = Entry { ..newest, replaced_at: at(now) }
      entries = entries[..entries.size - 1] + [hidden, marker]
      stored = stored[..stored.size - 1] + [hidden, marker]
    }

    // Each removal starts the search again, from the newest.
    loop {
      positions = List.filled_by(stored.size, i => i)
      found = positions.find_last_where(i => model_removes(rules, stored, i, now)) else break
      removed_at[stored.remove(found).version] = at(now)
    }
  }

  for i, outlook in forecast {
    expect outlook.removed_at == removed_at.get(entries[i].version)
    why = model_explains(rules, entries[i..], removed_at)
    expect outlook.why.reason == why.reason and outlook.why.rules == why.rules
    for phrase in why.phrases { expect outlook.why.text.contains(phrase) }
    if i == forecast.size - 1 and deleted is some((rule, time)) {
      expect outlook.deletion
        == PlannedDeletion { at: time, rule: rule.name, marker_removed_at: removed_at.get(0) }
      wait = (time - entries[i].created_at).seconds()
      expect outlook.why.text.contains("'{rule.name}' deletes the file {wait} second")
    } else {
      expect outlook.deletion is none
    }
  }
}

fn expect_forecast_matches_model(writes: [Write], rules: Rules) {
  (state, end) = state_from(writes)
  expect_model_agrees(forecast_of(state, rules, 0), rules, end)
}

// A removal that the store's rules refused would be tried for ever.
fn expect_within_rules(before: State, after: State, now: Int) {
  var tx = saved_state.fake_tx("", at(now))
  saved_state.run_rules(before, after, edit tx)
  expect tx.broken_rule is none
}

fn clean_within_rules(edit state: State, now: Int, limit: Size) -> Cleaned {
  before = copy state
  _ = state.delete_if_due("file", at(now))
  expect_within_rules(before, state, now)

  deleted = copy state
  cleaned = state.clean("file", at(now), limit)
  expect_within_rules(deleted, state, now)
  expect_within_rules(before, state, now)
  cleaned
}

// Returns each version that a forecast speaks of, with its time of removal, as it's stored at the
// second `now`. So that includes the marker of a delete that's due.
fn named_by(forecast: [Outlook], now: Int) -> List<(Entry, Moment?)> {
  named = forecast.map(outlook => (outlook.entry.value, outlook.removed_at))
  last = forecast.last() else return named
  deletion = last.deletion else return named
  if deletion.at > at(now) { return named }
  hidden = Entry { ..last.entry.value, replaced_at: deletion.at }
  marker = Entry {
    ..last.entry.value,
    version: hidden.version + 1,
    is_marker: true,
    content: none,
    created_at: deletion.at,
    deleted_by_rule: deletion.rule,
  }

  named[..named.size - 1] + [(hidden, last.removed_at), (marker, deletion.marker_removed_at)]
}

// However late and in whatever batches cleanup runs, it deletes and removes what the forecast
// named.
fn expect_cleanup_matches_forecast(writes: [Write], rules: Rules, runs: [Run]) {
  (start, end) = state_from(writes)
  forecast = forecast_of(start, rules, 0)
  var state = copy start, now = 0
  state.enable(rules, at(0))
  for run in runs {
    now += run.pause
    expect state.has_removal_due("file", at(now))
      == forecast_of(state, rules, now).any(outlook => outlook.removed_at == at(now))

    cleaned = clean_within_rules(edit state, now, run.limit)
    later = forecast_of(state, rules, now)
    named = named_by(forecast, now)
    expect later.all(outlook => named.any(((entry, _)) => entry == outlook.entry.value))
    planned = forecast.last()?.deletion
    is_ahead = planned is some(deletion) and deletion.at > at(now)
    expect later.last()?.deletion == if is_ahead { planned } else { none }
    for (entry, removed_at) in named {
      time = removed_at.map(due => max(due, at(now)))
      match later.first_where(other => other.entry.value == entry) {
        some(left) =>
          expect left.removed_at == time and (time != at(now) or cleaned.removed == run.limit)
        none => expect time == at(now)
      }
    }
  }

  expect clean_within_rules(edit state, max(now, end), writes.size + 1).next_due is none
  kept = named_by(forecast, end).filter(((_, removed_at)) => removed_at is none)
  expect state.versions.all().map(row => Entry("file", row.key().1, row.value()))
    == kept.map(((entry, _)) => entry)
}

test "the forecast matches the model and cleanup" (
  writes: List<Write>,
  drawn: [DrawnRule; 3],
  rule_count: Few,
  runs: List<Run>,
) {
  deleting = rules_from(drawn[..rule_count])
  for rules in [deleting, deleting.map(rule => Rule { ..rule, delete_after_seconds: none })] {
    expect_forecast_matches_model(writes, rules)
    expect_cleanup_matches_forecast(writes, rules, runs)
  }
}

// Generated values are mostly small, and seldom have one rule remove a version that another counts.
test "they also match when rules for different tags race" {
  set_time_limit(120s)
  var rng = random.new(1)
  for _ in 0..2000 {
    writes = List.filled_by(8, _ => Write {
      pause: rng.below(4),
      tags: rng.below(4),
      is_delete: rng.below(4) == 0,
    })

    rules = rules_from(List.filled_by(2 + rng.below(2), i => DrawnRule {
      tags: 2 - i,
      age: rng.below(13),
      newer: rng.below(4),
    }))

    runs = List.filled_by(4, _ => Run { pause: rng.below(13), limit: rng.below(3) })
    expect_forecast_matches_model(writes, rules)
    expect_cleanup_matches_forecast(writes, rules, runs)

    // Most of the same rules now delete too.
    deleting = rules.map(rule => Rule { ..rule, delete_after_seconds: Lifetime.of(rng.below(6)) })
    expect_forecast_matches_model(writes, deleting)
    expect_cleanup_matches_forecast(writes, deleting, runs)
  }
}

const names: List<Text> = ["exports/a", "logs/a", "logs/a/b"]
const prefixes: List<Text> = ["", "exports/", "logs/", "logs/a/"]

// Returns a store that was written over 16 seconds, and each version's name and id.
fn draw_files(edit rng: random.Rng) -> (State, List<(Text, Int)>) {
  var state = State(), written = List<(Text, Int)>()
  for now in 0..16 {
    name = names[rng.below(3)]
    is_visible = state.current(name) is some((_, current)) and current.is_visible()
    (id, _) = if is_visible and rng.below(3) == 0 {
      state.delete(name, at(now))
    } else {
      state.upload(name, content(), tag_choices[rng.below(4)], at(now))
    }

    written.push((name, id))
  }

  (state, written)
}

fn draw_rules(edit rng: random.Rng) -> List<Rule> {
  List.filled_by(
    4,
    i => rule_named(
      "rule {i}",
      prefix: prefixes[rng.below(4)],
      tags: tag_choices[rng.below(3)],
      age: rng.below(13),
      newer: rng.below(3),
      delete: if rng.below(3) == 0 { none } else { 1 + rng.below(12) },
    ),
  )
}

test "a forecast of several files matches the model, in pages of any size" (seed: u64) {
  var rng = random.new(seed)
  (state, written) = draw_files(edit rng)
  rules = draw_rules(edit rng)
  var query = PageQuery { prefix: prefixes[rng.below(4)], limit: 1 + rng.below(6) }
  var forecast = List<Outlook>()
  loop {
    page = page_by_name(state, rules, query, at(0))
    forecast += page.entries
    query.cursor = page.next else break
  }

  listed = forecast.map(outlook => (outlook.entry.value.name, outlook.entry.value.version))
  expect listed == written.filter(((name, _)) => name.starts_with(query.prefix)).sorted()
  for file in forecast.chunks_by(outlook => outlook.entry.value.name) {
    expect_model_agrees(file, rules, 16 + 24)
  }
}

// Where an entry comes with `order=soonest`. One that has no time isn't listed.
fn model_place(outlook: Outlook) -> (Moment, Text, Int)? {
  time = if outlook.deletion is some(deletion) { deletion.at } else { try outlook.removed_at }
  (time, outlook.entry.value.name, outlook.entry.value.version)
}

// Sorts a whole forecast by hand.
fn model_soonest(state: State, rules: [Rule], prefix: Str, now: Int) -> List<Outlook> {
  forecast_of(state, rules, now)
    .filter(outlook => outlook.entry.value.name.starts_with(prefix))
    .filter(outlook => model_place(outlook) is not none)
    .sorted_by(outlook => model_place(outlook) else panic("it has a time"))
}

// Between pages, the clock moves by one of `steps`, in seconds. Returns what the pages listed.
fn expect_soonest_matches_model(edit rng: random.Rng, steps: [Int]) -> List<Outlook> {
  (state, _) = draw_files(edit rng)
  rules = draw_rules(edit rng)
  var query = PageQuery { prefix: prefixes[rng.below(4)] }, now = rng.below(30)
  var left = model_soonest(state, rules, query.prefix, now), listed = List<Outlook>()
  loop {
    query.limit = 1 + rng.below(6)
    page = page_by_time(state, rules, query, at(now))

    // A page has the entries that were next at the first, as they're shown and sorted by now.
    ids = left.first_items(query.limit).map(outlook => outlook.entry.value.version)
    left.remove_range(0, ids.size)
    expect page.entries == model_soonest(state, rules, query.prefix, now)
      .filter(outlook => ids.has(outlook.entry.value.version))
    expect (page.next is none) == left.is_empty()
    listed += page.entries
    query.cursor = page.next else return listed
    now += steps[rng.below(steps.size)]
  }
}

test "soonest first, the pages are the forecast sorted by time, however the clock moves" {
  set_time_limit(120s)
  var rng = random.new(1)
  for _ in 0..500 {
    expect expect_soonest_matches_model(edit rng, [0]).filter_map(model_place).is_sorted()
    expect expect_soonest_matches_model(edit rng, [1, 2, 6]).filter_map(model_place).is_sorted()

    // Times can't keep rising if the clock is set back, but each entry still comes once.
    _ = expect_soonest_matches_model(edit rng, [-6, -1, 0, 1, 6])
  }
}
