// Cleanup on a server whose reserve is so low that more markers could leave it unable to write.
import random
import runtime
import server/scenarios { becomes_true, kill, start, wait }
import ../fixtures { rule_named }
import ../main { with_server }
import ../reserve { Reserve }
import ./client { download, enable, entries_of, is_deleted, member, stored_ids, upload }
import ./drawn { draw_action, draw_rules, expect_stored_as_in, perform }

shared type FakeReserve { has_run_low: Bool = false, has_said_low: Bool = false }

FakeReserve is Reserve {
  fn is_near(self) -> Bool { @has_run_low }

  fn is_low(edit self) -> Bool {
    if @has_run_low { @has_said_low = true }
    @has_run_low
  }
}

fn FakeReserve.set_low(edit self, is_low: Bool) { @has_run_low = is_low }

with scenarios, Reserve = FakeReserve {}

// The store refuses what a full one would, too.
fn set_low(is_low: Bool) {
  runtime.simulate_memory_shortage(is_low)
  Reserve.set_low(is_low)
}

const month = 2_592_000

fn marker_count() -> Int {
  entries_of(member().get("/versions?limit=1000")).count(entry => entry.deleted_by_rule is not none)
}

test "logs are cleared, and exports are deleted once there's room for their markers" {
  is_low = each(false, true)
  with_server(() => {
    for name in ["logs/a", "exports/a"] { _ = upload(name) }
    set_low(is_low)
    enable([
      rule_named("logs", prefix: "logs/", delete: 1),
      rule_named("exports", prefix: "exports/", age: month, delete: 1),
    ])

    wait(if is_low { 2m } else { 5s })
    expect member().get("/versions?prefix=logs/").int_at("entries.size") == 0
    expect is_deleted("exports/a") == not is_low
    set_low(false)
    wait(3s)
    expect is_deleted("exports/a") and download("exports/a?version=2").status() == 200
    expect marker_count() == 1
  })
}

test "deletes that were scheduled stop when the reserve runs low, until they can free memory" {
  with_server(() => {
    for i in 0..300 { _ = upload("exports/{i}") }
    enable([rule_named("exports", age: 3600, delete: 600)])
    wait(2m)
    set_low(true)
    wait(30m)
    expect marker_count() <= 64  // Those that were under way may finish.
    wait(41m)
    expect stored_ids() == []
  })
}

test "a low reserve is noticed while reviews run, though they write no version" {
  with_server(() => {
    for i in 0..300 { _ = upload("exports/{i}") }
    enable([rule_named("exports", age: month, delete: month)])
    wait(500ms)  // The sweep has ended, and its reviews are nearly due.
    Reserve.set_low(true)
    wait(10s)
    expect Reserve.has_said_low
  })
}

test "a long history goes in one round" {
  with_server(() => {
    for _ in 0..600 { _ = upload("a") }
    set_low(true)
    enable([rule_named("all")])
    expect becomes_true(65s, () => stored_ids() == [600])
  })
}

// The first version of "a" has to wait for the delete, whose marker is too large for a full store.
test "a file that the store refuses to clean holds up no others" {
  tags = List.filled_by(10, i => "tag=" + "{i}".pad_start(128, 't'))
  with_server(() => {
    for target in ["a", "a?{tags.join("&")}", "b"] { _ = upload(target) }
    enable([
      rule_named("r".repeat(100), age: 900, delete: 600),
      rule_named("tagged", tags: ["0".pad_start(128, 't')], age: month, delete: 600),
    ])
    set_low(true)
    wait(30m)
    expect stored_ids() == [1, 2]
    set_low(false)
    expect becomes_true(2m, () => stored_ids() == [2, 5])
  })
}

// Ages are whole hours, so nothing falls due in the minutes that cleanup is given to catch up.
test "while the reserve is low, all that was forecast is removed, and deletes follow later" (
  seed: u64,
) {
  set_time_limit(120s)
  var rng = random.new(seed)
  with_server(() => {
    for _ in 0..16 { _ = perform(draw_action(edit rng)) }
    wait(3s)
    set_low(true)
    enable(draw_rules(edit rng))
    entries = entries_of(member().get("/forecast"))
    for span in [10m, 1h, 1h] {
      wait(span)
      stored = stored_ids()
      for entry in entries {
        is_due = entry.removed_at is some(time) and time <= Clock.now()
        expect stored.any(id => entry.version == id) == not is_due
      }
    }

    set_low(false)
    wait(2m)
    _ = expect_stored_as_in(entries)
  })
}
