// Writes and cleanup on a server whose disk or memory is full.
import random
import runtime
import server/scenarios { becomes_true, set_disk_fault, wait }
import ../fixtures { rule_named }
import ../main { with_server }
import ../rule { Rule }
import ./client {
  admin, delete, enable, entries_of, is_deleted, keep_for, member, overlapping_rules, stored_ids,
  upload,
}
import ./drawn { draw_rules, drawn_prefixes }

with scenarios

test "cleanup that met a full disk is finished later" {
  with_server(() => {
    keep_for(10s)
    for _ in 0..2 { _ = upload("a") }
    set_disk_fault(:full)
    expect upload("a").status() == 507
    wait(20s)
    set_disk_fault(:ok)
    expect becomes_true(2m, () => stored_ids() == [2])
  })
}

test "when memory is short, an administrator's upload leaves the room that cleanup needs" {
  with_server(() => {
    for _ in 0..2 { _ = upload("a") }
    runtime.simulate_memory_shortage(true)
    expect admin().put("/objects/a", "text", :text).status() == 507
    keep_for(0s)
    expect becomes_true(5s, () => stored_ids() == [2])
  })
}

test "the only writes that may use a full store's reserve are an administrator's that make room" {
  is_admin = each(false, true)
  client = if is_admin { admin() } else { member() }
  with_server(() => {
    for name in ["a", "rules"] { _ = upload(name) }
    runtime.simulate_memory_shortage(true)
    for target in ["/objects/a", "/objects/new?tag=x", "/objects/rules", "/%6fbjects/a"] {
      expect client.put(target, "text", :text).status() == 507
      expect client.with_header("idempotency-key", target).put(target, "", :text).status() == 507
    }

    expect client.delete("/objects/a").status() == if is_admin { 200 } else { 507 }
    expect client.put("/rules", overlapping_rules).status() == if is_admin { 200 } else { 403 }
  })
}

test "when memory is short, new rules still delete a file, whether or not it's overdue" {
  with_server(() => {
    for _ in 0..2 { _ = upload("logs/a?tag=x") }
    runtime.simulate_memory_shortage(true)
    expect delete("logs/a").status() == 507
    enable([rule_named("r", age: 60, delete: each(1, 3))])
    expect becomes_true(5s, () => is_deleted("logs/a"))
    expect becomes_true(2m, () => stored_ids() == [])
  })
}

test "when memory is short, a rule deletes a file that has the longest name and tags" {
  name = "n".repeat(1024)
  tags = List.filled_by(10, i => "tag=" + "{i}".pad_start(128, 't'))
  with_server(() => {
    enable([rule_named("r".repeat(100), age: 60, delete: 10)])
    _ = upload("{name}?{tags.join("&")}")
    runtime.simulate_memory_shortage(true)
    expect becomes_true(15s, () => is_deleted(name))
    expect becomes_true(2m, () => stored_ids() == [])
  })
}

// Its marker is too large for what a store that's this full lets a job add.
test "when memory is short, a file that's past both waits goes without needing room" {
  tags = List.filled_by(10, i => "tag=" + "{i}".pad_start(128, 't'))
  with_server(() => {
    _ = upload("a?{tags.join("&")}")
    runtime.simulate_memory_shortage(true)
    wait(2m)
    enable([rule_named("r", age: 60, delete: 60)])
    expect becomes_true(5s, () => stored_ids() == [])
  })
}

test "when memory is short, a stricter rule clears the logs that an earlier one scheduled" {
  month = rule_named("logs", age: 2_592_000, delete: 2_592_000)
  with_server(() => {
    for i in 0..100 { _ = upload("logs/{i.zero_pad(35)}") }
    enable([month])
    wait(30s)
    runtime.simulate_memory_shortage(true)
    enable([Rule { ..month, delete_after_seconds: 1, min_age_seconds: 0 }])
    expect becomes_true(5m, () => stored_ids() == [])
  })
}

test "when memory is short, new rules remove what they can before they add markers" {
  with_server(() => {
    for i in 0..3 {
      for folder in ["exports", "logs"] { _ = upload("{folder}/{i}") }
    }

    wait(5s)
    runtime.simulate_memory_shortage(true)
    enable([
      rule_named("logs", prefix: "logs/", delete: 1),
      rule_named("exports", prefix: "exports/", age: 2_592_000, delete: 1),
    ])

    wait(5s)
    expect stored_ids().sorted() == [1, 3, 5, 10, 11, 12]  // The logs' markers had 7 to 9.
  })
}

// A few names of this size are more than a store that's short of memory lets a sweep schedule.
fn long_name(start: Str, number: Int) -> Text { "{start}{number}".pad_end(1024, 'n') }

// Ages are whole hours, so nothing falls due in the minutes that cleanup is given to catch up.
test "when memory is short, the server removes just what it forecast" (seed: u64) {
  set_time_limit(120s)
  var rng = random.new(seed)
  with_server(() => {
    enable(draw_rules(edit rng))
    for _ in 0..16 {
      name = long_name(drawn_prefixes[rng.below(3)], rng.below(3))
      _ = if rng.below(4) == 0 {
        delete(name)
      } else {
        upload("{name}?tag={["x", "y"][rng.below(2)]}")
      }
    }

    wait(3s)
    runtime.simulate_memory_shortage(true)
    enable(draw_rules(edit rng))
    entries = entries_of(member().get("/forecast"))
    for span in [10m, 1h, 1h, 2h] {
      wait(span)
      stored = stored_ids()
      for entry in entries {
        is_due = entry.removed_at is some(time) and time <= Clock.now()
        expect stored.any(id => entry.version == id) == not is_due
      }
    }
  })
}
