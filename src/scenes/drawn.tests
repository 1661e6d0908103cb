// Random writes and rules, and the check that cleanup did just what a forecast named.
import random
import server/scenarios { kill, start, wait }
import ../fixtures { rule_named }
import ../rule { Lifetime, Rule }
import ./client { Forecasted, delete, download, enable, entries_of, member, upload }

// Each prefix covers a different set of these names, and one name is the start of another.
pub const drawn_names: List<Text> = ["exports/a", "logs/a", "logs/a/b"]
pub const drawn_prefixes: List<Text> = ["exports/", "logs/", "logs/a/", ""]

pub type Action =
  | upload(name: Text, tag: Text)
  | delete(Text)
  | enable(List<Rule>)
  | wait_an_hour
  | crash

pub fn draw_action(edit rng: random.Rng) -> Action {
  name = drawn_names[rng.below(3)]
  match rng.below(12) {
    0..=4 => :upload(name, ["x", "y"][rng.below(2)])
    5..=7 => :delete(name)
    8 => :enable(draw_rules(edit rng))
    9 | 10 => :wait_an_hour
    else => :crash
  }
}

pub fn draw_rules(edit rng: random.Rng) -> List<Rule> {
  List.filled_by(
    rng.below(4),
    i => rule_named(
      "rule {i}",
      prefix: drawn_prefixes[rng.below(4)],
      tags: if rng.below(3) == 0 { ["x"] } else { [] },
      age: 3600 * rng.below(3),
      newer: [0, 0, 0, 1, 2][rng.below(5)],
      delete: Lifetime.of(3600 * rng.below(3)),
    ),
  )
}

// Returns the id of the version or marker that it wrote, if any.
pub fn perform(action: Action) -> Int? {
  match action {
    :upload(name, tag) => return upload("{name}?tag={tag}").int_at("version")
    :delete(name) => {
      planned =
        entries_of(member().get("/forecast")).last_where(entry => entry.name == name)?.deletion
      if download(name).status() != 200 { return none }
      reply = delete(name)

      // A rule's delete can get in between, but only if it's due.
      is_due = planned is some(deletion) and deletion.at <= Clock.now()
      if not (is_due and reply.status() == 404) { return reply.int_at("version") }
    }
    :enable(rules) => enable(rules)
    :wait_an_hour => wait(1h)
    :crash => {
      kill()
      start([])
    }
  }

  none
}

// Checks that what's stored is just what a forecast said would be by now, and returns that.
pub fn expect_stored_as_in(entries: [Forecasted]) -> List<Forecasted> {
  var left = List<Forecasted>()
  for entry in entries {
    left.push(entry)
    if entry.deletion is some(deletion) and deletion.at <= Clock.now() {
      left.push(Forecasted {
        name: entry.name,
        version: none,
        created_at: deletion.at,
        deleted_by_rule: deletion.rule,
        removed_at: deletion.marker_removed_at,
      })
    }
  }

  left.retain(entry => not (entry.removed_at is some(time) and time <= Clock.now()))
  stored = entries_of(member().get("/versions"))
  expect stored.size == left.size
  for i, entry in left {
    expect stored[i].name == entry.name and stored[i].deleted_by_rule == entry.deleted_by_rule
    match entry.version {
      some(id) => expect stored[i].version == id
      // A forecast shows a time that's past as its own.
      none => expect stored[i].created_at <= entry.created_at
    }
  }

  left
}
