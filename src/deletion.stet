// Whether the rules delete a file, and when. Only its current version has a say in that.
import ./rule { Rule, RuleName }
import ./version { Version }

// `at` is when the delete is due. Like a plan, it doesn't depend on the clock, and may be past.
pub data Deletion { at: Moment, rule: RuleName }

// Whether the rule at `at` matches and waits `seconds`, and no other that matches waits longer, or
// as long if it's listed earlier.
pub spec fn is_longest_wait(
  seconds: Int,
  at: Int,
  rules: [Rule],
  name: Str,
  version: Version,
) -> Bool {
  rules.get(at) is some(rule)
    and rule.matches(name, version.tags)
    and rule.delete_after_seconds == seconds
    and every i, other in rules {
      if other.matches(name, version.tags) and other.delete_after_seconds is some(wait) {
        wait < seconds or (wait == seconds and at <= i)
      }
    }
}

// Returns the longest wait that a matching rule asks for, and the first rule that asks for it.
fn longest_wait(rules: [Rule], name: Str, version: Version) -> (Int, Size)? {
  claim match result {
    some((seconds, at)) => is_longest_wait(seconds, at, rules, name, version)
    none => every rule in rules {
      rule.delete_after_seconds is none or not rule.matches(name, version.tags)
    }
  }

  var best: (Int, Size)? = none
  for at, rule in rules {
    seconds = rule.delete_after_seconds else continue
    if best is some((longest, _)) and seconds <= longest { continue }
    if rule.matches(name, version.tags) { best = (seconds, at) }
  }

  best
}

fn first_keeper(rules: [Rule], name: Str, version: Version) -> Size? {
  rules.find_where(rule => rule.delete_after_seconds is none and rule.matches(name, version.tags))
}

// Returns none unless this is a file's current content, and the rules will delete it.
pub fn deletion_of(rules: [Rule], name: Str, version: Version) -> Deletion? {
  claim (result is not none)
    == (version.content is not none
      and version.replaced_at is none
      and (any rule in rules { rule.matches(name, version.tags) })
      and every rule in rules {
        if rule.matches(name, version.tags) { rule.delete_after_seconds is not none }
      })

  // It's due after the longest wait, and names the first rule that asks for that.
  claim if result is some(deletion) {
    any at, rule in rules {
      rule.name == deletion.rule
        and rule.delete_after_seconds is some(seconds)
        and is_longest_wait(seconds, at, rules, name, version)
        and deletion.at == version.created_at + Duration.from_seconds(seconds)
    }
  }

  if not version.is_visible() { return none }
  (seconds, rule) = try longest_wait(rules, name, version)
  if first_keeper(rules, name, version) is not none { return none }
  Deletion { at: version.created_at + Duration.from_seconds(seconds), rule: rules[rule].name }
}

// If one matching rule would delete a file and others keep it current, returns the first of those.
pub fn overruling_keeper(rules: [Rule], name: Str, version: Version) -> Size? {
  if not version.is_visible() or longest_wait(rules, name, version) is none { return none }
  first_keeper(rules, name, version)
}

// Like a caller's marker, it has the tags of the version that it hides.
pub fn Deletion.marker_for(self, hidden: Version) -> Version {
  Version { content: none, tags: hidden.tags, created_at: @at, deleted_by_rule: @rule }
}

pub fn Deletion.hide(self, version: Version) -> Version { Version { ..version, replaced_at: @at } }

// A file's history, newest first, as it will be once the rules have deleted it. If they won't, it's
// the same. The forecast shows the plan for this.
pub spec fn once_deleted(rules: [Rule], name: Str, history: [Version]) -> [Version] {
  newest = history.first() else return history
  deletion = deletion_of(rules, name, newest) else return history
  [deletion.marker_for(newest), deletion.hide(newest)] + history[1..]
}
