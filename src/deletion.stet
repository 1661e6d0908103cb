// Whether the rules delete a file, and when. Only its current version has a say in that.
import ./rule { Rule, RuleName }
import ./version { Version }

// `at` is when the delete is due. Like a plan, it doesn't depend on the clock, and may be past.
pub data Deletion { at: Moment, rule: RuleName }

// Returns the longest wait that a matching rule asks for, and the first rule that asks for it.
fn longest_wait(rules: [Rule], name: Str, version: Version) -> (Int, Size)? {
  var best: (Int, Size)? = none
  for at, rule in rules {
    seconds = rule.delete_after_seconds else continue
    if best is some((longest, _)) and seconds <= longest { continue }
    if rule.matches(name, version.tags) { best = (seconds, at) }
  }

  best
}

fn first_keeper(rules: [Rule], name: Str, version: Version) -> Size? {
  rules.find_where(rule => rule.delete_after_seconds is none and rule.matches(name, version.tags))
}

// Returns none unless this is a file's current content, and the rules will delete it.
pub fn deletion_of(rules: [Rule], name: Str, version: Version) -> Deletion? {
  if not version.is_visible() { return none }
  (seconds, rule) = try longest_wait(rules, name, version)
  if first_keeper(rules, name, version) is not none { return none }
  Deletion { at: version.created_at + Duration.from_seconds(seconds), rule: rules[rule].name }
}

// If one matching rule would delete a file and others keep it current, returns the first of those.
pub fn overruling_keeper(rules: [Rule], name: Str, version: Version) -> Size? {
  if not version.is_visible() or longest_wait(rules, name, version) is none { return none }
  first_keeper(rules, name, version)
}

// Like a caller's marker, it has the tags of the version that it hides.
pub fn Deletion.marker_for(self, hidden: Version) -> Version {
  Version { content: none, tags: hidden.tags, created_at: @at, deleted_by_rule: @rule }
}

pub fn Deletion.hide(self, version: Version) -> Version { Version { ..version, replaced_at: @at } }
