// Cleanup rules, and how those that match the same version combine.
import error
import json { Json }
import ./version { Tags, starts_a_name }

pub type RuleName = Text where 1 <= it.size <= 100

// Up to a thousand years, which is how a rule says "never".
pub type Seconds = Int where 0 <= it <= 31_557_600_000
pub type Lifetime = Seconds where it >= 1

// A rule lets a version go once both of its minimums are met. The prefix and the age have no
// default, so that leaving one out can't remove everything at once.
pub data Rule is Json {
  name: RuleName,
  prefix: Text,  // A new rule's has to pass `check_prefixes`, but an older store's may not.
  tags: Tags = [],
  min_age_seconds: Seconds,  // since the version was replaced
  min_newer_versions: Size = 0,
  delete_after_seconds: Lifetime? = none,  // since the file's current version was written
}

// A forecast explains itself by the rules' names, so they have to differ.
pub type Rules = List<Rule>
  where it.size <= 100 and have_distinct_names(it),
    "must be at most 100 rules, each with its own name"

fn have_distinct_names(rules: [Rule]) -> Bool {
  rules.all(rule => rules.count(other => other.name == rule.name) == 1)
}

// Refuses a rule that could never match, since a hold like that would protect nothing.
pub fn check_prefixes(rules: [Rule]) {
  claim succeeds == every rule in rules { starts_a_name(rule.prefix) }

  first = rules.find_where(rule => not starts_a_name(rule.prefix)) else return
  fail error.with_field(
    error.bad_request(
      "must be the start of a valid name, which has at most 1,024 bytes, no control characters, and no segment that's empty, . or .."
    ),
    "rules[{first}].prefix",
  )
}

// The enabled rules. Each change adds 1 to the revision. The list is shared, since every change to
// the store would otherwise copy it, and a full server hasn't the room.
pub data Policy is Json { revision: Int, rules: Frozen<Rules> }

pub fn Rule.matches(self, name: Str, tags: Tags) -> Bool {
  claim result == (name.starts_with(@prefix) and every tag in @tags { tags.has(tag) })

  name.starts_with(@prefix) and @tags.all(tag => tags.has(tag))
}

// Whether each rule that's in just one of the lists has a prefix that starts with `prefix`.
pub fn only_differ_within(prefix: Str, before: [Rule], after: [Rule]) -> Bool {
  claim result == every rule: Rule {
    if before.has(rule) != after.has(rule) { rule.prefix.starts_with(prefix) }
  }

  before.all(rule => after.has(rule) or rule.prefix.starts_with(prefix))
    and after.all(rule => before.has(rule) or rule.prefix.starts_with(prefix))
}

// Whether two lists have the same rules for a file, in any order.
pub spec fn are_same_for(name: Str, before: [Rule], after: [Rule]) -> Bool {
  (every rule in before { after.has(rule) or not name.starts_with(rule.prefix) })
    and every rule in after { before.has(rule) or not name.starts_with(rule.prefix) }
}

// The positions of the rules that ask the most of a version. It has to satisfy both.
pub data Strictest { by_age: Size, by_count: Size }

// Returns none if no rule matches.
pub fn strictest(rules: [Rule], name: Str, tags: Tags) -> Strictest? {
  claim (result is none) == every rule in rules { not rule.matches(name, tags) }
  claim if result is some(found) { is_strictest(found, rules, name, tags) }

  strictest_of(rules, rules.map(rule => rule.matches(name, tags)))
}

// `matches` says which rules to compare. Of those that ask the same, the first is named.
pub fn strictest_of(rules: [Rule], matches: [Bool]) -> Strictest? {
  require matches.size == rules.size

  var best: Strictest? = none
  for at, rule in rules {
    if not matches[at] { continue }
    var next = best else Strictest { by_age: at, by_count: at }
    if rule.min_age_seconds > rules[next.by_age].min_age_seconds { next.by_age = at }
    if rule.min_newer_versions > rules[next.by_count].min_newer_versions { next.by_count = at }
    best = next
  }

  best
}

pub spec fn is_strictest(found: Strictest, rules: [Rule], name: Str, tags: Tags) -> Bool {
  found.by_age < rules.size
    and found.by_count < rules.size
    and rules[found.by_age].matches(name, tags)
    and rules[found.by_count].matches(name, tags)
    and every rule in rules {
      if rule.matches(name, tags) {
        rule.min_age_seconds <= rules[found.by_age].min_age_seconds
          and rule.min_newer_versions <= rules[found.by_count].min_newer_versions
      }
    }
}
