// Finds the rules that match each version of a file. Comparing each of a version's tags with each
// of every rule's would take seconds for many versions, so the rules' tags are numbered once.
import ./deletion { Deletion, deletion_of, is_longest_wait }
import ./rule { Rule, Strictest, strictest, strictest_of }
import ./version { Tag, Tags, Version }

pub type Matcher {
  pub readonly rules: [Rule],
  pub readonly name: Text,
  numbers: Map<Tag, Size>,
  needs: List<List<Size>?>,  // Each rule's tags by number, or none if its prefix doesn't match.
}
  claim is_numbering(@numbers)
  claim @needs.size == @rules.size
  claim every at, rule in @rules { are_needs_of(@needs[at], rule, @name, @numbers) }

// Whether each tag has a number of its own.
spec fn is_numbering(numbers: Map<Tag, Size>) -> Bool {
  every tag, number in numbers {
    number < numbers.size and every other, other_number in numbers {
      if other_number == number { other == tag }
    }
  }
}

spec fn are_needs_of(needs: List<Size>?, rule: Rule, name: Str, numbers: Map<Tag, Size>) -> Bool {
  match needs {
    some(needed) => name.starts_with(rule.prefix)
      and needed.size == rule.tags.size
      and every i, tag in rule.tags { numbers.get(tag) == needed[i] }
    none => not name.starts_with(rule.prefix)
  }
}

fn number_tags(edit numbers: Map<Tag, Size>, tags: Tags) -> List<Size> {
  proved require is_numbering(numbers)
  claim is_numbering(numbers) and result.size == tags.size
  claim every i, tag in tags { numbers.get(tag) == result[i] }
  claim every tag, number in old numbers { numbers.get(tag) == number }

  var numbered = List<Size>()
  for at, tag in tags {
    invariant is_numbering(numbers) and numbered.size == at

    next = numbers.size
    numbered.push(numbers.get_or_insert(tag, next))
  }

  numbered
}

pub fn Matcher.new(rules: [Rule], name: Str) -> Matcher {
  from rules
  claim result.rules == rules and result.name == name

  var numbers = Map<Tag, Size>(), needs = List<List<Size>?>()
  for at, rule in rules {
    invariant is_numbering(numbers) and needs.size == at

    needs.push(
      if name.starts_with(rule.prefix) { number_tags(edit numbers, rule.tags) } else { none }
    )
  }

  Matcher { rules, name, numbers, needs }
}

// Goes on to another file. The tags are only numbered again if that's under other rules' prefixes,
// which is seldom so for names that come in order.
pub fn Matcher.move_to(edit self, name: Str) {
  claim @rules == old @rules and @name == name

  for at, rule in @rules {
    if name.starts_with(rule.prefix) == (@needs[at] is none) {
      self = Matcher(@rules, name)
      return
    }
  }

  @name = name
}

// Returns whether each rule matches a version that has these tags.
fn Matcher.matches(self, tags: Tags) -> List<Bool> {
  claim result.size == @rules.size
  claim every at, rule in @rules { result[at] == rule.matches(@name, tags) }

  var has = List.filled(@numbers.size, false)
  for at, tag in tags {
    invariant every known, number in @numbers { has[number] == tags[..at].has(known) }

    if @numbers.get(tag) is some(number) { has[number] = true }
  }

  @needs.map(needs => needs is some(needed) and needed.all(number => has[number]))
}

pub fn Matcher.strictest(self, tags: Tags) -> Strictest? {
  claim result == strictest(@rules, @name, tags)

  matches = @matches(tags)
  strictest_of(@rules, matches)
}

pub fn Matcher.deletion(self, version: Version) -> Deletion? {
  claim result == deletion_of(@rules, @name, version)

  if not version.is_visible() { return none }
  var longest: (Int, Size)? = none
  for at, is_match in @matches(version.tags) {
    invariant every rule in @rules[..at] {
      if rule.matches(@name, version.tags) { rule.delete_after_seconds is not none }
    }

    invariant match longest {
      some((most, first)) => is_longest_wait(most, first, @rules[..at], @name, version)
      none => every rule in @rules[..at] { not rule.matches(@name, version.tags) }
    }

    if not is_match { continue }
    seconds = try @rules[at].delete_after_seconds
    if not (longest is some((most, _)) and most >= seconds) { longest = (seconds, at) }
  }

  (wait, rule) = try longest
  Deletion { at: version.created_at + Duration.from_seconds(wait), rule: @rules[rule].name }
}
