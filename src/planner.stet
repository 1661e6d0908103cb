// Works out the same fates as `fates_of`, a version at a time, without holding the versions. A
// server that's full stops any task that needs much memory, and that's when cleanup matters most.
part of plan

// Start with a file's newest version, pass each older one to `next`, and end with `finish`.
pub type Planner {
  matcher: read Matcher,
  newest: Version,
  survivors: Survivors,
  last_to_go: Fate? = none,  // of the older versions so far. One that's kept counts as the last.
}

// Whether `fates` is the plan for `history`, and this has had the first `count` of its versions.
pub spec fn Planner.has_reached(self, history: [Version], fates: [Fate], count: Int) -> Bool {
  opaque
  is_plan(fates, @matcher.rules, @matcher.name, history)
    and 1 <= count <= history.size
    and identical(@newest, history[0])
    and (every time: Moment {
      @survivors.left_at(time) == fates[..count].count(fate => fate.counts_at(time))
    })
    and match @last_to_go {
      some(last) => (any i in 1..count { fates[i] == last })
        and every i in 1..count { last.goes_no_sooner_than(fates[i]) }
      none => count == 1
    }
}

fn Fate.goes_no_sooner_than(self, other: Fate) -> Bool { other.is_due(@due else return true) }

pub fn Planner.new(matcher: Matcher, take newest: Version) -> Planner {
  claim every history: List<Version>, fates: List<Fate> {
    if is_plan(fates, matcher.rules, matcher.name, history)
        and identical(history.first(), some(newest)) {
      result.has_reached(history, fates, 1)
    }
  }

  var survivors = Survivors {}
  survivors.add(fate_of(matcher.rules, matcher.strictest(newest.tags), newest, survivors))
  Planner { matcher, newest, survivors }
}

pub fn Planner.next(edit self, version: Version) -> Fate {
  claim every history: List<Version>, fates: List<Fate>, at: Int {
    if (old self).has_reached(history, fates, at) and identical(history.get(at), some(version)) {
      result == fates[at] and @has_reached(history, fates, at + 1)
    }
  }

  fate = fate_of(@matcher.rules, @matcher.strictest(version.tags), version, @survivors)
  @survivors.add(fate)
  if not (@last_to_go is some(last) and last.goes_no_sooner_than(fate)) { @last_to_go = fate }
  fate
}

// Returns the fate of the newest version, since a marker's depends on all the others.
pub fn Planner.finish(self) -> Fate {
  claim every history: List<Version>, fates: List<Fate> {
    if @has_reached(history, fates, history.size) { result == fates[0] }
  }

  if not (@newest.is_current() and @newest.is_marker()) {
    return fate_of(@matcher.rules, @matcher.strictest(@newest.tags), @newest, Survivors {})
  }

  match @last_to_go {
    some(last) => fate_of_marker(@matcher.rules, @matcher.name, @newest, [last])
    none => fate_of_marker(@matcher.rules, @matcher.name, @newest, [])
  }
}
