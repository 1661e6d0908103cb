// A forecast's stamp tells which prefix it was under, and whether cleanup has done anything since.
// To a caller it's just a text.
import error
import ./rule { Rule, only_differ_within }
import ./state { State }

// The count is last, since cutting off the end of a prefix would widen it.
pub fn stamp_of(state: State, prefix: Str) -> Text {
  claim prefix_of_stamp(result) == prefix

  if prefix.is_empty() { "{state.cleanup_count()}" } else { "{prefix}@{state.cleanup_count()}" }
}

pub fn prefix_of_stamp(stamp: Str) -> Str { stamp[..stamp.find_last('@') else 0] }

// The count never falls, so a stamp that has changed never comes back.
pub proof fn each_count_has_its_own_stamp(a: State, b: State, prefix: Str) {
  claim (stamp_of(a, prefix) == stamp_of(b, prefix)) == (a.cleanup_count() == b.cleanup_count())
}

// Refuses a stamp that doesn't vouch for replacing the enabled rules with `rules`.
pub fn check_stamp(stamp: Str, state: State, rules: [Rule]) {
  prefix = prefix_of_stamp(stamp)
  if stamp != stamp_of(state, prefix) {
    fail error.conflict(
      "Forecast the rules again, check what they would now remove, and send the new stamp.",
      code: "forecast_outdated",
    )
  }

  if not only_differ_within(prefix, state.policy.rules, rules) {
    fail error.conflict(
      "Forecast the rules again, under a prefix that covers each rule that you add, change or drop.",
      code: "forecast_too_narrow",
    )
  }
}
