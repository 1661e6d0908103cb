// Which files may need cleanup, so that the others are never scheduled.
part of state

// Whether a name has a marker or a version that's been replaced.
fn State.has_more_than_content(self, name: Str) -> Bool {
  claim result == any id: VersionId {
    @versions.row((name, id)) is some(version) and not version.is_visible()
  }

  for row in @versions.all().under(name) {
    prove identical(@versions.row((name, row.key().1)), some(row.value()))
    if not row.value().is_visible() { return true }
  }

  false
}

pub spec fn may_have_work(
  rules: [Rule],
  rows: SpecMap<(Text, VersionId), Version>,
  name: Str,
) -> Bool {
  opaque
  (any rule in rules { name.starts_with(rule.prefix) }) and any id: VersionId {
    rows.get((name, id)) is some(version)
      and (not version.is_visible() or will_delete(rules, rows, name))
  }
}

// Rules out most files without reading their histories: those outside every rule's prefix, and
// those that only have their current content, if the rules won't delete it.
pub fn State.may_need_cleanup(self, name: Str) -> Bool {
  claim result == may_have_work(@policy.rules, @versions.contents(), name)
  claim not result or @has_name(name)

  @policy.rules.any(rule => name.starts_with(rule.prefix))
    and (@has_more_than_content(name) or @next_deletion(name) is not none)
}

// No file is ruled out if the forecast deletes it, or removes one of its versions.
pub proof fn ruled_out_has_nothing_due(state: State, name: Str) {
  spec versions = state.history(name).versions
  spec ahead = once_deleted(state.policy.rules, name, versions)
  spec fates = plan.fates_of(state.policy.rules, name, ahead)
  claim state.may_need_cleanup(name)
    or (ahead.size == versions.size and every fate in fates { fate.due is none })

  if state.history(name).ids.first() is some(newest) {
    prove state.is_newest(name, newest)
      and identical(state.versions.row((name, newest)), versions.first())
  }
}
