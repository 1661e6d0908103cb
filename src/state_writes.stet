// The changes that callers make: uploads, deletes and new rules.
part of state

// Each review reads a file's whole history, and other writers wait for it.
const max_versions_per_name = 100_000

pub fn State.upload(
  edit self,
  name: Name,
  take content: Content,
  take tags: UploadTags,
  now: Moment,
) -> (VersionId, Version) {
  if @versions.count_under(name) >= max_versions_per_name {
    fail error.conflict(code: "too_many_versions")
  }

  version = Version { content, tags, created_at: now }
  (@make_current(name, version), version)
}

// Hides a file behind a marker, which it returns. The marker has the tags of the version that it
// replaces, so that a rule for those tags can clean up both.
pub fn State.delete(edit self, name: Name, now: Moment) -> (VersionId, Version) {
  (_, current) = error.found(@current(name))
  if current.is_marker() { fail error.new(404, code: "deleted") }
  marker = Version { content: none, tags: current.tags, created_at: now, deleted_by_rule: none }
  (@make_current(name, marker), marker)
}

fn State.make_current(edit self, name: Str, version: Version) -> VersionId {
  claim if (old self).is_valid() and version.is_current() { @is_valid() }

  if @current(name) is some((id, previous)) {
    @versions.put((name, id), Version { ..previous, replaced_at: version.created_at })
  }

  @last_id += 1
  @versions.insert((name, @last_id), version)
  if @may_need_cleanup(name) { @schedule.request_review(name, version.created_at) }
  @last_id
}

pub fn State.enable(edit self, take rules: Rules, now: Moment) {
  @policy = Policy { revision: @policy.revision + 1, rules: Frozen.of(rules) }
  @schedule.restart_sweep(now)
}
