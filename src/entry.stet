// How a version is shown to callers.
import json { Json }
import ./version { Tags, Version, VersionId }

pub data ContentSummary { size: Int, sha256: Text, media_type: Text }

pub data Entry {
  name: Text,
  version: VersionId,
  is_marker: Bool,
  content: ContentSummary?,
  tags: Tags,
  created_at: Moment,
  replaced_at: Moment?,
  deleted_by_rule: Text?,
}

pub Entry is Json { writes_null = true }

pub fn Entry.new(name: Str, id: VersionId, version: Version) -> Entry {
  Entry {
    name,
    version: id,
    is_marker: version.is_marker(),
    content: version.content.map(content => ContentSummary {
      size: content.file.blob.size,
      sha256: content.file.sha256,
      media_type: content.media_type,
    }),
    tags: version.tags,
    created_at: version.created_at,
    replaced_at: version.replaced_at,
    deleted_by_rule: version.deleted_by_rule,
  }
}
