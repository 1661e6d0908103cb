// What the store keeps about each version of a file.
import server/attachments
import ./rule { RuleName }

const max_name_bytes = 1024

// A file's name, such as "exports/2027/users.csv".
pub type Name = Text where is_name(it)

// Clients and proxies rewrite paths that have empty or dotted segments, so a file with such a name
// couldn't always be reached.
fn is_name(text: Str) -> Bool {
  text.size <= max_name_bytes
    and text.bytes.all(byte => byte >= ' ' and byte != 0x7f)
    and text.split('/').all(segment => segment is not "" | "." | "..")
}

// One more letter mends a last segment that's empty or dotted, and nothing mends any other fault.
pub fn starts_a_name(prefix: Str) -> Bool {
  claim result == any name: Text { is_name(name) and name.starts_with(prefix) }

  prove every name: Text {
    if is_name(name) and name.starts_with(prefix) and name != prefix { is_name("{prefix}x") }
  } by {
    if prefix.find_last('/') is some(slash) and name.starts_with(prefix) {
      folder = prefix.bytes[..slash]
      parts_join(folder, '/', name.bytes[slash + 1..])
      parts_join(folder, '/', prefix.bytes[slash + 1..] + ['x'])
      prove prefix.bytes + ['x'] == folder + ['/'] + (prefix.bytes[slash + 1..] + ['x'])
    }
  }

  is_name(prefix) or is_name("{prefix}x")
}

// What a listing's names start with. It needn't end at a slash.
pub type Prefix = Text where it.size <= max_name_bytes

// Ids rise in the order that versions are written, whatever the clock says.
pub type VersionId = Int

// A label, such as "temporary" or "team=billing". Tags are compared byte for byte.
pub type Tag = Text where 1 <= it.size <= 128
pub type Tags = List<Tag> where it.size <= 10

// Whoever sends "audit,hold" means two tags, and a hold on either would miss the file. An older
// store may have such a tag, so markers and rules can too.
pub type UploadTags = Tags
  where it.all(tag => not tag.has(',')), "can't have a comma, so send each tag as its own parameter"

pub type MediaType = Text where it.size <= 255

pub data Content { file: attachments.File, media_type: MediaType }

pub data Version {
  content: Content?,  // A deletion marker has none.
  tags: Tags = [],
  created_at: Moment,
  // This is stored, since the version that replaced this one may be removed first.
  replaced_at: Moment? = none,
  deleted_by_rule: RuleName? = none,  // Only a marker that cleanup added has one.
}

pub fn Version.is_marker(self) -> Bool { @content is none }

pub fn Version.is_current(self) -> Bool { @replaced_at is none }

// Whether this is what a download of its name returns.
pub fn Version.is_visible(self) -> Bool { @is_current() and not @is_marker() }

expect is_name(each("a", "logs/2027/app.log", "résumé 1.pdf", "a/..b"))
expect not is_name(each("", "/a", "a/", "a//b", "a/./b", "../a", "a\nb"))
expect is_name("a".repeat(1024)) and not is_name("a".repeat(1025))
