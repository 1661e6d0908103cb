// Values that several modules' tests build.
import server/attachments
import ./rule { Lifetime, Rule, RuleName, Seconds }
import ./version { Content, Tags }

pub fn at(seconds: Int) -> Moment { Moment.from_seconds(seconds) }

pub fn content(text: Str = "") -> Content {
  Content { file: attachments.fake_file(text), media_type: "text/plain" }
}

// With only a name, it matches every version, and lets each go as soon as it's replaced.
pub fn rule_named(
  name: RuleName,
  prefix: Str = "",
  tags: Tags = [],
  age: Seconds = 0,
  newer: Size = 0,
  delete: Lifetime? = none,
) -> Rule {
  Rule {
    name,
    prefix,
    tags,
    min_age_seconds: age,
    min_newer_versions: newer,
    delete_after_seconds: delete,
  }
}
