// Values that several modules' tests build.
import server/attachments
import ./version { Content }

pub fn at(seconds: Int) -> Moment { Moment.from_seconds(seconds) }

pub fn content(text: Str = "") -> Content {
  Content { file: attachments.fake_file(text), media_type: "text/plain" }
}
