// What a forecast says, in order of name.
import time
import server/scenarios { day, wait }
import ../main { with_server }
import ../rule { Rule }
import ./client { member, overlapping_rules, reasons_in, write_sample_files }

with scenarios

test "a forecast says when and why each version goes, and removes nothing" {
  with_server(() => {
    write_sample_files()
    reply = member().post("/forecast", overlapping_rules)
    expect reasons_in(reply)
      == "expired expired hides_nothing expired too_few_newer current no_rule current"

    replaced_at = time.parse(reply.text_at("entries.0.replaced_at")) else panic("not a time")
    expect reply.text_at("entries.0.removed_at") == "{replaced_at + day * 3}"
    expect reply.json_at("entries.0.why.rules") == `["audit"]`
    expect reply.text_at("entries.2.removed_at") == reply.text_at("entries.0.removed_at")
    expect reply.json_at("entries.3.why.rules") == `["logs","last two"]`
    expect reply.text_at("entries.3.why.text")
      == "Rule 'logs' keeps it for 1 day after it was replaced, and no rule keeps it longer. "
        + "Rule 'last two' needs 2 newer versions, and it has 2 left when its turn comes."
    expect reply.json_at("entries.4.removed_at") == "null"
    expect reply.text_at("entries.4.why.text")
      == "Rule 'last two' needs 2 newer versions, and it has 1 left when its turn comes."

    wait(day * 4)
    expect member().get("/versions").int_at("entries.size") == 8
  })
}

test "a forecast is the same a page at a time" {
  with_server(() => {
    write_sample_files()
    whole = member().post("/forecast", overlapping_rules)
    var cursor = ""
    for i in 0..6 {
      page = member().post("/forecast?prefix=logs/&limit=1&cursor={cursor}", overlapping_rules)
      expect page.json_at("entries.0") == whole.json_at("entries.{i}")
      if i < 5 { cursor = page.text_at("next") } else { expect page.json_at("next") == "null" }
    }
  })
}
