// Which rules are accepted, and how an edit replaces the enabled ones.
import json
import tasks
import server/scenarios { Reply, kill, start }
import ../fixtures { rule_named }
import ../main { with_server }
import ../version { Tags }
import ./client {
  admin, current_revision, expect_refusal, keep_for, member, overlapping_rules, upload,
  write_sample_files,
}

with scenarios

test "a rule that's incomplete, misspelled, out of range or named twice is refused" {
  with_server(() => {
    for rules in [
      `{"name":"r","min_age_seconds":1}`,
      `{"name":"r","prefix":""}`,
      `{"name":"r","prefix":"","min_age_seconds":1,"tag":["temporary"]}`,
      `{"name":"r","prefix":"","min_age_seconds":-1}`,
      `{"name":"r","prefix":"","min_age_seconds":31557600001}`,
      `{"name":"r","prefix":"","min_age_seconds":1,"min_newer_versions":-1}`,
      `{"name":"r","prefix":"a","min_age_seconds":1},{"name":"r","prefix":"b","min_age_seconds":1}`,
    ] {
      expect member().post("/forecast", "\{\"rules\":[{rules}]}").status() == 400
    }
  })
}

test "a wait before a delete is a whole number of seconds, up to the longest age, or null" {
  rule = `{"name":"r","prefix":"","tags":[],"min_age_seconds":0,"min_newer_versions":0`
  with_server(() => {
    for seconds in ["0", "-1", "1.5", `"30"`, "true", "31557600001"] {
      body = "\{\"revision\":0,\"rules\":[{rule},\"delete_after_seconds\":{seconds}}]}"
      expect admin().post("/forecast", body).status() == 400
      expect admin().put("/rules", body).status() == 400
    }

    expect current_revision() == 0
    for revision, seconds in ["null", "1", "31557600000"] {
      sent = "{rule},\"delete_after_seconds\":{seconds}}"
      body = "\{\"revision\":{revision},\"rules\":[{sent}]}"
      expect admin().post("/forecast", body).status() == 200
      expect admin().put("/rules", body).status() == 200
      expect admin().get("/rules").json_at("rules.0")
        == if seconds == "null" { "{rule}}" } else { sent }
    }
  })
}

// Sends holds on these prefixes to both routes that take rules. They needn't fit a rule's type.
fn send_holds(prefixes: [Text]) -> List<Reply> {
  rules = List.filled_by(prefixes.size, i => {
    "\{\"name\":\"hold {i}\",\"prefix\":{json.quote(prefixes[i])},\"min_age_seconds\":1000}"
  })

  body = "\{\"revision\":{current_revision()},\"rules\":[{rules.join(",")}]}"
  [admin().post("/forecast", body), admin().put("/rules", body)]
}

test "a rule is refused if no name starts with its prefix, and the first of those is named" {
  letters = "a".repeat(1023)
  unmatched: List<Text> = [
    "/logs/legal/",
    "/",
    "logs//",
    "./logs/",
    "logs/../x",
    "logs\n",
    letters + "/",
    letters + "aa",
  ]
  with_server(() => {
    for prefix in unmatched {
      for later in ["logs/", "/", letters + "aa"] {
        for reply in send_holds(["logs/", prefix, later]) {
          expect reply.status() == 400 and reply.text_at("field") == "rules[1].prefix"
        }
      }
    }

    expect current_revision() == 0
    for prefix in ["", "logs/", ".", "logs/.", "logs/..", letters + "a"] {
      for reply in send_holds(["logs/", prefix]) { expect reply.status() == 200 }
    }

    _ = upload("logs/a")
    for path in ["/objects", "/versions", "/forecast"] {
      expect member().get("{path}?prefix=/logs/").int_at("entries.size") == 0
    }
  })
}

test "the largest rules are accepted, even if every character in them is escaped" {
  tags: Tags = List.filled_by(10, i => "{i}".pad_start(128, '<'))
  rules = List.filled_by(
    100,
    i => rule_named(
      "{i}".pad_start(100, '<'),
      prefix: "<".repeat(1024),
      tags: tags,
      age: 31_557_600_000,
      newer: 1 << 56,
    ),
  )

  // Go's encoder escapes <, > and & like this.
  body = json.object().put("revision", 0).put("rules", rules).finish().replace("<", `\u003c`)
  with_server(() => {
    expect admin().post("/forecast", body).status() == 200
    expect admin().put("/rules", body).status() == 200
    expect admin().get("/rules").text_at("rules.99.prefix") == rules[99].prefix
  })
}

test "enabled rules outlast a crash, and have the forecast that was proposed" {
  with_server(() => {
    write_sample_files()
    proposed = admin().post("/forecast", overlapping_rules)
    expect admin().put("/rules", overlapping_rules).int_at("revision") == 1
    kill()
    start([])
    expect member().get("/forecast").body == proposed.body
    expect admin().put("/rules", admin().get("/rules").body).int_at("revision") == 2
  })
}

test "an edit to an older or a later revision is refused, and changes nothing" {
  with_server(() => {
    for age in [1h, 2h] { keep_for(age) }
    enabled = admin().get("/rules").body
    for revision in [0, 1, 3] {
      reply = admin().put("/rules", "\{\"revision\":{revision},\"rules\":[]}")
      expect_refusal(reply, :rules_changed)
    }

    expect admin().put("/rules", `{"rules":[]}`).status() == 400
    expect admin().get("/rules").body == enabled
  })
}

test "of two edits to the same revision, one is refused" {
  with_server(() => {
    statuses = simulate(
      only: [],
      () => tasks.map_index(2, _ => admin().put("/rules", overlapping_rules).status()),
    )
    expect statuses.sorted() == [200, 409]
  })
}
