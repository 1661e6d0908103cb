// Uploading, downloading and deleting one file.
import tasks
import server/scenarios { anonymous, kill, start, wait }
import ../fixtures { rule_named }
import ../main { with_server }
import ./client { delete, download, enable, expect_refusal, member, stored_ids, upload }

with scenarios

test "each upload is a new version, even after a crash" {
  with_server(() => {
    first = upload("logs/app.log", "abc")
    expect first.status() == 201 and first.int_at("version") == 1
    expect first.text_at("name") == "logs/app.log" and first.int_at("content.size") == 3
    expect first.text_at("content.sha256").starts_with("ba7816bf")
    kill()
    start([])
    expect upload("logs/app.log").int_at("version") == 2
  })
}

test "an upload needs a token and a good name" {
  with_server(() => {
    expect anonymous().put("/objects/a", "text", :text).status() == 401
    for name in ["a/", "a//b", "a/../b", "a%0Ab"] { expect upload(name).status() == 400 }
    expect upload("a".repeat(1025)).status() == 400
    expect upload("caf%C3%A9/50%25%20off").text_at("name") == "café/50% off"
  })
}

test "overwritten and deleted versions can still be downloaded" {
  with_server(() => {
    _ = upload("a/b", "first")
    _ = upload("a/b", "second")
    expect download("a/b").body == "second"
    expect download("a/b").header("content-type").starts_with("text/plain")
    expect delete("a/b").json_at("is_marker") == "true"
    for reply in [download("a/b"), download("a/b?version=3"), delete("a/b")] {
      expect_refusal(reply, :deleted)
    }

    expect download("a/b?version=1").body == "first"
    expect download("a/b?version=2").body == "second"
    _ = upload("a/b", "")
    expect download("a/b").status() == 200 and download("a/b").body == ""
  })
}

test "a name doesn't reach another name's versions" {
  with_server(() => {
    _ = upload("a/b")
    for reply in [download("a"), download("a?version=1"), delete("a")] {
      expect_refusal(reply, :not_found)
    }
  })
}

test "each upload has its own tags, and a marker has those of the version that it replaced" {
  with_server(() => {
    expect upload("a?tag=hold&tag=team%3Dops").json_at("tags") == `["hold","team=ops"]`
    expect delete("a").json_at("tags") == `["hold","team=ops"]`
    expect upload("a").json_at("tags") == "[]"
    expect upload("a?{"tag=x&".repeat(11)}").status() == 400
    expect upload("a?tag={"x".repeat(129)}").status() == 400
  })
}

test "an upload's tag can't have a comma, though a rule's can" {
  with_server(() => {
    for query in ["tag=audit,hold", "tag=audit%2Chold", "tag=a&tag=b%2c", "tag=,"] {
      reply = upload("a?{query}")
      expect reply.status() == 400 and reply.text_at("field") == "tag"
    }

    expect stored_ids() == []
    reply = upload("a?tag=audit&tag=hold")
    expect reply.status() == 201 and reply.json_at("tags") == `["audit","hold"]`
    enable([rule_named("r", tags: ["audit,hold"])])
  })
}

test "uploads to one name at the same time are all kept" {
  with_server(() => {
    ids = simulate(
      only: [],
      () => tasks.map_index(3, i => upload("a", "text {i}").int_at("version")),
    )
    expect ids.sorted() == [1, 2, 3]
    for i, id in ids { expect download("a?version={id}").body == "text {i}" }
    expect download("a").body == download("a?version=3").body
  })
}

test "whatever fails, a retried upload makes one version and keeps the last" {
  with_server(() => {
    _ = upload("a", "first")
    client = member().with_header("idempotency-key", "key")
    _ = simulate(() => client.put("/objects/a", "second", :text))
    expect client.put("/objects/a", "second", :text).int_at("version") == 2
    expect download("a").body == "second" and download("a?version=1").body == "first"
  })
}

test "an upload is ordered by when it ends" {
  with_server(() => {
    replies = tasks.map_index(2, i => {
      if i == 0 {
        return member().with_slow_body(10s).put("/objects/o", "slow", :text)
      }

      wait(2s)
      expect upload("o", "quick").status() == 201
      delete("o")
    })

    expect replies.map(reply => (reply.status(), reply.int_at("version"))) == [(201, 3), (200, 2)]
    expect download("o").body == "slow"
  })
}

test "another write under a used key is refused, and so is a form or an encoded body" {
  keyed = member().with_header("idempotency-key", "key")
  with_server(() => {
    expect keyed.put("/objects/f", "one", :text).status() == 201
    expect keyed.put("/objects/f", "two", :text).status() == 409
    expect keyed.put("/objects/g", "one", :text).status() == 409
    for (header, value) in [
      ("content-type", "multipart/form-data; boundary=b"),
      ("content-encoding", "gzip"),
    ] {
      expect member().with_header(header, value).put("/objects/f", "one", :text).status() == 415
    }

    expect stored_ids() == [1]
  })
}

test "an upload's digests are ignored, and so is a download's plain Range" {
  with_server(() => {
    for (header, value) in [("content-md5", "AAAA"), ("content-digest", "sha-256=:AAAA:")] {
      expect member().with_header(header, value).put("/objects/f", "whole", :text).status() == 201
    }

    reply = member().with_header("range", "bytes=1-2").get("/objects/f")
    expect reply.status() == 200 and reply.body == "whole"
  })
}

test "a name that a proxy could read as going up a folder is refused, even if it's escaped" {
  with_server(() => {
    for name in [`a\..\b`, "a%5C..%5Cb", "a/..;x/b", "a/..%3Bx/b"] {
      expect_refusal(upload(name), :odd_path)
    }
  })
}
