// Headers that put a condition on an upload or a delete.
import random
import tasks
import server/scenarios { TestClient, becomes_true, count_files_containing, wait, write_bytes }
import ../main { with_server }
import ./client { delete, download, expect_refusal, ids_in, member, stored_ids, upload }
import ./drawn { drawn_names }

with scenarios

fn if_absent() -> TestClient { member().with_header("if-none-match", "*") }

test "If-None-Match: * only stores a file if its name shows none" {
  keyed = if_absent().with_header("idempotency-key", "key")
  with_server(() => {
    first = keyed.put("/objects/f", "first", :text)
    again = keyed.put("/objects/f", "first", :text)
    expect first.status() == 201 and again.status() == 201 and again.body == first.body
    expect_refusal(if_absent().put("/objects/f", "a refused body", :text), :exists)
    expect stored_ids() == [1] and download("f").body == "first"
    expect becomes_true(1m, () => count_files_containing("a refused body") == 0)

    _ = delete("f")
    expect if_absent().put("/objects/f", "second", :text).status() == 201
  })
}

test "If-None-Match: * goes by what the name shows once the whole upload has come" {
  shows_at_end = each(true, false)
  with_server(() => {
    if not shows_at_end { _ = upload("g") }
    statuses = tasks.map_index(2, i => {
      if i == 0 {
        return if_absent().with_slow_body(10s).put("/objects/g", "slow", :text).status()
      }

      wait(2s)
      if shows_at_end { upload("g").status() } else { delete("g").status() }
    })

    expect statuses == if shows_at_end { [412, 201] } else { [201, 200] }
    expect download("g").body == if shows_at_end { "some text" } else { "slow" }
  })
}

test "of many uploads at once with If-None-Match: *, exactly one is stored" {
  set_time_limit(120s)
  with_server(() => {
    statuses = simulate(
      only: [],
      () => tasks.map_index(16, i => if_absent().put("/objects/h", "text {i}", :text).status()),
    )
    expect statuses.count(status => status == 201) == 1
    for i, status in statuses { expect status == 412 or download("h").body == "text {i}" }
    expect stored_ids() == [1]
  })
}

test "any other condition on a write is refused, after an unknown parameter" {
  with_server(() => {
    _ = upload("f")
    for (header, value) in [
      ("If-Match", `"x"`),
      ("If-Match", "*"),
      ("If-None-Match", `"x"`),
      ("If-Unmodified-Since", "Sat, 01 Jan 2000 00:00:00 GMT"),
    ] {
      client = member().with_header(header, value)
      for reply in [client.put("/objects/f", "text", :text), client.delete("/objects/f")] {
        expect_refusal(reply, :unsupported_condition)
      }

      expect_refusal(client.put("/objects/f?x=1", "text", :text), :unknown_parameter, "x")
      expect_refusal(client.delete("/objects/f?x=1"), :unknown_parameter, "x")
    }

    expect_refusal(if_absent().delete("/objects/f"), :unsupported_condition)
    expect stored_ids() == [1]
    cached = member().with_header("if-none-match", download("f").header("etag"))
    expect cached.get("/objects/f").status() == 304
  })
}

const condition_headers: List<Text> = ["if-none-match", "If-Match", "IF-UNMODIFIED-SINCE"]
const condition_values: List<Text> = ["", `"x"`, `*, "x"`, `"*"`, "Sat, 01 Jan 2050 00:00:00 GMT"]

// A header may come twice, or with others.
fn draw_conditions(edit rng: random.Rng) -> List<(Text, Text)> {
  List.filled_by(
    [0, 1, 1, 1, 2][rng.below(5)],
    _ => (
      condition_headers[rng.below(2) * rng.below(3)],
      if rng.below(3) == 0 { condition_values[rng.below(condition_values.size)] } else { "*" },
    ),
  )
}

// A test client leaves out a header that's empty, so this writes the request itself.
fn send_with_headers(method: Str, path: Str, headers: [(Text, Text)]) -> Text {
  lines = (member().headers + headers).map(((name, value)) => "{name}: {value}\r\n").join("")
  request = "{method} {path} HTTP/1.1\r\nhost: localhost\r\ncontent-length: 0\r\n{lines}\r\n"
  write_bytes("raw", request, 5s).bytes().utf8_lossy()
}

test "a condition on a write is obeyed or refused, and a refused write changes nothing" (
  seed: u64,
) {
  set_time_limit(120s)
  var rng = random.new(seed)
  with_server(() => {
    for _ in 0..12 {
      name = drawn_names[rng.below(3)]
      (is_upload, conditions) = (rng.below(3) > 0, draw_conditions(edit rng))
      (before, is_shown) = (member().get("/versions").body, download(name).status() == 200)
      (status, code) = if conditions.is_empty() {
        (if is_upload { 201 } else if is_shown { 200 } else { 404 }, "")
      } else if is_upload and conditions == [("if-none-match", "*")] {
        if is_shown { (412, "exists") } else { (201, "") }
      } else {
        (400, "unsupported_condition")
      }

      method = if is_upload { "PUT" } else { "DELETE" }
      reply = send_with_headers(method, "/objects/{name}", conditions)
      expect reply.starts_with("HTTP/1.1 {status}") and reply.contains(code)
      expect (member().get("/versions").body == before) == (status >= 400)
    }
  })
}

test "If-Modified-Since and If-Range are ignored on a write" {
  with_server(() => {
    for (header, value) in [
      ("If-Modified-Since", "Sat, 01 Jan 2050 00:00:00 GMT"),
      ("If-Range", `"x"`),
    ] {
      client = member().with_header(header, value)
      expect client.put("/objects/f", "text", :text).status() == 201
      expect client.delete("/objects/f").status() == 200
    }

    versions = member().get("/versions")
    expect ids_in(versions) == [1, 2, 3, 4]
    for i, is_marker in ["false", "true", "false", "true"] {
      expect versions.json_at("entries.{i}.is_marker") == is_marker
    }
  })
}
