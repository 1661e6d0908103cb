// These tests run the real server on a simulated network, disk and clock.
import server/scenarios { Reply, TestClient, anonymous, as_user, kill, start }

with scenarios

fn with_server(scene: fn()) {
  scenarios.run(main, settings: ["TOKENS=mo:[REDACTED]"], scene)
}

fn member() -> TestClient {
  as_user("mo").with_header("authorization", "Bearer [REDACTED]")
}

fn upload(target: Str, text: Str = "some text") -> Reply {
  member().put("/objects/{target}", text, :text)
}

test "each upload is a new version, even after a crash" {
  with_server(() => {
    first = upload("logs/app.log", "abc")
    expect first.status() == 201 and first.int_at("version") == 1
    expect first.text_at("name") == "logs/app.log" and first.int_at("content.size") == 3
    expect first.text_at("content.sha256").starts_with("ba7816bf")
    kill()
    start([])
    expect upload("logs/app.log").int_at("version") == 2
  })
}

test "an upload needs a token and a good name" {
  with_server(() => {
    expect anonymous().put("/objects/a", "text", :text).status() == 401
    for name in ["a/", "a//b", "a/../b", "a%0Ab"] { expect upload(name).status() == 400 }
    expect upload("a".repeat(1025)).status() == 400
    expect upload("caf%C3%A9/50%25%20off").text_at("name") == "café/50% off"
  })
}
