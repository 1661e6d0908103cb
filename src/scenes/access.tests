// Who may call each route.
import server/scenarios { anonymous, as_user }
import ../main { with_server }
import ./client { member, overlapping_rules, upload }

with scenarios

test "a stranger can do nothing, and a member can't change the rules" {
  with_server(() => {
    _ = upload("a")
    for path in ["/objects", "/objects/a", "/versions", "/forecast", "/rules"] {
      expect anonymous().get(path).status() == 401 and member().get(path).status() == 200
    }

    expect anonymous().delete("/objects/a").status() == 401
    expect anonymous().post("/forecast", overlapping_rules).status() == 401
    expect anonymous().put("/rules", overlapping_rules).status() == 401
    expect member().put("/rules", overlapping_rules).status() == 403
    expect member().get("/rules").body == `{"revision":0,"rules":[]}`
  })
}

test "a token that was never issued is refused" {
  with_server(() => {
    for token in ["", "ada", "[REDACTED]", "[REDACTED]s"] {
      client = as_user("eve").with_header("authorization", "Bearer {token}")
      expect client.get("/objects").status() == 401
    }
  })
}
