// Paging through files and versions.
import server/scenarios { kill, start, wait }
import ../fixtures { rule_named }
import ../main { with_server }
import ./client { delete, enable, ids_in, member, stamp_of, stored_ids, upload }

with scenarios

test "a listing hides deleted files, and its cursor outlasts a restart" {
  with_server(() => {
    for name in ["logs/c", "logs/b", "logs/a", "other"] { _ = upload(name) }
    _ = delete("logs/b")
    first = member().get("/objects?prefix=logs/&limit=1")
    expect first.text_at("entries.0.name") == "logs/a"
    kill()
    start([])
    second = member().get("/objects?prefix=logs/&limit=1&cursor={first.text_at("next")}")
    expect second.text_at("entries.0.name") == "logs/c" and second.json_at("next") == "null"

    versions = member().get("/versions?prefix=logs/b")
    expect versions.int_at("entries.size") == 2
    expect versions.json_at("entries.1.is_marker") == "true"
    expect versions.text_at("entries.0.replaced_at") == versions.text_at("entries.1.created_at")
    for limit in [0, 1001] {
      expect member().get("/objects?limit={limit}").status() == 400
    }
  })
}

test "a cursor that isn't from the same listing gives the first page" {
  with_server(() => {
    for name in ["logs/a", "logs/b", "other/a", "other/b"] { _ = upload(name) }
    foreign = member().get("/versions?prefix=other/&limit=1").text_at("next")
    for path in ["/objects", "/versions", "/forecast"] {
      for cursor in [foreign, foreign.first_bytes(3), "%00"] {
        expect member().get("{path}?prefix=logs/&cursor={cursor}").body
          == member().get("{path}?prefix=logs/").body
      }
    }
  })
}

test "cursors, a prefix's stamp and the cleanup that's ahead all outlast a crash" {
  listings = [
    "/versions?limit=1", "/forecast?order=name&limit=1", "/forecast?order=soonest&limit=1",
  ]
  with_server(() => {
    for name in ["logs/a", "exports/a", "exports/a", "other/a", "other/a"] { _ = upload(name) }
    enable([
      rule_named("logs", prefix: "logs/", delete: 20),
      rule_named("exports", prefix: "exports/", age: 20),
    ])
    wait(3s)
    targets = listings.map(listing => "{listing}&cursor={member().get(listing).text_at("next")}")
    pages = targets.map(target => member().get(target))
    expect pages.map(ids_in) == [[3], [3], [2]]
    stamp = stamp_of(member().get("/forecast?prefix=logs/"))

    kill()
    start([])
    for i, target in targets { expect member().get(target).body == pages[i].body }
    expect stamp_of(member().get("/forecast?prefix=logs/")) == stamp
    wait(22s)
    expect stored_ids() == [3, 4, 5]
  })
}
