#!/usr/bin/env python3
"""Opens a store that an older build left with cleanup ahead, and sends that build's cursors and stamp.

In old_schedule.tar.gz, the build of 5f08864 stored `logs/a`, `exports/a` twice and `other/a` twice. It
was killed with a delete scheduled for version 1 and a removal for version 2, which are both due by now.
"""
import json

from harness import call, send, server, unpack_store, wait_until

# The first comes after version 3, by name. The second comes after version 1's delete, by time.
BY_NAME = "mVcguGV4cG9ydHMvYQChAw"
SOONEST = (
    "eyJwcmVmaXgiOiIiLCJiZWdhbiI6IjIwMjctMDEtMDlUMDU6NDE6NTguMzI4MDc2WiIsImxhc3QiOlsiMjAyNy0wMS0wOVQw"
    "NTo0MjoxNS4zMTdaIiwibG9ncy9hIiwxXX0"
)
STAMP = "logs/@0"


def ids_in(page):
    return [entry["version"] for entry in page["entries"]]


unpack_store("old_schedule.tar.gz")
with server(DATA="data"):
    wait_until(lambda: ids_in(call("GET", "/versions")) == [3, 4, 5], 30)
    for path in "/versions", "/forecast":
        assert ids_in(call("GET", f"{path}?cursor={BY_NAME}")) == [4, 5]

    # Version 4 only comes after the cursor if it waits as long as that delete did.
    for age, ids in (10, []), (20, [4]):
        body = json.dumps({"rules": [{"name": "all", "prefix": "", "min_age_seconds": age}]})
        assert ids_in(call("POST", f"/forecast?order=soonest&cursor={SOONEST}", body)) == ids

    # Since that stamp, cleanup has made one delete and three removals.
    assert call("GET", "/forecast?prefix=logs/")["stamp"] == "logs/@4"
    outdated = json.dumps({"revision": 1, "rules": [], "stamp": STAMP})
    assert json.load(send("PUT", "/rules", outdated, statuses=(409,)))["error"] == "forecast_outdated"
