#!/usr/bin/env python3
"""Fills the built server's memory, and checks that cleanup makes room. Nothing else can.

MEMORY_MIB, NAME_BYTES and RULE_COUNT set the sizes. slow/largest.sh sets them to the limits.
"""
import json
import os
import time
from concurrent.futures import ThreadPoolExecutor

from harness import TAG_QUERY, TAGS, call, send, server

MEMORY_MIB = int(os.environ.get("MEMORY_MIB", 32))
TARGET = f"/objects/{'n' * int(os.environ.get('NAME_BYTES', 8))}?{TAG_QUERY}"
RULE_COUNT = int(os.environ.get("RULE_COUNT", 1))
RULES = [{"name": f"rule {i}", "prefix": "", "tags": TAGS, "min_age_seconds": 0} for i in range(RULE_COUNT)]


def upload_until_full(_):
    """Uploads as an administrator, whose changes the store is the last to refuse."""
    while "version" in json.load(send("PUT", TARGET, "x", statuses=(201, 507))):
        pass


with server(STET_MEMORY=f"{MEMORY_MIB}M"):
    with ThreadPoolExecutor(8) as pool:
        list(pool.map(upload_until_full, range(8)))

    body = json.dumps({"revision": 0, "rules": RULES})
    assert call("POST", "/forecast?limit=1", body)["entries"][0]["removed_at"]
    call("PUT", "/rules", body)
    deadline = time.monotonic() + 2 * MEMORY_MIB
    while call("GET", "/versions?limit=1")["next"] is not None:
        assert time.monotonic() < deadline, "cleanup didn't make room"
        time.sleep(0.2)
    call("PUT", TARGET, "there's room again")
