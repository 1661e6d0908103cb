#!/usr/bin/env python3
"""Fills the built server's memory, and checks that cleanup makes room. Nothing else can.

MEMORY_MIB, NAME_BYTES and RULE_COUNT set the sizes. slow/largest.sh sets them to the limits.
It fills one file's history, or with DATED set, files that are written once and that the rules delete.
"""
import itertools
import json
import os

from harness import TAG_QUERY, TAGS, call, server, upload_until_full, wait_until

MEMORY_MIB = int(os.environ.get("MEMORY_MIB", 32))
NAME_BYTES = int(os.environ.get("NAME_BYTES", 8))
RULE_COUNT = int(os.environ.get("RULE_COUNT", 1))
RULES = [{"name": f"rule {i}", "prefix": "", "tags": TAGS, "min_age_seconds": 0} for i in range(RULE_COUNT)]
NAMES = itertools.repeat("n")
if "DATED" in os.environ:
    NAMES = itertools.count()
    RULES = [rule | {"delete_after_seconds": 1} for rule in RULES]


def next_target():
    return f"/objects/{next(NAMES):n>{NAME_BYTES}}?{TAG_QUERY}"


with server(STET_MEMORY=f"{MEMORY_MIB}M"):
    upload_until_full(next_target)
    body = json.dumps({"revision": 0, "rules": RULES})
    assert call("POST", "/forecast?limit=1", body)["entries"][0]["removed_at"]
    assert call("POST", "/forecast?order=soonest&limit=10", body)["entries"][0]["removed_at"]
    call("PUT", "/rules", body)
    wait_until(lambda: call("GET", "/versions?limit=1")["next"] is None, 2 * MEMORY_MIB)
    call("PUT", next_target(), "there's room again")
