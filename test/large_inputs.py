#!/usr/bin/env python3
"""Checks the built server for what a simulation can't show: real files, sizes and load.

VERSIONS, LOGS and UPLOAD_MIB set the sizes. slow/largest.sh sets them to the limits.
"""
import hashlib
import json
import os
import time
from concurrent.futures import ThreadPoolExecutor

from harness import NAME, RULES, TAG_QUERY, all_pages, call, send, server, wait_until_empty

VERSIONS = int(os.environ.get("VERSIONS", 2500))
LOGS = int(os.environ.get("LOGS", 1200))
UPLOAD_MIB = int(os.environ.get("UPLOAD_MIB", 64))


def check_large_file():
    chunk = os.urandom(1 << 20)
    with server():
        entry = call("PUT", "/objects/exports/large", (chunk for _ in range(UPLOAD_MIB)))
    with server():
        reply, digest = send("GET", "/objects/exports/large"), hashlib.sha256()
        for _ in range(UPLOAD_MIB):
            assert reply.read(len(chunk)) == chunk
            digest.update(chunk)
        assert reply.read() == b"" and digest.hexdigest() == entry["content"]["sha256"]


def planning_seconds(rules):
    """Times a forecast of one version, which plans its whole file as each batch of cleanup does."""
    body, times = json.dumps({"rules": rules}), {NAME: [], "nothing": []}
    for prefix in list(times) * 5:
        start = time.monotonic()
        call("POST", f"/forecast?prefix={prefix}&limit=1", body)
        times[prefix].append(time.monotonic() - start)
    return min(times[NAME]) - min(times["nothing"])


def check_long_history():
    target = f"/objects/{NAME}?{TAG_QUERY}"
    with server(), ThreadPoolExecutor(32) as pool:
        ids = sorted(pool.map(lambda i: call("PUT", target, str(i))["version"], range(VERSIONS)))
    with server():
        assert [entry["version"] for entry in all_pages("GET", "/versions")] == ids

        # Other writers wait while cleanup plans a file, so the largest rules mustn't slow it much.
        one = planning_seconds(RULES[:1])
        for rules in RULES, [rule | {"delete_after_seconds": 1} for rule in RULES]:
            most = planning_seconds(rules)
            assert most < 8 * one, f"planning took {most:.3f} s under every rule, and {one:.3f} s under one"

        body = json.dumps({"revision": 0, "rules": RULES})
        kept = [entry["version"] for entry in all_pages("POST", "/forecast", body) if not entry["removed_at"]]
        assert kept == ids[-99:]
        soonest = call("POST", "/forecast?order=soonest&limit=1000", body)["entries"]
        assert [entry["version"] for entry in soonest] == ids[:1000]

        stamp = call("POST", "/forecast?limit=1", body)["stamp"]
        call("PUT", "/rules", json.dumps({"revision": 0, "rules": RULES, "stamp": stamp}))
        deadline = time.monotonic() + 60 + VERSIONS / 200
        while call("GET", f"/versions?prefix={NAME}&limit=99")["next"] is not None:
            assert time.monotonic() < deadline, "cleanup didn't finish"
            call("PUT", "/objects/meanwhile", "uploads go on during cleanup")
            time.sleep(0.2)
        assert [entry["version"] for entry in all_pages("GET", "/versions")] == kept
    with server():
        outdated = json.dumps({"revision": 1, "rules": RULES, "stamp": stamp})
        assert json.load(send("PUT", "/rules", outdated, statuses=(409,)))["error"] == "forecast_outdated"


def check_dated_logs():
    with server(), ThreadPoolExecutor(32) as pool:
        list(pool.map(lambda i: call("PUT", f"/objects/logs/{i:05}.log", str(i)), range(LOGS)))
    with server():
        rule = {"name": "logs", "prefix": "logs/", "min_age_seconds": 1, "delete_after_seconds": 1}
        body = json.dumps({"revision": call("GET", "/rules")["revision"], "rules": [rule]})
        entries = list(all_pages("POST", "/forecast", body, "logs/"))
        assert len(entries) == LOGS and all(entry["deletion"]["marker_removed_at"] for entry in entries)
        call("PUT", "/rules", body)
        wait_until_empty("logs/", 60 + LOGS / 100)
        assert call("GET", "/objects?prefix=exports/")["entries"]


check_large_file()
check_long_history()
check_dated_logs()
