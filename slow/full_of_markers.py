#!/usr/bin/env python3
"""Checks that cleanup never takes the memory that it needs to make room, whatever it has to add.

The built server is filled with drawn files, and then has far more markers due than could fit. Once
it has added what it will, it still has to take new rules, and remove just what they let go.

slow/largest.sh runs this. SEED picks the files.
"""
import itertools
import json
import os
import random
import time

from harness import TAGS, all_pages, call, is_empty, server, stamp, try_upload, upload_until_full, wait_for_cleanup

MONTH = 2_592_000
NUMBERS = itertools.count()
RNG = random.Random(int(os.environ.get("SEED", 0)))
MOST_TAGS = RNG.randint(1, 5)
KEPT = RNG.choice(["a/", "z/"])  # A quarter of the files, which come first or last.


def next_target():
    folder = KEPT if RNG.random() < 0.25 else "logs/"
    name = folder + str(next(NUMBERS)).zfill(RNG.randint(1, 40 - len(folder)))
    tags = RNG.sample(TAGS, RNG.randint(0, MOST_TAGS))
    return f"/objects/{name}?" + "&".join(f"tag={tag}" for tag in tags)


def enable(revision, delete, logs_age):
    rules = [
        {"name": prefix, "prefix": prefix, "delete_after_seconds": delete, "min_age_seconds": age}
        for prefix, age in [(KEPT, MONTH), ("logs/", logs_age)]
    ]
    call("PUT", "/rules", json.dumps({"revision": revision, "rules": rules}))


def wait_until_quiet():
    last = None
    while last != (last := stamp()):
        time.sleep(20)


with server(STET_MEMORY="128M"):
    enable(0, MONTH, MONTH)
    start = time.monotonic()
    stored = upload_until_full(next_target)

    # Every delete is scheduled before the first is due, as it would be after a month.
    enable(1, int(time.monotonic() - start) + 90, MONTH)
    untouched = stamp()
    wait_for_cleanup(lambda: stamp() != untouched)
    wait_until_quiet()

    enable(2, 1, 0)
    wait_for_cleanup(lambda: is_empty("logs/"))
    wait_for_cleanup(lambda: try_upload("/objects/other"))
    wait_for_cleanup(lambda: not call("GET", f"/objects?prefix={KEPT}&limit=1")["entries"])
    left = {entry["version"] for entry in all_pages("GET", "/versions", prefix=KEPT) if not entry["deleted_by_rule"]}
    assert left == {version for version, target in stored.items() if target.startswith(f"/objects/{KEPT}")}
