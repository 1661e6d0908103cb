#!/usr/bin/env python3
"""Fills the built server with logs, and lets a 30-day rule use up the store's reserve. A stricter
rule then has to clear them, with no restart.

slow/largest.sh runs this. NAME_BYTES sets the names' size. With MARKERS set, the first rule deletes
at once, so that its markers use up the reserve.
"""
import itertools
import json
import os
import time
from concurrent.futures import ThreadPoolExecutor

from harness import call, send, server

NAME_BYTES = int(os.environ.get("NAME_BYTES", 40))
MONTH = 2_592_000
NUMBERS = itertools.count()


def upload():
    """Returns whether there was room."""
    name = f"logs/{next(NUMBERS):0{NAME_BYTES - 5}}"
    return "version" in json.load(send("PUT", f"/objects/{name}", "x", statuses=(201, 507)))


def upload_until_full(_):
    while upload():
        pass


def enable(revision, delete, age):
    rule = {"name": "logs", "prefix": "logs/", "delete_after_seconds": delete, "min_age_seconds": age}
    call("PUT", "/rules", json.dumps({"revision": revision, "rules": [rule]}))


with server(STET_MEMORY="128M"):
    with ThreadPoolExecutor(8) as pool:
        list(pool.map(upload_until_full, range(8)))

    enable(0, 1 if "MARKERS" in os.environ else MONTH, MONTH)
    time.sleep(30)
    enable(1, 1, 0)
    start = time.monotonic()
    while call("GET", "/versions?prefix=logs/&limit=1")["entries"]:
        assert time.monotonic() < start + 300, "cleanup didn't make room"
        time.sleep(0.2)
    assert upload()
    print(f"cleared in {time.monotonic() - start:.0f} s")
