#!/usr/bin/env python3
"""Fills the built server with logs, and lets a 30-day rule use up the store's reserve. A stricter
rule then has to clear them, with no restart.

slow/largest.sh runs this. NAME_BYTES sets the names' size. With MARKERS set, half of the files are
exports, which come first in the sweep, and whose rule keeps filling the reserve with markers.
"""
import itertools
import json
import os
import time
from concurrent.futures import ThreadPoolExecutor

from harness import call, send, server

NAME_BYTES = int(os.environ.get("NAME_BYTES", 40))
MONTH = 2_592_000
NUMBERS = itertools.count()
FOLDERS = ["logs/", "exports/"] if "MARKERS" in os.environ else ["logs/"]


def upload():
    """Returns whether there was room."""
    number = next(NUMBERS)
    folder = FOLDERS[number % len(FOLDERS)]
    name = folder + str(number).zfill(NAME_BYTES - len(folder))
    return "version" in json.load(send("PUT", f"/objects/{name}", "x", statuses=(201, 507)))


def upload_until_full(_):
    while upload():
        pass


def enable(revision, delete, age):
    rules = [
        {"name": "logs", "prefix": "logs/", "delete_after_seconds": delete, "min_age_seconds": age},
        {"name": "exports", "prefix": "exports/", "delete_after_seconds": 1, "min_age_seconds": MONTH},
    ]
    call("PUT", "/rules", json.dumps({"revision": revision, "rules": rules[: len(FOLDERS)]}))


with server(STET_MEMORY="128M"):
    with ThreadPoolExecutor(8) as pool:
        list(pool.map(upload_until_full, range(8)))

    enable(0, MONTH, MONTH)
    time.sleep(30)
    enable(1, 1, 0)
    start = time.monotonic()
    while call("GET", "/versions?prefix=logs/&limit=1")["entries"]:
        assert time.monotonic() < start + 300, "cleanup didn't make room"
        time.sleep(0.2)
    assert upload()
    print(f"cleared in {time.monotonic() - start:.0f} s")
