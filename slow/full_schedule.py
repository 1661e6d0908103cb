#!/usr/bin/env python3
"""Fills the built server with logs, and lets a 30-day rule use up the store's reserve. A stricter
rule then has to clear them, with no restart.

slow/largest.sh runs this. NAME_BYTES sets the names' size. With MARKERS set, half of the files are
exports, which come first in the sweep, and whose rule keeps filling the reserve with markers.

Long names and markers together can leave the server stuck. So with RESTART_MIB set, this checks
README.md's remedy instead: the logs have to clear after a restart with that much memory.
"""
import itertools
import json
import os
import time

from harness import call, server, try_upload, upload_until_full, wait_until_empty

NAME_BYTES = int(os.environ.get("NAME_BYTES", 40))
RESTART_MIB = os.environ.get("RESTART_MIB")
MONTH = 2_592_000
NUMBERS = itertools.count()
FOLDERS = ["logs/", "exports/"] if "MARKERS" in os.environ else ["logs/"]


def next_target():
    number = next(NUMBERS)
    folder = FOLDERS[number % len(FOLDERS)]
    return f"/objects/{folder}{str(number).zfill(NAME_BYTES - len(folder))}"


def enable(revision, delete, age):
    rules = [
        {"name": "logs", "prefix": "logs/", "delete_after_seconds": delete, "min_age_seconds": age},
        {"name": "exports", "prefix": "exports/", "delete_after_seconds": 1, "min_age_seconds": MONTH},
    ]
    call("PUT", "/rules", json.dumps({"revision": revision, "rules": rules[: len(FOLDERS)]}))


def check_logs_clear():
    start = time.monotonic()
    wait_until_empty("logs/", 300)
    assert try_upload(next_target())
    print(f"cleared in {time.monotonic() - start:.0f} s")


with server(STET_MEMORY="128M"):
    upload_until_full(next_target)
    enable(0, MONTH, MONTH)
    time.sleep(30)
    enable(1, 1, 0)
    if RESTART_MIB:
        time.sleep(15)  # The rescue has begun by then, and seldom finished.
    else:
        check_logs_clear()

if RESTART_MIB:
    with server(STET_MEMORY=f"{RESTART_MIB}M"):
        check_logs_clear()
