#!/usr/bin/env python3
"""Fills the built server with logs, and lets a 30-day rule use up the store's reserve. A stricter
rule then has to clear them, with no restart.

slow/largest.sh runs this. NAME_BYTES sets the names' size. With MARKERS set, half of the files are
exports, which come first in the sweep, and whose rule keeps its markers. It deletes them from the
first edit on if MARKERS is 1, or from the second if it's 2.

With RESTART_MIB set, this checks README.md's remedy instead. The server is killed a minute after the
second edit, stuck or not. With that much memory, it has to clear the logs and lose no export.
"""
import itertools
import json
import os
import time

from harness import all_pages, call, is_empty, send, server, try_upload, upload_until_full, wait_for_cleanup

NAME_BYTES = int(os.environ.get("NAME_BYTES", 40))
MARKERS = os.environ.get("MARKERS")
RESTART_MIB = os.environ.get("RESTART_MIB")
MONTH = 2_592_000
NUMBERS = itertools.count()
FOLDERS = ["logs/", "exports/"] if MARKERS else ["logs/"]


def next_target():
    number = next(NUMBERS)
    folder = FOLDERS[number % len(FOLDERS)]
    return f"/objects/{folder}{str(number).zfill(NAME_BYTES - len(folder))}"


def enable(revision, logs_delete, logs_age, exports_delete):
    rules = [
        {"name": "logs", "prefix": "logs/", "delete_after_seconds": logs_delete, "min_age_seconds": logs_age},
        {"name": "exports", "prefix": "exports/", "delete_after_seconds": exports_delete, "min_age_seconds": MONTH},
    ]
    call("PUT", "/rules", json.dumps({"revision": revision, "rules": rules[: len(FOLDERS)]}))


def check_logs_clear():
    start = time.monotonic()
    wait_for_cleanup(lambda: is_empty("logs/"))
    print(f"cleared in {time.monotonic() - start:.0f} s")
    wait_for_cleanup(lambda: try_upload("/objects/other"))
    print(f"took an upload after {time.monotonic() - start:.0f} s")


def check_exports(stored):
    exports = {version: target for version, target in stored.items() if "exports/" in target}
    wait_for_cleanup(lambda: not call("GET", "/objects?prefix=exports/&limit=1")["entries"])
    entries = all_pages("GET", "/versions", prefix="exports/")
    markers = [(f"/objects/{e['name']}", e["deleted_by_rule"]) for e in entries if e["version"] not in exports]
    assert markers == [(target, "exports") for target in sorted(exports.values())]
    for version, target in exports.items():
        assert send("GET", f"{target}?version={version}").read() == b"x"


with server(STET_MEMORY="128M"):
    stored = upload_until_full(next_target)
    enable(0, MONTH, MONTH, 1 if MARKERS == "1" else MONTH)
    time.sleep(30)
    enable(1, 1, 0, 1)
    if RESTART_MIB:
        time.sleep(60)
    else:
        check_logs_clear()

if RESTART_MIB:
    with server(STET_MEMORY=f"{RESTART_MIB}M"):
        check_logs_clear()
        check_exports(stored)
