#!/usr/bin/env python3
"""Times the built server's pages of `order=soonest`, on 30,000 versions.

Each is its own file, with the longest name and tags, since that's the most work.
"""
import json
import time
from concurrent.futures import ThreadPoolExecutor

from harness import NAME, RULES, TAG_QUERY, call, server

FILES = 30_000
FOLDER = NAME[:-5]
DELETING = [
    rule | {"prefix": FOLDER, "delete_after_seconds": 3600 + i} for i, rule in enumerate(RULES)
]


def page_of(rules, cursor="", prefix=""):
    target = f"/forecast?order=soonest&limit=1000&cursor={cursor}&prefix={prefix}"
    return call("POST", target, json.dumps({"rules": rules}))


def seconds_for_a_page(rules):
    times = []
    for _ in range(5):
        start = time.monotonic()
        page_of(rules)
        times.append(time.monotonic() - start)
    return min(times)


def check_near_cpu_limit():
    """Steers the work to about the usual limit of 250 ms, where a large page once got 500."""
    count = 50
    for step in [16, 16, 8, 8, 4, 4] + [2] * 34:
        start = time.monotonic()
        page_of(DELETING[:count], prefix=f"{FOLDER}0")
        count += step if time.monotonic() - start < 0.27 else -step
        count = max(1, min(count, len(DELETING)))


def upload(i):
    return call("PUT", f"/objects/{FOLDER}{i * 7919 % FILES:05}?{TAG_QUERY}", "x")


with server(), ThreadPoolExecutor(32) as pool:
    written = sorted(pool.map(upload, range(FILES)), key=lambda entry: (entry["created_at"], entry["name"]))

    listed, cursor = [], ""
    while cursor is not None:
        page = page_of(DELETING[:1], cursor)
        listed += [entry["version"] for entry in page["entries"]]
        cursor = page["next"]
    assert listed == [entry["version"] for entry in written]

    check_near_cpu_limit()

    # The largest rules take about half a second, so they get more time on a machine that's slow.
    one, most = seconds_for_a_page(DELETING[:1]), seconds_for_a_page(DELETING)
    report = f"a page took {one:.3f} s under one rule, and {most:.3f} s under every rule"
    assert one < 1 and most < max(1, 5 * one), report
    print(report)
