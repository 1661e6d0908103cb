#!/usr/bin/env python3
"""Checks the built server for what a simulation can't show: real files, sizes and load.

VERSIONS, UPLOAD_MIB and MEMORY_MIB set the sizes. slow/largest.sh sets them to the limits.
"""
import hashlib
import http.client
import json
import os
import subprocess
import tempfile
import threading
import time
from concurrent.futures import ThreadPoolExecutor
from contextlib import contextmanager

VERSIONS = int(os.environ.get("VERSIONS", 2500))
UPLOAD_MIB = int(os.environ.get("UPLOAD_MIB", 64))
MEMORY_MIB = int(os.environ.get("MEMORY_MIB", 128))
ADMIN, MEMBER = "the-token-of-an-admin", "the-token-of-a-member"

# The longest name, the most and longest tags, and the most rules.
NAME = "n" * 1024
TAGS = [f"{i:t>128}" for i in range(10)]
RULES = [
    {"name": f"{i:r>100}", "prefix": NAME, "tags": TAGS, "min_age_seconds": 0, "min_newer_versions": i}
    for i in range(100)
]
TARGET = f"/objects/{NAME}?" + "&".join(f"tag={tag}" for tag in TAGS)

local = threading.local()


@contextmanager
def server(**settings):
    """Runs the server, and ends it as a crash would."""
    tokens = {"TOKENS": f"mo:{MEMBER}", "ADMIN_TOKENS": f"ada:{ADMIN}"}
    env = os.environ | tokens | settings
    with subprocess.Popen([os.environ["PROGRAM"]], env=env, stdout=subprocess.PIPE) as child:
        try:
            assert child.stdout.readline(), "the server didn't start"
            local.connection = None
            yield
        finally:
            child.kill()


def send(method, path, body=None, statuses=(200, 201), token=ADMIN):
    if getattr(local, "connection", None) is None:
        local.connection = http.client.HTTPConnection("127.0.0.1", int(os.environ["PORT"]), timeout=120)
    headers = {"authorization": f"Bearer {token}", "content-type": "application/json"}
    local.connection.request(method, path, body, headers)
    reply = local.connection.getresponse()
    assert reply.status in statuses, f"{method} {path[:40]}: {reply.status} {reply.read()}"
    return reply


def call(method, path, body=None):
    return json.load(send(method, path, body))


def all_pages(method, path, body=None):
    cursor = ""
    while cursor is not None:
        page = call(method, f"{path}?prefix={NAME}&limit=1000&cursor={cursor}", body)
        yield from page["entries"]
        cursor = page["next"]


def check_large_file():
    chunk = os.urandom(1 << 20)
    with server():
        entry = call("PUT", "/objects/exports/large", (chunk for _ in range(UPLOAD_MIB)))
    with server():
        reply, digest = send("GET", "/objects/exports/large"), hashlib.sha256()
        for _ in range(UPLOAD_MIB):
            assert reply.read(len(chunk)) == chunk
            digest.update(chunk)
        assert reply.read() == b"" and digest.hexdigest() == entry["content"]["sha256"]


def check_long_history():
    with server(), ThreadPoolExecutor(32) as pool:
        ids = sorted(pool.map(lambda i: call("PUT", TARGET, str(i))["version"], range(VERSIONS)))
    with server():
        assert [entry["version"] for entry in all_pages("GET", "/versions")] == ids

        body = json.dumps({"revision": 0, "rules": RULES})
        kept = [entry["version"] for entry in all_pages("POST", "/forecast", body) if not entry["removed_at"]]
        assert kept == ids[-99:]

        call("PUT", "/rules", body)
        deadline = time.monotonic() + 60 + VERSIONS / 200
        while call("GET", f"/versions?prefix={NAME}&limit=99")["next"] is not None:
            assert time.monotonic() < deadline, "cleanup didn't finish"
            call("PUT", "/objects/meanwhile", "uploads go on during cleanup")
            time.sleep(0.2)
        assert [entry["version"] for entry in all_pages("GET", "/versions")] == kept


def upload_until_full(_):
    while "version" in json.load(send("PUT", TARGET, "x", statuses=(201, 507), token=MEMBER)):
        pass


def check_full_memory():
    """Cleanup is the only way to make room, so it has to work when there's none."""
    with tempfile.TemporaryDirectory() as data, server(DATA=data, STET_MEMORY=f"{MEMORY_MIB}M"):
        with ThreadPoolExecutor(8) as pool:
            list(pool.map(upload_until_full, range(8)))

        body = json.dumps({"revision": 0, "rules": [{"name": "all", "prefix": "", "min_age_seconds": 0}]})
        assert call("POST", "/forecast?limit=1", body)["entries"][0]["removed_at"]
        call("PUT", "/rules", body)
        deadline = time.monotonic() + MEMORY_MIB * 2
        while call("GET", "/versions?limit=1")["next"] is not None:
            assert time.monotonic() < deadline, "cleanup didn't make room"
            time.sleep(0.2)
        call("PUT", TARGET, "there's room again")


check_large_file()
check_long_history()
check_full_memory()
