"""What the scripts share: running the built server, calling it, and the largest inputs."""
import http.client
import json
import os
import subprocess
import tarfile
import threading
import time
from concurrent.futures import ThreadPoolExecutor
from contextlib import contextmanager

ADMIN, MEMBER = "the-token-of-an-admin", "the-token-of-a-member"

# The longest name, the most and longest tags, and the most rules.
NAME = "n" * 1024
TAGS = [f"{i:t>128}" for i in range(10)]
RULES = [
    {"name": f"{i:r>100}", "prefix": NAME, "tags": TAGS, "min_age_seconds": 0, "min_newer_versions": i}
    for i in range(100)
]
TAG_QUERY = "&".join(f"tag={tag}" for tag in TAGS)

local = threading.local()


@contextmanager
def server(**settings):
    """Runs the server, and ends it as a crash would."""
    tokens = {"TOKENS": f"mo:{MEMBER}", "ADMIN_TOKENS": f"ada:{ADMIN}"}
    env = os.environ | tokens | settings
    with subprocess.Popen([os.environ["PROGRAM"]], env=env, stdout=subprocess.PIPE) as child:
        try:
            assert child.stdout.readline(), "the server didn't start"
            local.connection = None
            yield
        finally:
            child.kill()


def send(method, path, body=None, statuses=(200, 201)):
    if getattr(local, "connection", None) is None:
        local.connection = http.client.HTTPConnection("127.0.0.1", int(os.environ["PORT"]), timeout=120)
    headers = {"authorization": f"Bearer {ADMIN}", "content-type": "application/json"}
    local.connection.request(method, path, body, headers)
    reply = local.connection.getresponse()
    assert reply.status in statuses, f"{method} {path[:40]}: {reply.status} {reply.read()}"
    return reply


def call(method, path, body=None):
    return json.load(send(method, path, body))


def try_upload(target):
    """Returns the new version's id, or None if there was no room."""
    return json.load(send("PUT", target, "x", statuses=(201, 507))).get("version")


def upload_until_full(next_target):
    """Returns the id of each version that was stored, with its target."""
    stored = {}

    def keep_uploading(_):
        while version := try_upload(target := next_target()):
            stored[version] = target

    with ThreadPoolExecutor(8) as pool:
        list(pool.map(keep_uploading, range(8)))
    local.connection = None  # The server may have closed it by now.
    return stored


def wait_until(is_done, seconds):
    deadline = time.monotonic() + seconds
    while not is_done():
        assert time.monotonic() < deadline, "cleanup didn't finish"
        time.sleep(0.2)


def is_empty(prefix):
    return not call("GET", f"/versions?prefix={prefix}&limit=1")["entries"]


def wait_until_empty(prefix, seconds):
    wait_until(lambda: is_empty(prefix), seconds)


def stamp():
    return call("GET", "/forecast?prefix=nothing/")["stamp"]


def wait_for_cleanup(is_done):
    """Waits for as long as cleanup is getting on. On a full server, it may pause for a minute."""
    while not is_done():
        last = stamp()
        wait_until(lambda: stamp() != last or is_done(), 150)
        time.sleep(0.2)


def all_pages(method, path, body=None, prefix=NAME):
    cursor = ""
    while cursor is not None:
        page = call(method, f"{path}?prefix={prefix}&limit=1000&cursor={cursor}", body)
        yield from page["entries"]
        cursor = page["next"]


def unpack_store(name):
    """Unpacks an archive from this folder as data/."""
    with tarfile.open(os.path.join(os.path.dirname(__file__), name)) as archive:
        archive.extractall()
