#!/usr/bin/env python3
"""Opens a store that an older build wrote, with a tag and a rule that would now be refused.

In old_store.tar.gz, the build of b3ae2c1 stored `a` with the tag "audit,hold", and enabled a hold
on "/logs/". Its forecast then had the stamp "0".
"""
import json

from harness import call, server, unpack_store

unpack_store("old_store.tar.gz")
with server(DATA="data"):
    assert [(rule["name"], rule["prefix"]) for rule in call("GET", "/rules")["rules"]] == [("hold", "/logs/")]
    assert [entry["tags"] for entry in call("GET", "/forecast")["entries"]] == [["audit,hold"]]
    assert call("DELETE", "/objects/a")["tags"] == ["audit,hold"]
    assert call("PUT", "/rules", json.dumps({"revision": 1, "rules": [], "stamp": "0"}))["revision"] == 2
