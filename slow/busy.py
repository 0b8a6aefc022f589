#!/usr/bin/env python3
"""Keeps a request waiting for memory for the whole five minutes, behind ones that are never read.

Run it with the built program's path in PROGRAM, and a free port in PORT.
"""
import json
import os
import sys
import time

sys.path.insert(0, os.path.join(os.path.dirname(os.path.abspath(__file__)), "..", "test", "support"))
from service import DAY, Service, at, snapshot_of


def ask(key, containers):
    return service.send("/histories", key, {"containers": containers, "from": at(0), "to": at(28 * DAY), "resolution": "1m"})


with Service(STET_MEMORY="128M") as service:
    scraper, dashboard = service.new_key("scraper"), service.new_key("dashboard")
    service.post_snapshots(scraper, [
        snapshot_of("w", second, second * 10, second * 3, second * 91_170) for second in [0, 30 * DAY]
    ])

    never_read = [ask(dashboard, ["w"] * 300) for _ in range(10)]
    time.sleep(2)
    began = time.monotonic()
    reply = ask(dashboard, ["w"]).getresponse()
    waited = time.monotonic() - began
    print(f"{reply.status} after {waited:.1f} s")
    assert reply.status == 503 and json.load(reply)["error"] == "busy"
    assert 300 <= waited < 310
