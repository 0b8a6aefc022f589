#!/usr/bin/env python3
"""Keeps a request waiting for memory for the whole five minutes, behind ones that are never read.

Run it with the built program's path in PROGRAM, and a free port in PORT.
"""
import os
import sys
import time

sys.path.insert(0, os.path.join(os.path.dirname(os.path.abspath(__file__)), "..", "test", "support"))
from service import DAY, Service, snapshot_of


def ask(key, containers):
    return service.histories(key, containers, 0, 28 * DAY, "1m", accepts_gzip=False)


with Service(STET_MEMORY="128M") as service:
    scraper, dashboard = service.new_key("scraper"), service.new_key("dashboard")
    service.post_snapshots(scraper, [
        snapshot_of("w", second, second * 10, second * 3, second * 91_170) for second in [0, 30 * DAY]
    ])

    never_read = [ask(dashboard, ["w"] * 300) for _ in range(10)]
    time.sleep(2)
    began = time.monotonic()
    assert ask(dashboard, ["w"]).json(503)["error"] == "busy"
    waited = time.monotonic() - began
    print(f"503 after {waited:.1f} s")
    assert 300 <= waited < 310
