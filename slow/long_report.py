#!/usr/bin/env python3
"""Asks for a report that needs more CPU time than any request's limit could be set to.

Run it with the built program's path in PROGRAM, and a free port in PORT.
"""
import os
import sys

sys.path.insert(0, os.path.join(os.path.dirname(os.path.abspath(__file__)), "..", "test", "support"))
from service import DAY, Service, snapshot_of, timed

END = 400 * DAY
COUNT = 5_000

with Service(STET_MEMORY="256M") as service:
    scraper, dashboard = service.new_key("scraper"), service.new_key("dashboard")
    service.post_snapshots(scraper, [
        snapshot_of(f"web/{i}", second, second * 10, second * 5) for i in range(COUNT) for second in [0, END]
    ])

    with timed("the report"):
        report = service.report(dashboard, 0, END, "345.6s").json()
    assert report["checked"] == report["held_back"] == COUNT
    assert all(it["throttled_periods"] == END * 5 for it in report["containers"])
