#!/usr/bin/env python3
"""Starts reports that would take minutes. They don't hold up a scraper, and end if their client leaves."""
import os
import sys
import time

sys.path.insert(0, os.path.join(os.path.dirname(os.path.abspath(__file__)), "support"))
from service import DAY, Service, snapshot_of

END = 28 * DAY

os.sched_setaffinity(0, [min(os.sched_getaffinity(0))])  # so that every request shares one core

with Service(STET_MEMORY="256M") as service:
    scraper, dashboard = service.new_key("scraper"), service.new_key("dashboard")
    service.post_snapshots(scraper, [
        snapshot_of(f"web/{i}", second, second * 10, second * 5) for i in range(20_000) for second in [0, END]
    ])

    # The first takes all of this key's room, and the others wait for it.
    running = [service.report(dashboard, 0, END, "25s") for _ in range(3)]
    for second in range(20):
        time.sleep(0.1)
        began = time.monotonic()
        service.post_snapshots(scraper, [snapshot_of("db", second, second, second)])
        assert time.monotonic() - began < 5

    for call in running:
        call.hang_up()
    began = time.monotonic()
    assert service.report(dashboard, 0, END, "25s", prefix="db").json()["containers"][0]["throttled_periods"] == 19
    assert time.monotonic() - began < 15
