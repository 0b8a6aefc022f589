#!/usr/bin/env python3
"""Asks for histories that take long to work out, and are too short for any part to be sent meanwhile.

Run it with the built program's path in PROGRAM, and a free port in PORT.
"""
import os
import sys

sys.path.insert(0, os.path.join(os.path.dirname(os.path.abspath(__file__)), "..", "test", "support"))
from service import DAY, Service, snapshot_of, timed

MIDNIGHT = 1100 * DAY  # 2027-01-05
WANTED = (MIDNIGHT + 1e-6, MIDNIGHT + DAY, "1d")
HISTORY = {
    "container": "dense", "periods": [859_999], "throttled_periods": [286_666], "throttled_usec": [7_739_991],
    "covered_usec": [85_999_899_999], "scrapes": [859_999], "restarts": [0],
}

os.sched_setaffinity(0, [min(os.sched_getaffinity(0))])  # so that every request shares one core

with Service(STET_MEMORY="4G") as service:
    scraper, dashboard = service.new_key("scraper"), service.new_key("dashboard")
    service.post_snapshots(scraper, [snapshot_of("dense", MIDNIGHT + i / 10, i, i // 3, 9 * i) for i in range(860_000)])

    # The last two need more CPU time than any request's limit could be set to.
    for method, count, accepts_gzip in [("POST", 300, False), ("POST", 600, True), ("GET", 600, True)]:
        with timed(f"{count} histories by {method}"):
            reply = service.histories(dashboard, ["dense"] * count, *WANTED, method, accepts_gzip).json()
        assert reply["histories"] == [HISTORY] * count

    # These slow each other down, so that a single day of a single history takes over a minute.
    with timed("700 readers"):
        readers = [service.histories(dashboard, ["dense"], *WANTED, "GET", accepts_gzip=False) for _ in range(700)]
        for call in readers:
            assert call.json()["histories"] == [HISTORY]
