#!/usr/bin/env python3
"""Scrapes a container once in every 100 ms period of a day, and reads that day on a small server."""
import os
import sys

sys.path.insert(0, os.path.join(os.path.dirname(os.path.abspath(__file__)), "support"))
from service import DAY, Service, check_totals, snapshot_of, timed

PERIODS = DAY * 10

with Service(STET_MEMORY="128M") as service:
    scraper, dashboard = service.new_key("scraper"), service.new_key("dashboard")
    with timed(f"storing {PERIODS + 1} snapshots"):
        service.post_snapshots(scraper, [snapshot_of("web", n / 10, n, n // 3, n * 7) for n in range(PERIODS + 1)])

    totals = {"periods": PERIODS, "throttled_periods": PERIODS // 3, "throttled_usec": PERIODS * 7, "restarts": 0}
    for seconds in [1, 3600, DAY]:
        [history] = service.histories(dashboard, ["web"], 0, DAY, f"{seconds}s").json()["histories"]
        assert history["periods"] == history["scrapes"] == [seconds * 10] * (DAY // seconds)
        check_totals(history, totals)
