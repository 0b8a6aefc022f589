#!/usr/bin/env python3
"""Scrapes a container once in every 100 ms period of a day, and reads that day on a small server."""
import os
import sys

sys.path.insert(0, os.path.join(os.path.dirname(os.path.abspath(__file__)), "support"))
from service import DAY, Service, at, check_totals, timed

PERIODS = DAY * 10


def snapshot(n):
    return {"container": "web", "at": at(n / 10), "periods": n, "throttled_periods": n // 3, "throttled_usec": n * 7}


with Service(STET_MEMORY="128M") as service:
    scraper, dashboard = service.new_key("scraper"), service.new_key("dashboard")
    with timed(f"storing {PERIODS + 1} snapshots"):
        for first in range(0, PERIODS + 1, 5000):
            batch = [snapshot(n) for n in range(first, min(first + 5000, PERIODS + 1))]
            service.post("/snapshots", scraper, {"snapshots": batch})

    totals = {"periods": PERIODS, "throttled_periods": PERIODS // 3, "throttled_usec": PERIODS * 7, "restarts": 0}
    for seconds in [1, 3600, DAY]:
        [history] = service.histories(dashboard, ["web"], 0, DAY, f"{seconds}s")["histories"]
        assert history["periods"] == history["scrapes"] == [seconds * 10] * (DAY // seconds)
        check_totals(history, totals)
