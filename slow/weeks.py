#!/usr/bin/env python3
"""Stores four weeks of scrapes of 300 containers, and times their histories and reports while scraping goes on.

Run it with the built program's path in PROGRAM, and a free port in PORT.
"""
import bisect
import concurrent.futures
import itertools
import json
import os
import random
import sys
import time

sys.path.insert(0, os.path.join(os.path.dirname(os.path.abspath(__file__)), "..", "test", "support"))
from service import DAY, Service, check_totals, snapshot_of, timed

END = 28 * DAY
COUNTERS = ["periods", "throttled_periods", "throttled_usec"]
rng = random.Random(1)
names = [f"shop/web-{i:03}/app" for i in range(300)]
latest = {name: (0, 0, 0) for name in names}
totals = {name: dict.fromkeys(COUNTERS, 0) for name in names}

# The percent of the gap that ends at each scrape, or None if that one starts a series.
gaps = {name: [] for name in names}


def scrape(second):
    """Returns a snapshot of each container. A few have restarted."""
    snapshots = []
    for name in names:
        gaps[name].append(None)
        if second > 0 and rng.random() < 0.0001:
            latest[name] = (0, 0, 0)
        elif second > 0:
            throttled = rng.randrange(601)
            gaps[name][-1] = throttled // 6
            change = (600, throttled, throttled * 31_417)
            latest[name] = tuple(a + b for a, b in zip(latest[name], change))
            if second <= END:
                for counter, amount in zip(COUNTERS, change):
                    totals[name][counter] += amount
        snapshots.append(snapshot_of(name, second, *latest[name]))
    return snapshots


def throttled_in_episodes(history):
    total, step = 0, END // len(history["periods"])
    for i, (throttled, periods) in enumerate(zip(history["throttled_periods"], history["periods"])):
        if periods:
            first, last = bisect.bisect_right(seconds, i * step), bisect.bisect_left(seconds, (i + 1) * step)
            percents = [it for it in gaps[history["container"]][first:last + 1] if it is not None]
            if min(percents) >= 25 or (max(percents) >= 25 and throttled * 4 >= periods):
                total += throttled
    return total


with Service() as service, concurrent.futures.ThreadPoolExecutor(1) as pool:
    scraper, dashboard = service.new_key("scraper"), service.new_key("dashboard")
    seconds = [second for second in range(0, END + 1, 60) if second in (0, END) or rng.random() > 0.05]
    with timed(f"storing {len(seconds) * len(names)} snapshots"):
        for i in range(0, len(seconds), 16):
            batch = [snapshot for second in seconds[i:i + 16] for snapshot in scrape(second)]
            service.post_snapshots(scraper, batch)

    later = itertools.count(END + 60, 60)

    def while_scraping(what, ask, *args):
        def read():
            with timed(what):
                return ask(*args).read()

        reading, slowest = pool.submit(read), 0
        for second in itertools.islice(later, 10):
            began = time.monotonic()
            service.post_snapshots(scraper, scrape(second))
            slowest = max(slowest, time.monotonic() - began)
        result = json.loads(reading.result())
        print(f"  the slowest scrape meanwhile: {slowest:.2f} s")
        return result

    resolutions = ["1m", "5m", "5m", "15m", "15m", "1h", "1h", "1d", "1d"]
    in_episodes = {}
    for resolution in resolutions:
        reply = while_scraping(f"histories at {resolution}", service.histories, dashboard, names, 0, END, resolution)
        for history in reply["histories"]:
            check_totals(history, totals[history["container"]])
            in_episodes[resolution, history["container"]] = throttled_in_episodes(history)

    # This empties the cache, so that each first report starts as the first history did.
    service.kill()
    service.start()
    for resolution in resolutions:
        report = while_scraping(f"a report at {resolution}", service.report, dashboard, 0, END, resolution)
        ranked = sorted((-in_episodes[resolution, name], name) for name in names)
        assert [(-it["throttled_periods"], it["container"]) for it in report["containers"]] == ranked[:50]
