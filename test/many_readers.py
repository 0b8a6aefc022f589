#!/usr/bin/env python3
"""Has many dashboards ask a small server for weeks of history at the same moment."""
import concurrent.futures
import os
import random
import sys
import time

sys.path.insert(0, os.path.join(os.path.dirname(os.path.abspath(__file__)), "support"))
from service import DAY, Service, snapshot_of, timed

END = 28 * DAY
names = ["web", "db", "mail"]


def read(key, resolution):
    return service.histories(key, names, 0, END, resolution).read()


def read_together(keys, resolutions):
    """Checks that each reader gets just what it would have got alone."""
    alone = {resolution: read(keys[0], resolution) for resolution in set(resolutions)}
    with timed(f"{len(resolutions)} readers"), concurrent.futures.ThreadPoolExecutor(len(resolutions)) as pool:
        assert all(pool.map(lambda i, it: read(keys[i % len(keys)], it) == alone[it], range(len(resolutions)), resolutions))


def ask_and_never_read(key):
    return service.histories(key, names * 100, 0, END, "1m", accepts_gzip=False)


with Service(STET_MEMORY="256M") as service:
    scraper, dashboards = service.new_key("scraper"), [service.new_key("dashboard") for _ in range(4)]
    service.post_snapshots(scraper, [
        snapshot_of(name, second, second * 10, second * 10 // 3, second * 91_170)
        for name in names
        for second in range(0, END + 1, 60)
    ])

    read_together(dashboards[:1], ["30s"] * 40)

    # From nearly the most intervals that are allowed to the fewest, whether they're cached or not.
    read_together(dashboards, ["25s"] * 12 + random.Random(1).choices(["1m", "4m", "5m", "1h", "4w"], k=100))

    # A dashboard that has stopped reading is only cut off after a minute, and others don't wait for that.
    stalled = [ask_and_never_read(dashboards[0]) for _ in range(20)]
    time.sleep(1)
    began = time.monotonic()
    read(dashboards[1], "1m")
    assert time.monotonic() - began < 30

    # Hanging up gives its room back.
    for call in stalled:
        call.hang_up()
    read(dashboards[0], "25s")
    assert time.monotonic() - began < 50
