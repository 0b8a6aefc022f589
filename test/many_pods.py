#!/usr/bin/env python3
"""Asks a small server for reports on thousands of brief pods, and for the largest, many at once."""
import concurrent.futures
import json
import os
import sys
import time

sys.path.insert(0, os.path.join(os.path.dirname(os.path.abspath(__file__)), "support"))
from service import DAY, Service, snapshot_of, timed

DECEMBER = 1065 * DAY  # 2026-12-01
MONTH = (DECEMBER, DECEMBER + 28 * DAY)


def read_together(keys, count, *args, **options):
    """Checks that each reader gets just what it would have got alone, and returns that."""
    alone = service.report(keys[0], *args, **options).read()
    with timed(f"{count} readers"), concurrent.futures.ThreadPoolExecutor(count) as pool:
        assert all(pool.map(lambda i: service.report(keys[i % len(keys)], *args, **options).read() == alone, range(count)))
    return json.loads(alone)


with Service(STET_MEMORY="256M") as service:
    scraper, dashboards = service.new_key("scraper"), [service.new_key("dashboard") for _ in range(4)]
    service.post_snapshots(scraper, [
        snapshot_of(f"pod/{i:04}", DECEMBER + 240 * i + age, periods, throttled)
        for i in range(10_000)
        for age, periods, throttled in [(0, 0, 0), (3600, 36_000, 9000 + i)]
    ])

    # The time outside a pod's life is skipped, even where it's part of the same interval.
    for resolution in ["4w", "1h", "5m", "1m"]:
        began = time.monotonic()
        with timed(f"a report on four weeks at {resolution}"):
            report = service.report(dashboards[0], *MONTH, resolution, prefix="pod/").json()
        assert time.monotonic() - began < 10
        assert report["checked"] == report["held_back"] == 10_000
        assert [it["container"] for it in report["containers"]] == [f"pod/{i}" for i in range(9999, 9949, -1)]

    [episode] = report["containers"][0]["episodes"]
    assert (episode["from"], episode["to"]) == ("2026-12-28T18:36:00Z", "2026-12-28T19:36:00Z")
    assert episode["throttled_periods"] == 18_999
    assert len(read_together(dashboards[:1], 20, *MONTH, "1m", prefix="pod/", limit=1000)["containers"]) == 1000

    # Every other second is idle. The last container has the most episodes that one can have, and is
    # read when the list is already full.
    lives = {f"x{i:04}".ljust(512, "x"): 400 for i in range(1100)} | {"xz": 100_000}
    service.post_snapshots(scraper, [
        snapshot_of(name, second, second // 2, second // 2) for name, life in lives.items() for second in [0, life]
    ])

    # The first has the most intervals, and the second takes nearly all of its room for what it lists.
    for end, readers in [(100_000, 12), (200, 40)]:
        report = read_together(dashboards, readers, 0, end, "1s", prefix="x", limit=1000, per_container=100)
        assert report["held_back"] == 1101 and report["containers"][0]["episode_count"] == end // 2
        assert [len(it["episodes"]) for it in report["containers"]] == [100] * 1000
