#!/usr/bin/env python3
"""Widens the most episodes that a history can have into one, in about the time it takes to find them."""
import json
import os
import sys
import time

sys.path.insert(0, os.path.join(os.path.dirname(os.path.abspath(__file__)), "support"))
from service import Service, snapshot_of

END = 100_000
COUNT = 5


def fastest_report(**options):
    """Returns the report, and the least time that it took in three tries."""
    times = []
    for _ in range(3):
        began = time.monotonic()
        body = service.report(dashboard, 0, END, "1s", **options).read()
        times.append(time.monotonic() - began)
    print(f"{options}: {min(times):.2f} s")
    return json.loads(body), min(times)


with Service(STET_MEMORY="256M") as service:
    scraper, dashboard = service.new_key("scraper"), service.new_key("dashboard")

    # Each one's seconds are throttled by 20% and 30% in turn.
    service.post_snapshots(scraper, [
        snapshot_of(f"web/{i:02}", second, second * 10, second * 5 // 2) for i in range(COUNT) for second in range(END + 1)
    ])

    plain, plain_time = fastest_report()
    assert [it["episode_count"] for it in plain["containers"]] == [END // 2] * COUNT

    wide, wide_time = fastest_report(shoulder=20)
    assert [(it["episode_count"], it["throttled_periods"]) for it in wide["containers"]] == [(1, 250_000)] * COUNT
    [episode] = wide["containers"][0]["episodes"]
    assert (episode["from"], episode["to"]) == ("2024-01-01T00:00:00Z", "2024-01-02T03:46:40Z")

    brief, brief_time = fastest_report(shoulder=20, min_duration="2s")
    assert (brief["checked"], brief["held_back"]) == (COUNT, 0)

    # This leaves room for a busy machine. Widening each run by itself would take hours.
    assert max(wide_time, brief_time) < 3 * plain_time + 1
