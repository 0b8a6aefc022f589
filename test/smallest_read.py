#!/usr/bin/env python3
"""Has one key stall a small server in every way, while another asks for one minute of one container."""
import os
import sys
import time

sys.path.insert(0, os.path.join(os.path.dirname(os.path.abspath(__file__)), "support"))
from service import DAY, Call, Service, Unfinished, snapshot_of

START = 1072 * DAY  # 2026-12-08
END = START + 28 * DAY
MINUTE = (START, START + 60, "1m")

# The first makes the most intervals that are allowed. The others fill the room in smaller pieces.
RESOLUTIONS = ["24.193s", "30s", "1m", "5m", "1h"]


def unread_histories(method, resolution, count):
    return lambda: service.histories(hog, ["web"] * count, START, END, resolution, method, accepts_gzip=False)


def endless_report(resolution, **options):
    return lambda: service.report(hog, START, END, resolution, **options)


def endless_body(sent, stated_size):
    return lambda: Call("POST", "/histories", hog, Unfinished(sent, stated_size))


STALLS = [
    unread_histories("POST", "30s", 300),
    *[unread_histories("GET", resolution, 1000) for resolution in RESOLUTIONS],
    endless_report(RESOLUTIONS[0], limit=1000, per_container=100),
    endless_report("1m"),
    *[endless_body(sent, size) for sent, size in [(1, None), (50_000, None), (1, 100), (1, 4 << 20), (50_000, 4 << 20)]],
]


def check_smallest_reads():
    for method, in_chunks in [("GET", False), ("POST", False), ("POST", True)]:
        call = service.histories(other, ["web"], *MINUTE, method, accepts_gzip=False, in_chunks=in_chunks, timeout=5)
        assert call.json()["histories"][0]["periods"] == [600]
    assert service.report(other, *MINUTE, prefix="web", timeout=5).json()["containers"][0]["periods"] == 600


def check_behind(stalls):
    calls = [stall() for stall in stalls]
    time.sleep(0.3)
    check_smallest_reads()

    # Nor do they wait behind the same key's larger reads, which may have to wait for the stalled ones.
    for names in [["web"], ["x" * 512] * 100]:
        calls.append(service.histories(other, names, START, END, "25s", accepts_gzip=False, in_chunks=True))
    time.sleep(0.1)
    check_smallest_reads()
    for call in calls:
        call.hang_up()


for memory in ["128M", "200M"]:
    with Service(STET_MEMORY=memory) as service:
        scraper, hog, other = service.new_key("scraper"), service.new_key("dashboard"), service.new_key("dashboard")
        service.post_snapshots(scraper, [
            snapshot_of(name, *reading)
            for name in ["web"] + [f"pod/{i}" for i in range(2000)]
            for reading in [(START, 0, 0, 0), (END, 24_192_000, 8_000_000, 90_000_000_000)]
        ])

        for stall in STALLS:
            check_behind([stall])
            check_behind([stall] * 8)
        check_behind(STALLS * 3)
