#!/usr/bin/env python3
"""Has one key stall a small server in every way, while another asks for one minute of one container."""
import gzip
import json
import os
import sys
import time

sys.path.insert(0, os.path.join(os.path.dirname(os.path.abspath(__file__)), "support"))
from service import DAY, Service, snapshot_of

START = 1072 * DAY  # 2026-12-08
END = START + 28 * DAY
MINUTE = (START, START + 60, "1m")

# The first makes the most intervals that are allowed. The others fill the room in smaller pieces.
RESOLUTIONS = ["24.193s", "30s", "1m", "5m", "1h"]


def unread_histories(method, resolution, count):
    return lambda: service.ask_for_histories(method, hog, ["web"] * count, START, END, resolution)


def endless_report(resolution, **options):
    return lambda: service.ask_for_report(hog, START, END, resolution, **options)


def endless_body(sent, stated_size):
    return lambda: service.begin_body("/histories", hog, b" " * sent, stated_size)


STALLS = [
    unread_histories("POST", "30s", 300),
    *[unread_histories("GET", resolution, 1000) for resolution in RESOLUTIONS],
    endless_report(RESOLUTIONS[0], limit=1000, per_container=100),
    endless_report("1m"),
    *[endless_body(sent, size) for sent, size in [(1, None), (50_000, None), (1, 100), (1, 4 << 20), (50_000, 4 << 20)]],
]


def answer_to(connection):
    connection.sock.settimeout(5)
    reply = connection.getresponse()
    assert reply.status == 200, reply.read()
    return json.load(gzip.open(reply) if reply.getheader("content-encoding") else reply)


def check_smallest_reads():
    for method, in_chunks in [("GET", False), ("POST", False), ("POST", True)]:
        reply = answer_to(service.ask_for_histories(method, other, ["web"], *MINUTE, in_chunks=in_chunks))
        assert reply["histories"][0]["periods"] == [600]
    assert answer_to(service.ask_for_report(other, *MINUTE, prefix="web"))["containers"][0]["periods"] == 600


def check_behind(stalls):
    connections = [stall() for stall in stalls]
    time.sleep(0.3)
    check_smallest_reads()

    # Nor do they wait behind the same key's larger reads, which may have to wait for the stalled ones.
    for names in [["web"], ["x" * 512] * 100]:
        connections.append(service.ask_for_histories("POST", other, names, START, END, "25s", in_chunks=True))
    time.sleep(0.1)
    check_smallest_reads()
    for connection in connections:
        connection.close()


for memory in ["128M", "200M"]:
    with Service(STET_MEMORY=memory) as service:
        scraper, hog, other = service.new_key("scraper"), service.new_key("dashboard"), service.new_key("dashboard")
        service.post_snapshots(scraper, [
            snapshot_of(name, *reading)
            for name in ["web"] + [f"pod/{i}" for i in range(2000)]
            for reading in [(START, 0, 0, 0), (END, 24_192_000, 8_000_000, 90_000_000_000)]
        ])

        for stall in STALLS:
            check_behind([stall])
            check_behind([stall] * 8)
        check_behind(STALLS * 3)
