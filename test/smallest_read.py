#!/usr/bin/env python3
"""Has one key stall on a small server, while another asks for one minute of one container."""
import json
import os
import sys
import time

sys.path.insert(0, os.path.join(os.path.dirname(os.path.abspath(__file__)), "support"))
from service import DAY, Service, snapshot_of

START = 1072 * DAY  # 2026-12-08
END = START + 28 * DAY


def unread_histories():
    return service.ask_for_histories("POST", hog, ["web"] * 300, START, END, "30s")


def endless_body():
    return service.begin_body("/histories", hog)


def answer_to(connection):
    connection.sock.settimeout(5)
    reply = connection.getresponse()
    assert reply.status == 200, reply.read()
    return json.load(reply)


def check_smallest_reads():
    for method in ["GET", "POST"]:
        reply = answer_to(service.ask_for_histories(method, other, ["web"], START, START + 60, "1m"))
        assert reply["histories"][0]["periods"] == [600]


with Service(STET_MEMORY="128M") as service:
    scraper, hog, other = service.new_key("scraper"), service.new_key("dashboard"), service.new_key("dashboard")
    last = snapshot_of("web", END, 24_192_000, 8_000_000) | {"throttled_usec": 90_000_000_000}
    service.post_snapshots(scraper, [snapshot_of("web", START, 0, 0), last])

    for stall in [unread_histories, endless_body]:
        stalled = stall()
        time.sleep(1)
        check_smallest_reads()
        stalled.close()
