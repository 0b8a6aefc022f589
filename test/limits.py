#!/usr/bin/env python3
"""Sends the built server the largest requests that it allows, with a kill in between."""
import os
import sys

sys.path.insert(0, os.path.join(os.path.dirname(os.path.abspath(__file__)), "support"))
from service import DAY, Call, Service, check_totals, snapshot_of, timed

MOST = 2**63 - 1
names = [f"{i:04}".ljust(512, "x") for i in range(1000)]
accented_names = [f"{i:04}" + "é" * 254 for i in range(1000)]  # Python sends each é as six bytes.

# Each container's counters rise by the most that they can, restart, and do it again.
readings = [(0, 0), (100 * DAY, MOST), (101 * DAY, 0), (399 * DAY, MOST), (400 * DAY, MOST)]
batch = [snapshot_of(name, second, n, n, n) for name in names for second, n in readings]
totals = {"periods": 2 * MOST, "throttled_periods": 2 * MOST, "throttled_usec": 2 * MOST, "restarts": 1}


def post(snapshots):
    return Call("POST", "/snapshots", scraper, {"snapshots": snapshots})


with Service() as service:
    scraper, dashboard = service.new_key("scraper"), service.new_key("dashboard")
    with timed("the largest batches that are refused"):
        zeros = [0] * 2_090_000
        for snapshots, field in [
            (batch[:-1] + [{}], "snapshots[4999].container"),
            (batch[:-2] + [batch[-2] | {"periods": 0}, {}], "snapshots[4998].throttled_periods"),
            ([{"extra": zeros}], "snapshots[0].extra"),
            (zeros, "snapshots"),
        ]:
            assert post(snapshots).json(400)["field"] == field

    with timed("the largest batch"):
        assert post(batch).json()["stored"] == 5000

    service.kill()
    service.start()
    assert post(batch).json()["duplicates"] == 5000

    for containers, resolution, intervals in [(names, "100y", 1), (names[:10], "345.6s", 100_000)]:
        with timed(f"{len(containers)} containers at {resolution}"):
            reply = service.histories(dashboard, containers, 0, 400 * DAY, resolution).json()
        assert len(reply["edges"]) == intervals + 1
        assert [history["container"] for history in reply["histories"]] == containers
        for history in reply["histories"]:
            assert len(history["periods"]) == intervals
            check_totals(history, totals)

    reply = service.histories(dashboard, accented_names, 0, DAY, "1d").json()
    assert [history["container"] for history in reply["histories"]] == accented_names

    service.process.terminate()
    assert service.process.wait(20) == 0, "the server didn't stop cleanly"
