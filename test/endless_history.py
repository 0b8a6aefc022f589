#!/usr/bin/env python3
"""Starts histories that would take minutes. They don't hold up a scraper, and end if their client leaves."""
import os
import sys
import time

sys.path.insert(0, os.path.join(os.path.dirname(os.path.abspath(__file__)), "support"))
from service import DAY, Service, snapshot_of


def cpu_ticks():
    with open(f"/proc/{service.process.pid}/stat") as stat:
        user, system = stat.read().rpartition(")")[2].split()[11:13]
    return int(user) + int(system)


def is_idle_for_a_second():
    before = cpu_ticks()
    time.sleep(1)
    return cpu_ticks() - before <= 2


os.sched_setaffinity(0, [max(os.sched_getaffinity(0))])  # so that every request shares one core

with Service(STET_MEMORY="256M") as service:
    scraper, dashboard = service.new_key("scraper"), service.new_key("dashboard")
    service.post_snapshots(scraper, [snapshot_of("web", n / 10, n, n // 3) for n in range(300_000)])

    for method in ["GET", "POST"]:
        # Part of a day isn't cached, and these compress so well that nothing is sent until they end.
        running = [service.histories(dashboard, ["web"] * 1000, 1, DAY, "1d", method) for _ in range(5)]
        for second in range(20):
            time.sleep(0.1)
            began = time.monotonic()
            service.post_snapshots(scraper, [snapshot_of(method, second, second, second)])
            assert time.monotonic() - began < 5

        assert not is_idle_for_a_second()
        for call in running:
            call.hang_up()
        assert any(is_idle_for_a_second() for _ in range(10)), f"the work for {method} went on"
