#!/usr/bin/env python3
"""Starts histories and reports that would take minutes. They don't hold up a scraper, and end if their client leaves."""
import os
import sys
import time

sys.path.insert(0, os.path.join(os.path.dirname(os.path.abspath(__file__)), "support"))
from service import DAY, Service, snapshot_of

END = 28 * DAY


def cpu_seconds():
    with open(f"/proc/{service.process.pid}/stat") as stat:
        user, system = stat.read().rpartition(")")[2].split()[11:13]
    return (int(user) + int(system)) / os.sysconf("SC_CLK_TCK")


def is_idle_for_a_second():
    before = cpu_seconds()
    time.sleep(1)
    return cpu_seconds() - before < 0.025


def check_scraping_goes_on(container):
    for second in range(20):
        time.sleep(0.1)
        began = time.monotonic()
        service.post_snapshots(scraper, [snapshot_of(container, second, second, second)])
        assert time.monotonic() - began < 5


def check_hanging_up_stops(running):
    assert not is_idle_for_a_second()
    for call in running:
        call.hang_up()
    before = cpu_seconds()
    assert any(is_idle_for_a_second() for _ in range(10)), "the work went on"

    # The runtime ends work that ignores a hang-up after five seconds, so going idle isn't enough.
    assert cpu_seconds() - before < 1, "the work didn't stop at once"


os.sched_setaffinity(0, [max(os.sched_getaffinity(0))])  # so that every request shares one core

with Service(STET_MEMORY="256M") as service:
    scraper, dashboard = service.new_key("scraper"), service.new_key("dashboard")
    service.post_snapshots(scraper, [snapshot_of("web", n / 10, n, n // 3) for n in range(300_000)])

    for method in ["GET", "POST"]:
        # Part of a day isn't cached, and these compress so well that nothing is sent until they end.
        running = [service.histories(dashboard, ["web"] * 1000, 1, DAY, "1d", method) for _ in range(5)]
        check_scraping_goes_on(method)
        check_hanging_up_stops(running)

# With the larger count, the store may notice a hang-up by itself. With the smaller, only our check does.
for count in [20_000, 5_000]:
    with Service(STET_MEMORY="256M") as service:
        scraper, dashboard = service.new_key("scraper"), service.new_key("dashboard")
        service.post_snapshots(scraper, [
            snapshot_of(f"web/{i}", second, second * 10, second * 5) for i in range(count) for second in [0, END]
        ])

        # The first takes all of this key's room, and the others wait for it.
        running = [service.report(dashboard, 0, END, "25s") for _ in range(3)]
        check_scraping_goes_on("db")
        began = time.monotonic()
        check_hanging_up_stops(running)

        # They've given that room back.
        assert service.report(dashboard, 0, END, "25s", prefix="db").json()["containers"][0]["throttled_periods"] == 19
        assert time.monotonic() - began < 15
