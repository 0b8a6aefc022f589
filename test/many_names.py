#!/usr/bin/env python3
"""Has 200 readers at once each name 1,000 long containers, on a small server.

The names take room too, even while their request waits, and even if it doesn't state its size.
"""
import concurrent.futures
import json
import os
import sys

sys.path.insert(0, os.path.join(os.path.dirname(os.path.abspath(__file__)), "support"))
from service import DAY, Service, timed

names = [f"{i:04}".ljust(512, "x") for i in range(1000)]

with Service(STET_MEMORY="256M") as service:
    dashboard = service.new_key("dashboard")

    def read(in_chunks):
        return service.histories(dashboard, names, 0, DAY, "1h", in_chunks=in_chunks).read()

    alone = read(in_chunks=False)
    assert [history["container"] for history in json.loads(alone)["histories"]] == names
    for in_chunks in [False, True]:
        with timed(f"200 readers, {in_chunks=}"), concurrent.futures.ThreadPoolExecutor(200) as pool:
            assert all(pool.map(lambda _: read(in_chunks) == alone, range(200)))
