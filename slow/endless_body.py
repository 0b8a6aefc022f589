#!/usr/bin/env python3
"""Has two dashboards send bodies that never end, which a small server has to give up on.

Run it with the built program's path in PROGRAM, and a free port in PORT.
"""
import os
import sys
import time

sys.path.insert(0, os.path.join(os.path.dirname(os.path.abspath(__file__)), "..", "test", "support"))
from service import Call, Service, Unfinished

with Service(STET_MEMORY="256M") as service:
    keys, operator = [service.new_key("dashboard") for _ in range(2)], service.log_in()
    endless = [Call("POST", "/histories", key, Unfinished()) for key in keys]
    time.sleep(1)
    asking = service.histories(operator, ["web"], 0, 60, "1m")

    for _ in range(4):
        time.sleep(20)
        for call in endless:
            if not call.has_answer():
                call.send_chunk(b" ")

    assert asking.has_answer() and asking.status() == 200
    assert all(call.has_answer() and call.status() == 408 for call in endless)
