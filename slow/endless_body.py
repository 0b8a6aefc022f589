#!/usr/bin/env python3
"""Has two dashboards send bodies that never end, which a small server has to give up on.

Run it with the built program's path in PROGRAM, and a free port in PORT.
"""
import os
import select
import sys
import time

sys.path.insert(0, os.path.join(os.path.dirname(os.path.abspath(__file__)), "..", "test", "support"))
from service import Service


def has_answer(connection):
    return bool(select.select([connection.sock], [], [], 0)[0])


with Service(STET_MEMORY="256M") as service:
    keys, operator = [service.new_key("dashboard") for _ in range(2)], service.log_in()
    endless = [service.begin_body("/histories", key) for key in keys]
    time.sleep(1)
    asking = service.ask_for_histories("POST", operator, ["web"], 0, 60, "1m")

    for _ in range(4):
        time.sleep(20)
        for connection in endless:
            if not has_answer(connection):
                connection.send(b"1\r\n \r\n")

    assert has_answer(asking) and asking.getresponse().status == 200
    assert all(has_answer(it) and it.getresponse().status == 408 for it in endless)
