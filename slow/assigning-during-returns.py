#!/usr/bin/env python3
"""Eight supervisors keep reassigning the most homes allowed, while returns come in elsewhere.

This takes over a minute, and needs a machine that's otherwise idle, PROGRAM, PORT and an empty
database in DATABASE_URL.
"""
import pathlib
import sys
import time
from concurrent.futures import ThreadPoolExecutor

sys.path.insert(0, str(pathlib.Path(__file__).parent.parent / "test"))
from load import add_assigned_homes, check, returns_coming_in, timed_call
from service import OFFICE, serve

with serve() as service:
    supervisors = [service.hire("supervisor")[1] for _ in range(8)]
    enumerators = [service.hire("enumerator") for _ in range(100)]
    homes = []
    for enumerator_id, _ in enumerators:
        district = service.ok(OFFICE, "POST", "/districts", {"name": f"D{enumerator_id}"})["id"]
        homes.append(add_assigned_homes(service, supervisors[0], enumerator_id, district, range(1000)))

    def keep_reassigning(at):
        calls, end = [], time.monotonic() + 45
        while time.monotonic() < end:
            new = {"enumerator_id": enumerators[20 + len(calls) % 2][0], "address_ids": homes[50 + at]}
            calls.append(timed_call(service, supervisors[at], "POST", "/assignments", new))
            time.sleep(1)
        return calls

    to_return = [(enumerators[at][1], homes[at][n]) for n in range(1000) for at in range(20)]
    with returns_coming_in(service, to_return, per_second=20) as returns, ThreadPoolExecutor(8) as pool:
        assignments = sum(pool.map(keep_reassigning, range(8)), [])
    check("assignments", assignments, 204, 10)
    check("returns", returns, 201, 2)
