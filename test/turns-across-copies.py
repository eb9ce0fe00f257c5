#!/usr/bin/env python3
"""Asks one copy for a large table, and another for small ones, while the fieldwork goes on."""
from concurrent.futures import ThreadPoolExecutor
from country import add_closed_districts
from large_table import start_large_table
from service import OFFICE, serve

with serve() as first, serve(1) as second, ThreadPoolExecutor(1) as pool:
    (_, analyst), (_, supervisor) = first.hire("analyst"), first.hire("supervisor")
    ann, enumerator = first.hire("enumerator")
    add_closed_districts(3000, most=50)
    first.ok(OFFICE, "PUT", "/threshold", {"threshold": 20})
    district = first.ok(OFFICE, "POST", "/districts", {"name": "Open"})["id"]
    homes = first.ok(OFFICE, "POST", f"/districts/{district}/addresses", {"addresses": ["1 Rd", "2 Rd"]})["ids"]
    first.ok(supervisor, "POST", "/assignments", {"enumerator_id": ann, "address_ids": homes})

    large = start_large_table(pool, first, analyst)
    for server, home in zip([first, second], homes):
        assert server.call(enumerator, "POST", f"/addresses/{home}/return", {"headcount": 0, "occupants": []})[0] == 201
        assert server.ok(analyst, "GET", "/tables")["items"] == []

    small = [second.call(analyst, "POST", "/tables", {"by": ["sex"], "district_ids": [n]}) for n in range(1, 21)]
    assert large.result() == (201, {"id": 1}), large.result()
    assert small == [(201, {"id": n}) for n in range(2, 22)], small
