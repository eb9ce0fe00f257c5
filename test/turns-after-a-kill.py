#!/usr/bin/env python3
"""Kills a copy while it works out a large table. The other has to carry on."""
from concurrent.futures import ThreadPoolExecutor
from country import add_closed_districts
from large_table import start_large_table
from service import OFFICE, serve, timed

with serve() as first, serve(1) as second, ThreadPoolExecutor(1) as pool:
    _, analyst = first.hire("analyst")
    add_closed_districts(3000, most=50)
    first.ok(OFFICE, "PUT", "/threshold", {"threshold": 20})

    start_large_table(pool, first, analyst)
    first.process.kill()
    with timed("the next table"):
        assert second.call(analyst, "POST", "/tables", {"by": ["sex"], "district_ids": [1]}) == (201, {"id": 1})
    assert second.call(analyst, "POST", "/tables", {"by": ["district", "age_group"]}) == (201, {"id": 2})
