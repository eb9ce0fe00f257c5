#!/usr/bin/env python3
"""Asks for one large table while another analyst publishes small ones as fast as they can."""
from concurrent.futures import ThreadPoolExecutor
from country import add_closed_districts
from service import OFFICE, serve

with serve() as service:
    (_, ada), (_, eve) = service.hire("analyst"), service.hire("analyst")
    add_closed_districts(3000, most=50)
    service.ok(OFFICE, "PUT", "/threshold", {"threshold": 20})

    with ThreadPoolExecutor(1) as pool:
        large = pool.submit(service.ok, ada, "POST", "/tables", {"by": ["district", "age_group"]})
        for district in range(1, 201):
            if not large.done():
                service.ok(eve, "POST", "/tables", {"by": ["sex"], "district_ids": [district]})

    # Tables are numbered as they're saved. A few may get in while its request is on the way.
    assert large.result()["id"] <= 20, large.result()
