#!/usr/bin/env python3
"""Publishes a large table while the office keeps making regions of districts that aren't in it."""
from country import add_closed_districts, add_open_districts
from large_table import publish_during
from service import OFFICE, serve

with serve() as service:
    add_closed_districts(9000, most=50)
    add_open_districts(1000)

    def make_region(n):
        service.ok(OFFICE, "POST", "/regions", {"name": f"R{n}", "district_ids": [9001 + n]})

    assert len(publish_during(service, make_region)) == 9001
