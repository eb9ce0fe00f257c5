#!/usr/bin/env python3
"""Publishes a large table while the office keeps moving a district between two regions that aren't in it."""
from country import add_closed_districts, add_open_districts, add_regions
from large_table import publish_during
from service import OFFICE, serve

with serve() as service:
    add_closed_districts(9997, most=50)
    add_open_districts(3)
    add_regions(service, [[9998, 9999], [10_000]])

    def move(n):
        assert service.call(OFFICE, "PUT", "/districts/9999/region", {"region_id": 2 - n % 2})[0] == 204

    assert len(publish_during(service, move)) == 9998
