#!/usr/bin/env python3
"""Publishes tables of overlapping selections of the most districts allowed."""
import random
import time
from country import add_closed_districts, publish
from service import OFFICE, serve

districts = 10_000
random.seed(1)

with serve() as service:
    _, analyst = service.hire("analyst")
    add_closed_districts(districts, most=50)
    service.ok(OFFICE, "PUT", "/threshold", {"threshold": 10})

    seconds = []
    for _ in range(9):
        start = time.monotonic()
        table = publish(service, analyst, ["age_group", "sex"], random.sample(range(1, districts + 1), districts // 2))
        seconds.append(time.monotonic() - start)

        # These counts are large, and the search shouldn't save time by hiding them.
        assert None not in table["rows"][-1]["counts"]

    # The first few stand for this machine's speed.
    assert max(seconds) < 8 * max(seconds[:3]), seconds
