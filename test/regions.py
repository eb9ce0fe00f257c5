#!/usr/bin/env python3
"""Publishes the most districts allowed, and then their regions."""
import sys
import time
from country import add_closed_districts, add_regions, publish
from service import OFFICE, serve

districts = list(range(1, 10_001))


def publish_in_a_minute(*arguments):
    start = time.monotonic()
    rows = publish(*arguments)["rows"]
    assert time.monotonic() - start < 60
    return rows


with serve() as service:
    _, analyst = service.hire("analyst")
    add_closed_districts(len(districts), most=50, most_old=50)
    add_regions(service, [districts[at:at + 100] for at in range(0, len(districts), 100)])
    service.ok(OFFICE, "PUT", "/threshold", {"threshold": 5})

    for by, chosen in [(["district", "age_group"], districts[:150]), (["district", "age_group", "sex"], districts)]:
        rows = publish_in_a_minute(service, analyst, by, chosen)
        assert len(rows) == len(chosen) + 1 and all(row["counts"][-1] is not None for row in rows)

    regional = publish_in_a_minute(service, analyst, ["region", "age_group", "sex"])
    assert sum(count is not None for row in regional for count in row["counts"]) == 3030
    for row in regional:
        assert row["counts"][-1] == sum(rows[district - 1]["counts"][-1] for district in row["district_ids"])
