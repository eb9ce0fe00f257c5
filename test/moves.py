#!/usr/bin/env python3
"""Redraws the most regions allowed from two copies at once, between tables of the most districts."""
import random
from concurrent.futures import ThreadPoolExecutor
from country import add_closed_districts, add_regions, publish
from service import OFFICE, serve, timed

districts = list(range(1, 10_001))
random.seed(1)


def move(service, district, region):
    status, reply = service.call(OFFICE, "PUT", f"/districts/{district}/region", {"region_id": region})
    return reply["code"] if status == 409 else status


def boundaries(service):
    return [region["district_ids"] for region in service.ok(OFFICE, "GET", "/regions?limit=1000")["items"]]


def published_boundaries(service, analyst):
    rows = publish(service, analyst, ["region", "age_group"])["rows"]
    return [row["district_ids"] for row in rows[:-1]]


with serve() as first, serve(1) as second, ThreadPoolExecutor(4) as pool:
    _, analyst = first.hire("analyst")
    add_closed_districts(len(districts), most=50, most_old=50)
    add_regions(first, [districts[at:at + 10] for at in range(0, len(districts), 10)])

    # Every district of the first 20 regions tries to leave, so one of each is refused.
    with timed("200 moves"):
        targets = [(district, random.randint(21, 1000)) for district in districts[:200]]
        replies = list(pool.map(lambda target: move([first, second][target[0] % 2], *target), targets))
    assert replies.count(204) == 180 and replies.count("last_district") == 20, replies
    drawn = boundaries(first)
    assert drawn[:20] == [[at + 1] for at, reply in enumerate(replies) if reply == "last_district"]
    assert sorted(district for region in drawn for district in region) == districts

    first.ok(OFFICE, "PUT", "/threshold", {"threshold": 4})
    publish(first, analyst, ["district"])
    assert move(second, 10_000, 1) == "region_pinned"

    first.ok(OFFICE, "PUT", "/threshold", {"threshold": 5})
    assert published_boundaries(first, analyst) == drawn
    assert move(second, 10_000, 1) == 204
    assert published_boundaries(first, analyst) == boundaries(first) != drawn
