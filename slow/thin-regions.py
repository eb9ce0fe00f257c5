#!/usr/bin/env python3
"""Regions whose districts have at most one person in each group are shown whole, at any threshold.

At the highest, each alternative takes from a hundred districts, which makes the most to store and to
check. This takes a few minutes, and needs PROGRAM, PORT and an empty database in DATABASE_URL.
"""
import pathlib
import sys

sys.path.insert(0, str(pathlib.Path(__file__).parent.parent / "test"))
from country import add_closed_districts, add_regions, publish
from service import OFFICE, serve

districts = list(range(1, 10_001))

with serve() as service:
    _, analyst = service.hire("analyst")
    add_closed_districts(len(districts), most=2)
    add_regions(service, [districts[first::10] for first in range(10)])
    service.ok(OFFICE, "PUT", "/threshold", {"threshold": 100})
    publish(service, analyst, ["district", "age_group", "sex"])
    regional = publish(service, analyst, ["region", "age_group", "sex"])
    assert all(None not in row["counts"] for row in regional["rows"])
