#!/usr/bin/env python3
"""However earlier tables overlap, the next one of any shape is published within the route's time.

This is at the highest threshold, which makes the most work. It takes about ten minutes, and needs
PROGRAM, PORT and an empty database in DATABASE_URL.
"""
import pathlib
import random
import sys

sys.path.insert(0, str(pathlib.Path(__file__).parent.parent / "test"))
from country import add_closed_districts, publish
from service import OFFICE, serve

districts = 10_000
random.seed(1)

# Each table halves the districts that one can be paired with, so the same shape does it soonest.
shapes = [["age_group", "sex"]] * 6 + [["age_group"]] * 3 + [["sex"], ["district"]]
shapes += [["district", "sex"], ["district", "age_group"], ["district", "age_group", "sex"]]

with serve() as service:
    _, analyst = service.hire("analyst")
    add_closed_districts(districts, most=50)
    service.ok(OFFICE, "PUT", "/threshold", {"threshold": 100})
    for by in shapes:
        publish(service, analyst, by, random.sample(range(1, districts + 1), districts // 2))
