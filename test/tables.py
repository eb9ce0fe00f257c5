#!/usr/bin/env python3
"""Publishes every shape of table for the most districts allowed. Takes a threshold, or uses 5."""
import sys
from country import add_closed_districts, publish
from service import OFFICE, serve

districts = 10_000
threshold = int(sys.argv[1]) if sys.argv[1:] else 5

with serve() as service:
    _, analyst = service.hire("analyst")
    add_closed_districts(districts, most=50)
    service.ok(OFFICE, "PUT", "/threshold", {"threshold": threshold})
    assert service.call(OFFICE, "POST", "/districts", {"name": "One too many"})[0] == 409

    # The counts for the whole country are large, and protecting the districts shouldn't cost any.
    for by in [["district", "age_group"], ["district", "sex"], ["age_group", "sex"]]:
        assert None not in publish(service, analyst, by)["rows"][-1]["counts"]

    assert len(publish(service, analyst, ["district", "age_group", "sex"])["rows"]) == districts + 1
    for by in [["district"], ["age_group"], ["sex"]]:
        publish(service, analyst, by, list(range(1, districts, 3)))
    publish(service, analyst, ["age_group", "sex"], [7])
