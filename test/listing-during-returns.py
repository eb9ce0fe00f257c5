#!/usr/bin/env python3
"""Lists the most addresses allowed, with the database 2 ms away, while returns come in elsewhere.

The gate runs scripts side by side, so the times are only checked with --idle.
"""
import math
import sys
from load import DistantDatabase, add_assigned_homes, check, returns_coming_in, timed_call
from service import OFFICE, run_sql, serve

listing_limit, return_limit = (10, 2) if "--idle" in sys.argv else (math.inf, math.inf)
database = DistantDatabase()

with serve(DATABASE_URL=database.url) as service:
    (_, supervisor), (ann, enumerator) = service.hire("supervisor"), service.hire("enumerator")
    for name in ["North", "South"]:
        service.ok(OFFICE, "POST", "/districts", {"name": name})
    homes = []
    for first in range(0, 10_000, 1000):
        database.replies = 0
        homes += add_assigned_homes(service, supervisor, ann, 1, range(first, first + 1000))
        assert database.replies < 200, f"{database.replies} round trips to list and assign 1,000 homes"
    run_sql("analyze address")

    database.delay = 0.002
    listings = []
    with returns_coming_in(service, [(enumerator, home) for home in homes], per_second=1) as returns:
        for batch in range(5):
            new = {"addresses": [f"{n} Low Rd, Village {batch}" for n in range(1000)]}
            listings.append(timed_call(service, OFFICE, "POST", "/districts/2/addresses", new))
    check("listings", listings, 201, listing_limit)
    check("returns", returns, 201, return_limit)

    listed, after = 0, ""
    while after is not None:
        page = service.ok(OFFICE, "GET", f"/addresses?district_id=2&after={after}")
        listed, after = listed + len(page["items"]), page.get("next")
    assert listed == 5000
