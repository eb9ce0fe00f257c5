#!/usr/bin/env python3
"""Sends the largest allowed requests, and has two copies of the server race over one database."""
from concurrent.futures import ThreadPoolExecutor
from country import publish
from service import OFFICE, serve, timed


def household(size):
    people = [{"name": "n" * 200, "age": i % 131, "sex": ["female", "male"][i % 2]} for i in range(size)]
    return {"headcount": size, "occupants": people}


with serve() as first, serve(1) as second:
    (_, supervisor), (_, analyst) = first.hire("supervisor"), first.hire("analyst")
    ann, enumerator = first.hire("enumerator")
    district = first.ok(OFFICE, "POST", "/districts", {"name": "North"})["id"]

    with timed("1,000 addresses"):
        lines = [f"{n} High St ".ljust(500, "x") for n in range(1000)]
        homes = first.ok(OFFICE, "POST", f"/districts/{district}/addresses", {"addresses": lines})["ids"]
    with timed("1,000 assignments"):
        first.ok(supervisor, "POST", "/assignments", {"enumerator_id": ann, "address_ids": homes})
    with timed("2,000 occupants"):
        first.ok(enumerator, "POST", f"/addresses/{homes[0]}/return", household(2000))
    assert len(second.ok(enumerator, "GET", f"/addresses/{homes[0]}/return")["occupants"]) == 2000
    assert len(second.ok(enumerator, "GET", "/my/addresses")["items"]) == 1000

    def submit(attempt):
        server, home = attempt
        return server.call(enumerator, "POST", f"/addresses/{home}/return", household(3))[0]

    with timed("200 returns, each sent to both servers"), ThreadPoolExecutor(8) as pool:
        statuses = list(pool.map(submit, [(s, home) for home in homes[1:201] for s in (first, second)]))
    assert all(sorted(statuses[at : at + 2]) == [201, 409] for at in range(0, 400, 2)), statuses
    assert first.ok(supervisor, "GET", "/outstanding")["items"][0]["outstanding"] == 799

    with timed("closing"):
        first.ok(OFFICE, "POST", f"/districts/{district}/close?despite_missing_returns=true")
    first.ok(OFFICE, "PUT", "/threshold", {"threshold": 5})
    with ThreadPoolExecutor(2) as pool:
        jobs = [pool.submit(publish, first, analyst, ["sex"]), pool.submit(publish, second, analyst, ["age_group"])]
    assert [job.result()["rows"][0]["counts"][-1] for job in jobs] == [2600, 2600]
