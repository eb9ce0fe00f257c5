#!/usr/bin/env python3
"""Lists the most addresses allowed beside an earlier build's, and has two servers race over a home."""
from concurrent.futures import ThreadPoolExecutor
from service import OFFICE, run_sql, serve, timed


def post(server, lines):
    return server.call(OFFICE, "POST", "/districts/1/addresses", {"addresses": lines})[0]


def lookalike(n):
    """These all have the same digits, and differ only in where the breaks are."""
    return "".join("1 " if n >> bit & 1 else "1" for bit in range(11)) + "1" * 478


with serve() as first, serve(1) as second:
    first.ok(OFFICE, "POST", "/districts", {"name": "North"})
    earlier = ",".join(f"'{lookalike(n)}'" for n in range(1000))
    run_sql(f"insert into address (district_id, line, line_key) select 1, line, line from unnest(array[{earlier}]) line")

    with timed("1,000 addresses, of which the last is an earlier build's"):
        assert post(first, [lookalike(n).replace(" ", ",") for n in range(1998, 998, -1)]) == 409
    with timed("1,000 addresses that each look like 1,000 of an earlier build's"):
        assert post(first, [lookalike(n) for n in range(1000, 2000)]) == 201
    with timed("1,000 addresses of letters that grow when their case is folded"):
        assert post(first, [f"{n} 1" + "\u0390" * 247 for n in range(1000)]) == 201

    # These have keys, but with the byte order mark in them.
    earlier = ",".join(f"'\ufeff2{lookalike(n)[:490]}'" for n in range(1000))
    run_sql(f"""
        insert into address (district_id, line, line_key, address_key)
        select 1, line, line, line from unnest(array[{earlier}]) line""")
    with timed("1,000 addresses, of which an earlier build has the last behind a byte order mark"):
        assert post(first, ["\uff12" + lookalike(n)[:490] for n in range(1998, 998, -1)]) == 409
    with timed("1,000 addresses of a sign that the rough key spells out"):
        assert post(first, [f"{n}\u0149" + "\ufdfa" * 165 for n in range(1000)]) == 201

    with timed("50 homes, each sent to both servers"), ThreadPoolExecutor(2) as pool:
        for n in range(50):
            spacings = [[f"{n} Mill Lane CB7 4AA"], [f"{n} Mill Lane CB74AA"]]
            shapes = [[f"{n} St John's Rd"], [f"{n} St John\u2019s Rd"]]
            turkish = [[f"{n} Moda Cd, Kadıköy"], [f"{n} MODA CD, KADIKÖY"]]
            greek = [[f"Ερμού {n}, Αθήνα"], [f"ΕΡΜΟΥ {n}, ΑΘΗΝΑ"]]
            for pair in [spacings, shapes, turkish, greek]:
                assert sorted(pool.map(post, [first, second], pair)) == [201, 409]
