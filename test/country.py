"""Fills the database with a whole country's districts and regions, and publishes tables of them."""
from service import OFFICE, run_sql, timed


def add_closed_districts(count, most, most_old=8):
    """Adds districts that are already counted. A group has up to `most` people, or `most_old` if it's 80+."""
    run_sql(f"""
        set seed = 0.5;
        insert into district (name, is_closed) select 'D' || n, true from generate_series(1, {count}) n;
        -- The rules would refuse these, since they have no households.
        alter table tally disable trigger user;
        insert into tally select * from (
          select id, age_group, sex,
            floor(random() * case when age = 8 then least({most_old}, {most}) else {most} end) as people
          from district, unnest(array['female', 'male']) sex, (
            select age, case when age = 8 then 'from_80' else format('from_%s_to_%s', age * 10, age * 10 + 9) end
            from generate_series(0, 8) age) ages (age, age_group)) drawn
        where people > 0;
        alter table tally enable trigger user;
        analyze district, tally""")


def add_open_districts(count):
    run_sql(f"insert into district (name) select 'Open ' || n from generate_series(1, {count}) n")


def add_regions(service, regions):
    """Each region is a list of districts."""
    with timed(f"make {len(regions)} regions"):
        for number, districts in enumerate(regions):
            service.ok(OFFICE, "POST", "/regions", {"name": f"R{number}", "district_ids": districts})


def publish(service, token, by, district_ids=None):
    """Publishes a table, checks what can be seen from outside, and returns it."""
    wanted = {"by": by, "district_ids": district_ids}
    with timed(f"publish by {by}"):
        number = service.ok(token, "POST", "/tables", wanted)["id"]
    table = service.ok(token, "GET", f"/tables/{number}")
    counts = [count for row in table["rows"] for count in row["counts"]]
    assert all(count is None or count >= table["threshold"] for count in counts)
    print(f"  {counts.count(None)} of {len(counts)} hidden, {table['rows'][-1]['counts'].count(None)} in the total's row")
    return table
