"""Starts the built program and calls it, for the scripts."""
import contextlib
import itertools
import json
import os
import subprocess
import time
import urllib.error
import urllib.request
from concurrent.futures import ThreadPoolExecutor, wait

OFFICE = "the-office-token-for-scripts"


class Service:
    def __init__(self, port, process):
        self.url = f"http://127.0.0.1:{port}"
        self.process = process

    def call(self, token, method, path, body=None):
        """Returns the status and the reply's JSON."""
        data = None if body is None else json.dumps(body).encode()
        headers = {"Authorization": f"Bearer {token}", "Content-Type": "application/json"}
        request = urllib.request.Request(self.url + path, data, headers, method=method)
        try:
            reply = urllib.request.urlopen(request, timeout=320)
        except urllib.error.HTTPError as refusal:
            reply = refusal
        return reply.status, json.loads(reply.read() or "null")

    def ok(self, token, method, path, body=None):
        status, reply = self.call(token, method, path, body)
        assert status < 300, (method, path, status, reply)
        return reply

    def cpu_seconds(self):
        with open(f"/proc/{self.process.pid}/stat") as stat:
            fields = stat.read().rpartition(")")[2].split()
        return (int(fields[11]) + int(fields[12])) / os.sysconf("SC_CLK_TCK")

    def hire(self, role):
        """Returns a new account's id and token."""
        account = self.ok(OFFICE, "POST", "/accounts", {"name": role, "role": role})["id"]
        return account, self.ok(OFFICE, "POST", f"/accounts/{account}/token")["token"]


@contextlib.contextmanager
def serve(port_offset=0, **overrides):
    port = int(os.environ["PORT"]) + port_offset
    settings = {**os.environ, "PORT": str(port), "OFFICE_TOKEN": OFFICE, **overrides}
    process = subprocess.Popen([os.environ["PROGRAM"]], env=settings)
    try:
        service = Service(port, process)
        deadline = time.monotonic() + 60
        while True:
            try:
                urllib.request.urlopen(service.url + "/healthz")
                break
            except OSError:
                assert process.poll() is None and time.monotonic() < deadline, "it didn't start"
                time.sleep(0.1)
        yield service
    finally:
        process.terminate()
        process.wait()


@contextlib.contextmanager
def timed(what):
    start = time.monotonic()
    yield
    print(f"{what}: {time.monotonic() - start:.2f} s", flush=True)


def run_sql(statements):
    subprocess.run(
        ["psql", "-q", "-v", "ON_ERROR_STOP=1", "--single-transaction", "-f", "-", os.environ["DATABASE_URL"]],
        input=statements.encode(),
        check=True,
    )


def add_closed_districts(count, most, most_old=8):
    """Adds districts that are already counted. A group has up to `most` people, or `most_old` if it's 80+."""
    run_sql(f"""
        set seed = 0.5;
        insert into district (name, is_closed) select 'D' || n, true from generate_series(1, {count}) n;
        -- The rules would refuse these, since they have no households.
        alter table tally disable trigger user;
        insert into tally select * from (
          select id, age_group, sex,
            floor(random() * case when age = 8 then least({most_old}, {most}) else {most} end) as people
          from district, unnest(array['female', 'male']) sex, (
            select age, case when age = 8 then 'from_80' else format('from_%s_to_%s', age * 10, age * 10 + 9) end
            from generate_series(0, 8) age) ages (age, age_group)) drawn
        where people > 0;
        alter table tally enable trigger user;
        analyze district, tally""")


def add_open_districts(count):
    run_sql(f"insert into district (name) select 'Open ' || n from generate_series(1, {count}) n")


def publish_during(service, change):
    """Calls `change(n)` every 2 s while a table of every closed district is made, and returns its rows."""
    _, analyst = service.hire("analyst")
    service.ok(OFFICE, "PUT", "/threshold", {"threshold": 30})
    with ThreadPoolExecutor(1) as pool:
        table = pool.submit(publish, service, analyst, ["district", "age_group"])
        for n in itertools.count():
            change(n)
            if wait([table], timeout=2).done:
                return table.result()["rows"]


def add_regions(service, regions):
    """Each region is a list of districts."""
    with timed(f"make {len(regions)} regions"):
        for number, districts in enumerate(regions):
            service.ok(OFFICE, "POST", "/regions", {"name": f"R{number}", "district_ids": districts})


def publish(service, token, by, district_ids=None):
    """Publishes a table, checks what can be seen from outside, and returns it."""
    wanted = {"by": by, "district_ids": district_ids}
    with timed(f"publish by {by}"):
        number = service.ok(token, "POST", "/tables", wanted)["id"]
    table = service.ok(token, "GET", f"/tables/{number}")
    counts = [count for row in table["rows"] for count in row["counts"]]
    assert all(count is None or count >= table["threshold"] for count in counts)
    print(f"  {counts.count(None)} of {len(counts)} hidden, {table['rows'][-1]['counts'].count(None)} in the total's row")
    return table


def start_large_table(pool, service, token):
    """Asks for a table of every district, and returns its future once it's being worked out."""
    idle = service.cpu_seconds()
    large = pool.submit(service.call, token, "POST", "/tables", {"by": ["district", "age_group"]})
    while service.cpu_seconds() < idle + 0.2:
        assert not large.done(), large.result()
        time.sleep(0.01)
    return large
