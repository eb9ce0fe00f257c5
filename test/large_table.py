"""Lets a script act while a large table is being worked out."""
import itertools
import os
import time
from concurrent.futures import ThreadPoolExecutor, wait
from country import publish
from service import OFFICE


def publish_during(service, change):
    """Calls `change(n)` every 2 s while a table of every closed district is made, and returns its rows."""
    _, analyst = service.hire("analyst")
    service.ok(OFFICE, "PUT", "/threshold", {"threshold": 30})
    with ThreadPoolExecutor(1) as pool:
        table = pool.submit(publish, service, analyst, ["district", "age_group"])
        for n in itertools.count():
            change(n)
            if wait([table], timeout=2).done:
                return table.result()["rows"]


def cpu_seconds(service):
    with open(f"/proc/{service.process.pid}/stat") as stat:
        fields = stat.read().rpartition(")")[2].split()
    return (int(fields[11]) + int(fields[12])) / os.sysconf("SC_CLK_TCK")


def start_large_table(pool, service, token):
    """Asks for a table of every district, and returns its future once it's being worked out."""
    idle = cpu_seconds(service)
    large = pool.submit(service.call, token, "POST", "/tables", {"by": ["district", "age_group"]})
    while cpu_seconds(service) < idle + 0.2:
        assert not large.done(), large.result()
        time.sleep(0.01)
    return large
