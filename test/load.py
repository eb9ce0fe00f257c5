"""Fieldwork that goes on while a script makes its own calls, and a database that's far away."""
import contextlib
import os
import socket
import threading
import time
import urllib.parse
from concurrent.futures import ThreadPoolExecutor
from service import OFFICE

HOUSEHOLD = {"headcount": 1, "occupants": [{"name": "Ida", "age": 34, "sex": "female"}]}


def timed_call(service, *request):
    """Returns the status and the seconds that it took."""
    start = time.monotonic()
    return service.call(*request)[0], time.monotonic() - start


def check(what, calls, status, seconds):
    slowest = max(taken for _, taken in calls)
    print(f"{len(calls)} {what}: the slowest took {slowest:.2f} s", flush=True)
    assert {got for got, _ in calls} == {status} and slowest < seconds, (what, sorted(calls)[-5:])


def add_assigned_homes(service, supervisor, enumerator_id, district, numbers):
    lines = [f"{n} High St, Town {district}" for n in numbers]
    homes = service.ok(OFFICE, "POST", f"/districts/{district}/addresses", {"addresses": lines})["ids"]
    service.ok(supervisor, "POST", "/assignments", {"enumerator_id": enumerator_id, "address_ids": homes})
    return homes


@contextlib.contextmanager
def returns_coming_in(service, homes, per_second):
    """Each home is a token and an id. Gives a list, which ends up with each return's `timed_call`."""
    sent, calls, done = [], [], threading.Event()

    def keep_sending():
        for token, home in homes:
            sent.append(pool.submit(timed_call, service, token, "POST", f"/addresses/{home}/return", HOUSEHOLD))
            if done.wait(1 / per_second):
                return

    with ThreadPoolExecutor(200) as pool:
        sender = pool.submit(keep_sending)
        try:
            yield calls
        finally:
            done.set()
            sender.result()
    calls += [call.result() for call in sent]


class DistantDatabase:
    """A proxy at `url` that holds each of the database's replies for `delay` seconds, and counts them."""

    def __init__(self):
        self.delay, self.replies = 0, 0
        self.real = urllib.parse.urlsplit(os.environ["DATABASE_URL"])
        self.listener = socket.create_server(("127.0.0.1", 0))
        login = self.real.netloc.rpartition("@")[0]
        self.url = self.real._replace(netloc=f"{login}@127.0.0.1:{self.listener.getsockname()[1]}").geturl()
        threading.Thread(target=self.accept, daemon=True).start()

    def accept(self):
        while True:
            near, far = self.listener.accept()[0], socket.create_connection((self.real.hostname, self.real.port))
            for source, sink in [(near, far), (far, near)]:
                sink.setsockopt(socket.IPPROTO_TCP, socket.TCP_NODELAY, 1)
                threading.Thread(target=self.relay, args=(source, sink, source is far), daemon=True).start()

    def relay(self, source, sink, is_reply):
        with contextlib.suppress(OSError):
            while data := source.recv(1 << 20):
                if is_reply:
                    self.replies += 1
                    time.sleep(self.delay)
                sink.sendall(data)
            sink.shutdown(socket.SHUT_WR)
