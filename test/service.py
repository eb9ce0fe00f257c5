"""Starts the built program, and calls it and its database, for the scripts."""
import contextlib
import json
import os
import subprocess
import time
import urllib.error
import urllib.request

OFFICE = "the-office-token-for-scripts"


class Service:
    def __init__(self, port, process):
        self.url = f"http://127.0.0.1:{port}"
        self.process = process

    def call(self, token, method, path, body=None):
        """Returns the status and the reply's JSON."""
        data = None if body is None else json.dumps(body).encode()
        headers = {"Authorization": f"Bearer {token}", "Content-Type": "application/json"}
        request = urllib.request.Request(self.url + path, data, headers, method=method)
        try:
            reply = urllib.request.urlopen(request, timeout=320)
        except urllib.error.HTTPError as refusal:
            reply = refusal
        return reply.status, json.loads(reply.read() or "null")

    def ok(self, token, method, path, body=None):
        status, reply = self.call(token, method, path, body)
        assert status < 300, (method, path, status, reply)
        return reply

    def hire(self, role):
        """Returns a new account's id and token."""
        account = self.ok(OFFICE, "POST", "/accounts", {"name": role, "role": role})["id"]
        return account, self.ok(OFFICE, "POST", f"/accounts/{account}/token")["token"]


@contextlib.contextmanager
def serve(port_offset=0, **overrides):
    port = int(os.environ["PORT"]) + port_offset
    settings = {**os.environ, "PORT": str(port), "OFFICE_TOKEN": OFFICE, **overrides}
    process = subprocess.Popen([os.environ["PROGRAM"]], env=settings)
    try:
        service = Service(port, process)
        deadline = time.monotonic() + 60
        while True:
            try:
                urllib.request.urlopen(service.url + "/healthz")
                break
            except OSError:
                assert process.poll() is None and time.monotonic() < deadline, "it didn't start"
                time.sleep(0.1)
        yield service
    finally:
        process.terminate()
        process.wait()


@contextlib.contextmanager
def timed(what):
    start = time.monotonic()
    yield
    print(f"{what}: {time.monotonic() - start:.2f} s", flush=True)


def run_sql(statements):
    subprocess.run(
        ["psql", "-q", "-v", "ON_ERROR_STOP=1", "--single-transaction", "-f", "-", os.environ["DATABASE_URL"]],
        input=statements.encode(),
        check=True,
    )
