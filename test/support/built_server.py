"""Runs the built server for a script, and calls its exports as the page would."""
import contextlib
import http.client
import json
import os
import pathlib
import re
import subprocess
import tempfile
import time

PORT = int(os.environ["PORT"])
MANAGER, PASSWORD = "boss@example.com", "a-long-password"
SLOWEST_SECONDS = 2


class Client:
    def __init__(self, email, log=None):
        self.log = log
        self.connection = http.client.HTTPConnection("127.0.0.1", PORT, timeout=30)
        self.headers = {"content-type": "application/json", "origin": f"http://127.0.0.1:{PORT}"}
        self.call("account/sign_in", email=email, password=PASSWORD)

    def send(self, export, **arguments):
        """Returns the reply's status and its value."""
        self.connection.request("POST", f"/_calls/{export}", json.dumps(arguments), self.headers)
        reply = self.connection.getresponse()
        body = reply.read()
        if cookie := reply.getheader("set-cookie"):
            self.headers["cookie"] = cookie.split(";")[0]
        return reply.status, json.loads(body) if body else None

    def call(self, export, **arguments):
        status, value = self.send(export, **arguments)
        assert status < 300, f"{export} got {status}: {value}"
        return value

    def timed(self, export, **arguments):
        started = time.monotonic()
        value = self.call(export, **arguments)
        seconds = time.monotonic() - started
        print(f"{export} took {seconds * 1000:.0f} ms")
        assert seconds < SLOWEST_SECONDS, f"{export} is too slow"
        return value

    def invite(self, name):
        """Returns a new attendant's client. Their invitation is printed in the server's log."""
        email, seen = f"{name.lower()}@example.com", self.log.stat().st_size
        self.call("people/invite", name=name, email=email, role="attendant")
        for _ in range(300):
            if link := re.search(rb"/reset#([\w.-]+)", self.log.read_bytes()[seen:]):
                self.call("reset/set_password", code=link[1].decode(), password=PASSWORD)
                return Client(email)
            time.sleep(0.1)
        raise TimeoutError("No invitation was sent.")

    def colleague(self, name):
        return next(it["id"] for it in self.call("handovers/colleagues") if it["name"] == name)

    def add_places(self, count):
        return [self.call("places/add", details={"name": f"Place {n}"}) for n in range(count)]

    def lose(self, place_ids):
        report = {"name": "Sun hat", "last_seen": "2020-01-01T00:00:00Z", "place_ids": place_ids}
        return self.call("reports/add", entry={"report": report, "owner": {"name": "A guest"}})

    def hand_in(self, place_id, name="Hat", kind="other", description=""):
        new = {"name": name, "kind": kind, "description": description, "place_id": place_id}
        return self.call("things/log", new=new)

    def start(self, place_id):
        return self.call("sweeps/start", place_id=place_id)

    def standing(self, number):
        return self.call("items/one", number=number)["standing"]

    def thing_standing(self, tag):
        return self.call("shelf/one", tag=tag)["standing"]


@contextlib.contextmanager
def server_in(folder):
    """Starts a server on this folder's data, and gives its manager's client."""
    settings = {"ADMIN_EMAIL": MANAGER, "ADMIN_PASSWORD": PASSWORD, "SMTP": "log"}
    log = pathlib.Path(folder) / "server.log"
    with log.open("wb") as output:
        server = subprocess.Popen([os.environ["PROGRAM"]], cwd=folder, env=os.environ | settings, stderr=output)
    try:
        yield wait_for_manager(log)
    finally:
        server.terminate()
        server.wait()


@contextlib.contextmanager
def new_server():
    with tempfile.TemporaryDirectory() as folder, server_in(folder) as manager:
        yield manager


def wait_for_manager(log):
    for _ in range(300):
        try:
            return Client(MANAGER, log)
        except ConnectionError:
            time.sleep(0.1)
    raise TimeoutError("The server didn't start.")
