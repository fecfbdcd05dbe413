#!/usr/bin/env python3
"""Gives the built server years of reports and a bad day's backlog, and times its busiest queries."""
import http.client
import json
import os
import subprocess
import tempfile
import time

PLACES, CLOSED_ITEMS, OPEN_ITEMS, ITEMS_A_DAY = 30, 5000, 500, 20
LEFT_SWEEPS = 150
SLOWEST_SECONDS = 2
PORT = int(os.environ["PORT"])


class Client:
    def __init__(self):
        self.connection = http.client.HTTPConnection("127.0.0.1", PORT, timeout=30)
        self.headers = {"content-type": "application/json", "origin": f"http://127.0.0.1:{PORT}"}

    def call(self, export, **arguments):
        self.connection.request("POST", f"/_calls/{export}", json.dumps(arguments), self.headers)
        reply = self.connection.getresponse()
        body = reply.read()
        assert reply.status < 300, f"{export} got {reply.status}: {body}"
        if cookie := reply.getheader("set-cookie"):
            self.headers["cookie"] = cookie.split(";")[0]
        return json.loads(body) if body else None


def sign_in():
    for _ in range(300):
        try:
            client = Client()
            client.call("account/sign_in", email="boss@example.com", password="a-long-password")
            return client
        except ConnectionError:
            time.sleep(0.1)
    raise TimeoutError("The server didn't start.")


def lose(client, place_ids):
    report = {"name": "Sun hat", "last_seen": "2020-01-01T00:00:00Z", "place_ids": place_ids}
    return client.call("reports/add", entry={"report": report, "owner": {"name": "A guest"}})


def fill(client, places):
    for day in range(CLOSED_ITEMS // ITEMS_A_DAY):
        visited = [places[(day + step) % PLACES] for step in range(3)]
        numbers = [lose(client, visited) for _ in range(ITEMS_A_DAY)]
        for place in visited:
            client.call("sweeps/finish", id=client.call("sweeps/start", place_id=place), note="")
        for number in numbers:
            standing = client.call("items/one", number=number)["standing"]
            client.call("decisions/close", seen=standing, closing="not_found")
    for _ in range(OPEN_ITEMS):
        lose(client, places)


def timed(client, export, **arguments):
    started = time.monotonic()
    result = client.call(export, **arguments)
    seconds = time.monotonic() - started
    print(f"{export} took {seconds * 1000:.0f} ms")
    assert seconds < SLOWEST_SECONDS, f"{export} is too slow"
    return result


def check(client, places):
    for place in places[1:]:
        client.call("sweeps/finish", id=client.call("sweeps/start", place_id=place), note="")
    for _ in range(LEFT_SWEEPS):
        client.call("sweeps/leave", id=client.call("sweeps/start", place_id=places[0]))
    board = timed(client, "board/current")
    assert [ranked["searches"] for ranked in board["ranked"]] == [OPEN_ITEMS]
    sweep = timed(client, "sweeps/start", place_id=places[0])
    assert len(timed(client, "sweep_lists/one", id=sweep)["lines"]) == OPEN_ITEMS
    timed(client, "sweeps/finish", id=sweep, note="")
    assert len(timed(client, "desk/alerts")) == OPEN_ITEMS
    assert len(timed(client, "desk/current")["exhausted"]) == OPEN_ITEMS
    page = timed(client, "register/page", query={"search": "hat", "sort": "name"})
    assert page["total"] == CLOSED_ITEMS + OPEN_ITEMS


with tempfile.TemporaryDirectory() as folder:
    settings = {"ADMIN_EMAIL": "boss@example.com", "ADMIN_PASSWORD": "a-long-password"}
    server = subprocess.Popen(
        [os.environ["PROGRAM"]], cwd=folder, env=os.environ | settings, stderr=subprocess.DEVNULL
    )
    try:
        boss = sign_in()
        place_ids = [boss.call("places/add", details={"name": f"Place {n}"}) for n in range(PLACES)]
        fill(boss, place_ids)
        check(boss, place_ids)
    finally:
        server.terminate()
        server.wait()
