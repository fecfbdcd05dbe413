#!/usr/bin/env python3
"""Gives the built server years of reports and a bad day's backlog, and times its busiest queries."""
from support.built_server import new_server

PLACES, CLOSED_ITEMS, OPEN_ITEMS, ITEMS_A_DAY = 30, 5000, 500, 20
LEFT_SWEEPS, THINGS = 150, 1000


def fill(client, places):
    for day in range(CLOSED_ITEMS // ITEMS_A_DAY):
        visited = [places[(day + step) % PLACES] for step in range(3)]
        numbers = [client.lose(visited) for _ in range(ITEMS_A_DAY)]
        for place in visited:
            client.call("sweeps/finish", id=client.start(place), note="")
        for number in numbers:
            client.call("decisions/close", seen=client.standing(number), closing="not_found")
    for _ in range(OPEN_ITEMS):
        client.lose(places)


def check(client, places):
    for place in places[1:]:
        client.call("sweeps/finish", id=client.start(place), note="")
    for _ in range(LEFT_SWEEPS):
        client.call("sweeps/leave", id=client.start(places[0]))
    board = client.timed("board/current")
    assert [ranked["searches"] for ranked in board["ranked"]] == [OPEN_ITEMS]
    sweep = client.timed("sweeps/start", place_id=places[0])
    assert len(client.timed("sweep_lists/one", id=sweep)["lines"]) == OPEN_ITEMS
    client.timed("sweeps/finish", id=sweep, note="")
    assert len(client.timed("desk/alerts")) == OPEN_ITEMS
    assert len(client.timed("desk/current")["exhausted"]) == OPEN_ITEMS
    page = client.timed("register/page", query={"search": "hat", "sort": "name"})
    assert page["total"] == CLOSED_ITEMS + OPEN_ITEMS


def check_shelf(client, places):
    """Every report is recent enough to be compared with every thing, and only the last is suggested."""
    for n in range(THINGS):
        client.hand_in(places[n % PLACES], f"Blue woolen sock {n}", "clothing")
    assert len(client.timed("desk/alerts")) == OPEN_ITEMS
    hat = client.hand_in(places[0])
    assert len(client.timed("desk/alerts")) == CLOSED_ITEMS + OPEN_ITEMS
    assert len(client.timed("desk/current")["suggested"]) == CLOSED_ITEMS + OPEN_ITEMS
    assert client.timed("shelf/page", query={"search": "sock", "sort": "name"})["total"] == THINGS
    page = client.timed("shelf/one", tag=hat)
    reports = [it["standing"] for it in page["suggestions"]]
    client.timed("rulings/rule_out", seen_reports=reports, seen_things=[page["standing"]])
    assert len(client.timed("desk/alerts")) == OPEN_ITEMS
    standing = client.timed("shelf/one", tag=hat)["standing"]
    client.timed("things/take_off", seen=standing, removal="disposed_of", note="")


def check_hidden_suggestions(client, places):
    """Every open report gets a find, and each of those may be the wrong hat."""
    hat = client.hand_in(places[0])
    for number in range(CLOSED_ITEMS + 1, CLOSED_ITEMS + OPEN_ITEMS + 1):
        client.call("finds/report", number=number, place_id=places[0], spot="")
    status, refusal = client.send("things/take_off", seen=client.thing_standing(hat), removal="disposed_of", note="")
    assert status == 400 and str(refusal).count("#") == OPEN_ITEMS, refusal
    client.timed("things/take_off", seen=client.thing_standing(1), removal="disposed_of", note="")


with new_server() as boss:
    place_ids = boss.add_places(PLACES)
    fill(boss, place_ids)
    check(boss, place_ids)
    check_shelf(boss, place_ids)
    check_hidden_suggestions(boss, place_ids)
