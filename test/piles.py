#!/usr/bin/env python3
"""Piles up each thing that can grow while reports are open, and checks that every screen loads."""
from support.built_server import new_server

LONGEST_NOTE = "\N{BEACH WITH UMBRELLA}" * 500


def open_reports(client, count, places):
    return [client.lose(places) for _ in range(count)]


def long_lists(client, place):
    others = client.add_places(4)
    open_reports(client, 3000, [place, *others])
    for other in others:
        client.call("sweeps/finish", id=client.start(other), note="")
    return 3000


def unfinished_sweeps(client, place):
    open_reports(client, 500, [place])
    for _ in range(200):
        client.call("sweeps/leave", id=client.start(place))
        client.call("sweeps/take_back", id=client.start(place))
    return 500


def finished_sweeps(client, place):
    others = client.add_places(100)
    open_reports(client, 500, [place, *others])
    for other in others:
        client.call("sweeps/finish", id=client.start(other), note="")
    return 500


def second_looks(client, place):
    numbers = open_reports(client, 1, [place])
    for _ in range(300):
        client.call("sweeps/finish", id=client.start(place), note=LONGEST_NOTE)
        client.call("decisions/look_again", seen=client.standing(numbers[0]), place_id=None)
    return 1


def undone_finds(client, place):
    numbers = open_reports(client, 500, [place])
    sweep = client.start(place)
    for _ in range(1000):
        client.call("finds/report", number=numbers[0], place_id=place, spot=LONGEST_NOTE)
        client.call("finds/undo", number=numbers[0])
    client.call("sweeps/leave", id=sweep)
    return 500


def handed_over_sweeps(client, place):
    ann = client.invite("Ann")
    to_ann, to_manager = client.colleague("Ann"), ann.colleague("Manager")
    open_reports(client, 3000, [place])
    sweep = client.start(place)
    for _ in range(500):
        client.call("handovers/make", id=sweep, colleague_id=to_ann, note=LONGEST_NOTE)
        ann.call("handovers/make", id=sweep, colleague_id=to_manager, note=LONGEST_NOTE)
    client.timed("handovers/make", id=sweep, colleague_id=to_ann, note=LONGEST_NOTE)
    assert ann.timed("handovers/to_me")["giver"] == "Manager"
    assert ann.timed("sweep_lists/one", id=sweep)["handover"]["note"] == LONGEST_NOTE
    assert len(ann.timed("items/one", number=3000)["history"]) == 1002
    ann.call("sweeps/leave", id=sweep)
    return 3000


def swapped_places(client, place):
    halves = [
        [client.call("places/add", details={"name": f"{LONGEST_NOTE[:56]} {half}{n:02}"}) for n in range(50)]
        for half in "AB"
    ]
    numbers = open_reports(client, 1, [place])
    for others in halves * 150 + [[]]:
        was = client.call("reports/entry", number=numbers[0])
        now = was | {"report": was["report"] | {"place_ids": [place, *others]}}
        client.call("reports/update", number=numbers[0], change={"was": was, "now": now}, is_correction=False)
    return 1


def suggested_things(client, place):
    open_reports(client, 500, [place])
    for _ in range(3000):
        client.hand_in(place, description=LONGEST_NOTE)
    page = client.timed("items/one", number=2)
    things = [it["standing"] for it in page["suggestions"]]
    client.timed("rulings/rule_out", seen_reports=[page["standing"]], seen_things=things)
    assert len(client.timed("desk/current")["suggested"]) == 499
    assert client.timed("shelf/page", query={"search": "hat"})["total"] == 3000

    was = client.call("reports/entry", number=2)
    now = was | {"report": was["report"] | {"name": "Straw hat"}}
    client.timed("reports/update", number=2, change={"was": was, "now": now}, is_correction=False)
    assert len(client.call("items/one", number=2)["suggestions"]) == 3000
    return 500


def ruled_out_pairs(client, place):
    reports = [client.standing(number) for number in open_reports(client, 500, [place])]
    for _ in range(30):
        things = [{"tag": client.hand_in(place), "events": 1} for _ in range(10)]
        client.call("rulings/rule_out", seen_reports=reports, seen_things=things)
        reports = [it | {"events": it["events"] + 1} for it in reports]
    assert client.timed("desk/alerts") == []
    return 500


def wrong_matches(client, place):
    number, tag = open_reports(client, 1, [place])[0], client.hand_in(place)
    for _ in range(150):
        client.call("matches/make", seen_report=client.standing(number), seen_thing=client.thing_standing(tag))
        client.call("decisions/reject_find", seen=client.standing(number))
        client.call("things/take_off", seen=client.thing_standing(tag), removal="mistake", note=LONGEST_NOTE)
        client.call("things/put_back", seen=client.thing_standing(tag))
    assert len(client.timed("shelf/one", tag=tag)["history"]) == 601
    return 1


def check_screens(client, place, searches):
    """`place` is the only one that still has open searches, and is each item's last hope."""
    assert [it["searches"] for it in client.timed("board/current")["ranked"]] == [searches]
    sweep = client.timed("sweeps/start", place_id=place)
    assert [it["to_find"] for it in client.timed("board/current")["underway"]] == [searches]
    assert len(client.timed("sweep_lists/one", id=sweep)["lines"]) == searches
    client.timed("finds/report", number=1, place_id=place, spot="")
    client.timed("sweeps/finish", id=sweep, note="")
    assert len(client.timed("desk/alerts")) == searches
    assert len(client.timed("desk/current")["exhausted"]) == searches - 1
    assert client.timed("items/one", number=1)["item"]["stage"] == "found"
    assert client.timed("register/page", query={})["total"] == searches


SEARCH_PILES = [long_lists, unfinished_sweeps, finished_sweeps, second_looks, undone_finds, handed_over_sweeps, swapped_places]
SHELF_PILES = [suggested_things, ruled_out_pairs, wrong_matches]

for pile_up in SEARCH_PILES + SHELF_PILES:
    print(f"With {pile_up.__name__}:")
    with new_server() as boss:
        pool = boss.call("places/add", details={"name": "Pool deck"})
        check_screens(boss, pool, pile_up(boss, pool))
