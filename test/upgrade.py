#!/usr/bin/env python3
"""Starts the built server on data that earlier releases saved.

The first release saved no names with its rows. In its data Vera left a sweep of the pool deck, and
Bo found items 1 to 4 there. The manager closed 2 and 3, turned down 4, and asked for another look
for it in the spa. Ann is searching the spa, and has found 4 there. Item 5 is still missing.

The other data has names that would be refused today, and an invitation from Mia to Dee with no
sender saved. Ali, ALİ and Ann have each finished a sweep, and Ann was called Işık then.
"""
import pathlib
import tarfile
import tempfile

from support.built_server import Client, server_in


def rename(client, name):
    change = {"was": client.call("account/me")["name"], "now": name}
    return client.send("account/rename", change=change)[0]


def record(client):
    """All that's said of who did what, and where."""
    pages = [client.call("items/one", number=number) for number in range(1, 6)]
    sweeps = client.call("desk/current")["latest_sweeps"] + client.call("board/current")["underway"]
    return [(it["history"], it.get("find")) for it in pages], [it["sweep"]["searcher"] for it in sweeps]


def rename_everything(boss):
    people = [boss] + [Client(f"{name}@example.com") for name in ["ann", "bo", "vera"]]
    for number, person in enumerate(people):
        assert rename(person, f"Person {number}") == 200
    for number, place in enumerate(boss.call("places/list")):
        change = {"was": place["details"], "now": {"name": f"Place {number}"}}
        boss.call("places/update", id=place["id"], change=change)


def check_old_rows_keep_their_names(folder):
    """The first start saves their names, so no rename or restart changes the record."""
    with server_in(folder) as boss:
        at_first = record(boss)
        rename_everything(boss)
        lines = [story["text"] for story in boss.call("items/one", number=1)["history"]]
        assert record(boss) == at_first, "a rename changed the record"
        assert "Bo found it in Pool deck" in lines, lines

    with server_in(folder) as boss:
        assert record(boss) == at_first, "a restart changed the record"
        ann, bo = Client("ann@example.com"), Client("bo@example.com")
        for name in ["Manager", "Bo", "Вера"]:
            assert rename(ann, name) == 400, f"Ann took the name {name}"
        assert rename(bo, "Bo") == 200
        check_old_rows_can_be_worked_on(boss, ann)


def check_old_rows_can_be_worked_on(boss, ann):
    ann.call("finds/undo", number=4)
    ann.call("sweeps/finish", id=ann.call("sweep_lists/mine"), note="")
    boss.call("decisions/reopen", seen=boss.standing(2))
    assert [it["number"] for it in boss.call("desk/alerts")] == [5, 1, 2]

    # The shelf starts empty, and its things are suggested for the old reports.
    assert ann.call("shelf/page", query={})["total"] == 0
    report = boss.call("reports/entry", number=5)["report"]
    tag = ann.hand_in(report["place_ids"][0], report["name"], report["kind"])
    assert [it["thing"]["tag"] for it in boss.call("items/one", number=5)["suggestions"]] == [tag]
    boss.call("matches/make", seen_report=boss.standing(5), seen_thing=boss.thing_standing(tag))


def check_old_sweep_can_be_handed_over(folder):
    """The sweep that was under way can be handed over, which settles the find that it had made."""
    with server_in(folder) as boss:
        ann, bo = Client("ann@example.com"), Client("bo@example.com")
        sweep, was = ann.call("sweep_lists/mine"), boss.call("items/one", number=4)["history"]
        ann.call("handovers/make", id=sweep, colleague_id=ann.colleague("Bo"), note="")
        assert [it.send("finds/undo", number=4)[0] for it in [ann, bo]] == [403, 403]
        bo.call("sweeps/finish", id=sweep, note="")
        history = boss.call("items/one", number=4)["history"]
        assert [it["text"] for it in history[:2]] == ["Bo finished a sweep of Spa", "Ann handed a sweep of Spa to Bo"]
        assert history[2:] == was


def check_old_names_and_invitation_stand(folder):
    """Names that would be refused today are kept, and so is an invitation whose sender wasn't saved."""
    with server_in(folder) as boss:
        assert [it["name"] for it in boss.call("people/list")] == ["Max", "Mia", "Ann", "Bo", "Ali", "ALİ", "Dee"]
        assert [it["text"] for it in boss.call("items/one", number=1)["history"]] == [
            "ALİ finished a sweep of KIR BAHÇESİ",
            "Ali finished a sweep of Kır Bahçesi",
            "Işık finished a sweep of \u03f9ourt 1",
            "Max took the report",
        ]

        places = boss.call("places/list")
        assert {it["details"]["name"] for it in places} == {"\u03f9ourt 1", "Kır Bahçesi", "KIR BAHÇESİ"}
        for place in places:
            change = {"was": place["details"], "now": place["details"] | {"tips": "By the gate"}}
            boss.call("places/update", id=place["id"], change=change)

        ann, bo, ali, twin = [Client(f"{name}@example.com") for name in ["ann", "bo", "ali", "twin"]]
        assert [rename(bo, name) for name in ["Işık", "IŞIK"]] == [400, 400]
        assert [rename(ann, name) for name in ["IŞIK", "Işık"]] == [200, 200]
        assert [rename(twin, "Ali"), rename(ali, "Ali B"), rename(twin, "Ali")] == [400, 200, 400]
        assert [rename(twin, "Ali K"), rename(ali, "ALİ"), rename(ali, "Ali")] == [200, 400, 200]

        # Her link expired a week after this data was made, so it can't be tried.
        boss.call("people/set_disabled", id=boss.colleague("Mia"), is_disabled=True)
        assert [it["name"] for it in boss.call("people/list") if it["is_invited"]] == ["Dee"]


for check, saved in [
    (check_old_rows_keep_their_names, "first_release"),
    (check_old_sweep_can_be_handed_over, "first_release"),
    (check_old_names_and_invitation_stand, "look_alikes"),
]:
    with tempfile.TemporaryDirectory() as data_folder:
        with tarfile.open(pathlib.Path(__file__).parent / f"support/{saved}.tar.gz") as archive:
            archive.extractall(data_folder)
        check(data_folder)
