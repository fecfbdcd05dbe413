#!/usr/bin/env python3
"""Starts the built server on data from the first release, which saved no names with its rows.

In that data Vera left a sweep of the pool deck, and Bo found items 1 to 4 there. The manager closed
2 and 3, turned down 4, and asked for another look for it in the spa. Ann is searching the spa, and
has found 4 there. Item 5 is still missing.
"""
import pathlib
import tarfile
import tempfile

from support.built_server import Client, server_in


def rename(client, name):
    change = {"was": client.call("account/me")["name"], "now": name}
    return client.send("account/rename", change=change)[0]


with tempfile.TemporaryDirectory() as folder:
    with tarfile.open(pathlib.Path(__file__).parent / "support/first_release.tar.gz") as data:
        data.extractall(folder)
    with server_in(folder) as boss:
        assert rename(Client("bo@example.com"), "Robert") == 200
        lines = [story["text"] for story in boss.call("items/one", number=1)["history"]]
        assert "Bo found it in Pool deck" in lines, lines
