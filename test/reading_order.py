#!/usr/bin/env python3
"""Checks in Chromium that a Hebrew or Arabic name doesn't turn round what's drawn beside it.

The page's text is in the right order either way, so only the place of each character shows that.
"""
from support.browser import new_browser
from support.built_server import new_server

WIDE, PHONE = 1280, 390
OWNERS = [
    {"name": "דנה לוי", "contact": "054 765 4321"},
    {"name": "محمد العلي", "contact": "+971 50 123 4567"},
    {"name": "ليلى", "contact": "050-123-4567"},
]


def report(client, owner, place):
    details = {"name": "Sun hat", "last_seen": "2020-01-01T00:00:00Z", "place_ids": [place]}
    return client.call("reports/add", entry={"report": details, "owner": owner})


def check_desk(boss, browser):
    """Each owner has an item that's waiting at the desk, and one that has run out of places."""
    pool = boss.call("places/add", details={"name": "Pool deck"})
    for owner in OWNERS:
        boss.call("finds/report", number=report(boss, owner, pool), place_id=pool, spot="")
        report(boss, owner, pool)
    boss.call("sweeps/finish", id=boss.start(pool), note="")

    for width in [WIDE, PHONE]:
        browser.resize(width)
        browser.visit("/desk")
        drawn = "".join(drawn for _, drawn in browser.lines())
        for owner in OWNERS:
            assert drawn.count(owner["contact"].replace(" ", "")) == 2, f"{owner['contact']} is out of order"


with new_browser() as browser, new_server() as boss:
    browser.sign_in_as(boss)
    check_desk(boss, browser)
