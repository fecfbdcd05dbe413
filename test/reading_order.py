#!/usr/bin/env python3
"""Checks in Chromium that a Hebrew or Arabic name doesn't turn round what's drawn beside it.

The page's text is in the right order either way, so only the place of each character shows that.
"""
import re

from support.browser import new_browser
from support.built_server import new_server

WIDE, PHONE = 1280, 390
OWNERS = [
    {"name": "דנה לוי", "contact": "054 765 4321"},
    {"name": "محمد العلي", "contact": "+971 50 123 4567"},
    {"name": "ليلى", "contact": "050-123-4567"},
]
# A contact can itself have right-to-left words, Arabic digits, or direction marks that were pasted in.
ODD_OWNERS = [
    {"name": "דנה לוי", "room": "12-14", "contact": "נייד 054 765 4321"},
    {"name": "ليلى", "room": "جناح 3-12", "contact": "+971 50 123 4567 (واتساب) 04 555 0100"},
    {"name": "محمد", "room": "٢ ١٤", "contact": "٠٥٠ ١٢٣ ٤٥٦٧"},
    {"name": "\u202bדנה", "room": "2 14", "contact": "\u202b+972 54 765 4321\u202c"},
    {"name": "דנה\u202e", "room": "214", "contact": "92.dana@example.com"},
]
RIGHT_TO_LEFT_LETTERS = re.compile("[\u05d0-\u05ea\u0621-\u064a]+")
NOTE = "14:30, 12-14"

# So that a time reads "10 minutes ago", and not "now".
TEN_MINUTES_ON = "{ const now = Date.now; Date.now = () => now() + 600000 }"


def report(client, owner, place, name="Sun hat"):
    details = {"name": name, "last_seen": "2020-01-01T00:00:00Z", "place_ids": [place]}
    return client.call("reports/add", entry={"report": details, "owner": owner})


def check_desk(boss, browser):
    """Each owner has an item that's waiting at the desk, and one that has run out of places."""
    pool = boss.call("places/add", details={"name": "Pool deck"})
    for owner in OWNERS:
        boss.call("finds/report", number=report(boss, owner, pool), place_id=pool, spot="")
        report(boss, owner, pool)
    boss.call("sweeps/finish", id=boss.start(pool), note="")

    for width in [WIDE, PHONE]:
        browser.resize(width)
        browser.visit("/desk")
        drawn = "".join(drawn for _, drawn in browser.lines())
        for owner in OWNERS:
            assert drawn.count(owner["contact"].replace(" ", "")) == 2, f"{owner['contact']} is out of order"


def fill_resort(boss):
    """Gives everyone and everything a right-to-left name, and returns the address of each screen."""
    ann = boss.invite("Ann")
    boss.call("account/rename", change={"was": "Manager", "now": "מנהל"})
    ann.call("account/rename", change={"was": "Ann", "now": "ענת"})
    pool, spa = [boss.call("places/add", details={"name": name}) for name in ["בריכה", "منتجع"]]
    numbers = [report(boss, owner, pool, "כובע") for owner in ODD_OWNERS + OWNERS]
    tags = [boss.hand_in(pool, "כובע קש") for _ in range(3)]

    finished = ann.start(pool)
    ann.call("finds/report", number=numbers[0], place_id=pool, spot=NOTE)
    ann.call("sweeps/finish", id=finished, note=NOTE)
    boss.call("matches/make", seen_report=boss.standing(numbers[1]), seen_thing=boss.thing_standing(tags[0]))
    boss.call("rulings/rule_out", seen_reports=[boss.standing(numbers[2])], seen_things=[boss.thing_standing(tags[1])])
    was = boss.call("things/details", tag=tags[2])
    moved = was | {"place_id": spa, "found_at": "2020-01-02T00:00:00Z"}
    boss.call("things/update", tag=tags[2], change={"was": was, "now": moved})

    numbers.append(report(boss, OWNERS[0], spa, "قبعة"))
    handed_over = ann.start(spa)
    ann.call("handovers/make", id=handed_over, colleague_id=ann.colleague("מנהל"), note=NOTE)
    return (
        ["/", "/desk", "/items", "/shelf", "/places", "/people", f"/sweeps/{finished}", f"/sweeps/{handed_over}"]
        + [f"/items/{number}" for number in numbers]
        + [f"/shelf/{tag}" for tag in tags]
    )


def either_way_round(line):
    return RIGHT_TO_LEFT_LETTERS.sub(lambda run: "".join(sorted(run[0])), line)


def check_every_screen(boss, browser):
    """Only the letters of a right-to-left word may be drawn in another order than they're written in."""
    paths, lines = fill_resort(boss), []
    browser.ask("Emulation.setLocaleOverride", locale="en-GB")  # where a date begins with a number
    browser.ask("Emulation.setUserAgentOverride", userAgent="", acceptLanguage="en-GB")
    browser.ask("Page.addScriptToEvaluateOnNewDocument", source=TEN_MINUTES_ON)
    for width in [WIDE, PHONE]:
        browser.resize(width)
        for path in paths:
            browser.visit(path)
            lines += [(path, *line) for line in browser.lines()]

        browser.visit("/items/3")
        browser.evaluate("[...document.querySelectorAll('button')].find(it => it.innerText == 'Match a thing').click()")
        browser.wait_for("[role=option]")
        lines += [("Match a thing", *line) for line in browser.lines()]

    for sample in ["minutesago", "2Jan2020", "92.dana@example.com"]:
        assert any(sample in written for _, written, _ in lines), f"no screen showed {sample}"
    wrong = {
        f"{path}: {written!r} is drawn as {drawn!r}"
        for path, written, drawn in lines
        if either_way_round(written) != either_way_round(drawn)
    }
    assert not wrong, "\n".join([f"{len(wrong)} lines are out of order", *sorted(wrong)])


for check in [check_every_screen, check_desk]:
    with new_browser() as chromium, new_server() as manager:
        chromium.sign_in_as(manager)
        check(manager, chromium)
