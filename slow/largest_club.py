#!/usr/bin/env python3
"""Fills the quotas, with the longest names and every member tied for every cup."""
import sys
from pathlib import Path

sys.path.append(str(Path(__file__).resolve().parents[1] / "test"))
from support import club
from support.club import long_name

MEMBERS, CLASSES, CUPS = 1998, 1000, 50
PRIZES = {"first_prize": 1_000_000, "second_prize": 1_000_000, "third_prize": 1_000_000}


def check_is_full(server, method, path, body):
    assert server.call(method, path, body, status=409)["code"] == "over_quota"


with club.running() as server:
    judge = server.token_of(server.add("/accounts", name="Jo", role="judge"))
    members = [server.add("/accounts", name=long_name(n), role="member") for n in range(MEMBERS)]
    classes = [server.add("/classes", name=long_name(n), section=long_name(n)) for n in range(CLASSES)]
    cups = [server.add("/cups", name=long_name(n), class_ids=classes, purse=1_000_000) for n in range(CUPS)]

    # Each member takes one first, one second and one third. Two classes have no exhibits.
    for start in [0, CLASSES]:
        placed = {
            class_id: [members[(n + place) % MEMBERS] for place in range(3) if n < MEMBERS]
            for n, class_id in enumerate(classes, start)
        }
        server.hold_show(judge, "2026-08-15", placed, PRIZES)

    check_is_full(server, "POST", "/accounts", {"name": "More", "role": "member"})
    check_is_full(server, "POST", "/classes", {"name": "More", "section": "More"})
    check_is_full(server, "POST", "/cups", {"name": "More", "class_ids": classes})
    spare = server.add("/shows", name="More", held_on="2026-09-12")
    check_is_full(server, "PUT", f"/shows/{spare}/classes/{classes[0]}", {})
    server.call("DELETE", f"/shows/{spare}")

    for is_final in [False, True]:
        if is_final:
            server.timed("POST", "/years/2026/awards")
        table = server.timed("GET", "/years/2026/cups")
        assert table["is_final"] == is_final
        assert [len(cup["winners"]) for cup in table["cups"]] == [MEMBERS] * CUPS
        cup = server.timed("GET", f"/years/2026/cups/{cups[0]}")
        assert len(cup["tie_breaks"]) == MEMBERS - 1
        owed = server.timed("GET", "/years/2026/prize-money")["members"]
        assert [member["total"] for member in owed] == [3_000_000 + CUPS * 500.50] * MEMBERS

    for path in ["/accounts", "/classes", "/cups", "/winners"]:
        server.timed("GET", path)
    for part in ["classes", "exhibits", "results"]:
        server.timed("GET", f"/shows/1/{part}")
    another = {"year": 2026, "cup": long_name(CUPS - 1), "member_id": members[0]}
    assert server.call("POST", "/winners", another, status=409)["code"] == "year_closed"

    server.timed("DELETE", "/years/2026/awards")
    server.timed("POST", "/years/2026/awards")

    # Renaming every cup gives the most changed wins, and the most cups to name.
    for n, cup_id in enumerate(cups, CUPS):
        server.call("PUT", f"/cups/{cup_id}", {"name": long_name(n), "class_ids": classes})
    refusal = server.timed("DELETE", "/years/2026/awards", status=409)
    assert all(long_name(n) in refusal["error"] for n in range(2 * CUPS))

    # Once these are best-exhibit cups, their cards are looked for in the largest saved tables.
    for n, cup_id in enumerate(cups):
        terms = {"class_ids": classes, "show": "Show", "awarded_for": "best_exhibit"}
        server.call("PUT", f"/cups/{cup_id}", {"name": long_name(n), **terms})
    at_show = server.timed("GET", "/shows/1/cups")
    assert [cup.get("winning_choice") for cup in at_show] == [None] * CUPS

    server.timed("DELETE", "/years/2026/awards?accept_changes=true")
