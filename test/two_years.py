#!/usr/bin/env python3
"""Two years of a small club, on the built server, which is killed between them."""
from support import club

PRIZES = {"first_prize": 3, "second_prize": 2, "third_prize": 1}


def winners(server, year):
    table = server.call("GET", f"/years/{year}/cups")
    assert table["is_final"]
    return [[winner["name"] for winner in cup["winners"]] for cup in table["cups"]]


with club.running() as server:
    ann, bo, cy = (server.add("/accounts", name=name, role="member") for name in ["Ann", "Bo", "Cy"])
    judge = server.token_of(server.add("/accounts", name="Jo", role="judge"))
    onions = server.add("/classes", name="Onions", section="Vegetables")
    peas = server.add("/classes", name="Sweet peas", section="Flowers")
    server.add("/cups", name="Banksian", class_ids=[onions, peas], purse=15)
    server.add("/cups", name="Novice Cup", class_ids=[onions], novices_only=True)
    server.hold_show(judge, "2025-08-16", {onions: [ann, bo, cy], peas: [bo, ann]}, PRIZES)
    server.call("POST", "/years/2025/awards")

with club.running() as server:
    assert winners(server, 2025) == [["Ann", "Bo"], ["Ann"]]
    owed = server.call("GET", "/years/2025/prize-money")["members"]
    assert [member["total"] for member in owed] == [12.5, 12.5, 1]

    server.hold_show(judge, "2026-08-15", {onions: [bo, ann, cy]}, PRIZES)
    server.call("POST", "/years/2026/awards")
    assert winners(server, 2026) == [["Bo"], ["Cy"]]
    server.call("GET", "/years/2026/cups", token=judge, status=403)
