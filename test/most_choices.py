#!/usr/bin/env python3
"""Awards a year with the most shows and best-exhibit cups, and the longest list for each pair."""
from support import club

SHOWS, CLASSES, CUPS, CHOICES = 100, 1000, 50, 20
NAMES = [club.long_name(number) for number in range(CLASSES)]

with club.running() as server:
    judge = server.token_of(server.add("/accounts", name="Jo", role="judge"))
    members = [server.add("/accounts", name=name, role="member") for name in NAMES[:SHOWS]]
    classes = [server.add("/classes", name=name, section=name) for name in NAMES]
    terms = {"class_ids": classes, "show": NAMES[0], "awarded_for": "best_exhibit"}
    cups = [server.add("/cups", name=name, purse=1_000_000, **terms) for name in NAMES[:CUPS]]

    # Each member takes every place at one show, so they all share every cup.
    for at, member in enumerate(members):
        scheduled = classes[at * CHOICES % CLASSES:][:CHOICES]
        placed = dict.fromkeys(scheduled, [member] * 3)
        show = server.judge_show(judge, "2026-08-15", placed, {}, NAMES[0])
        choices = [{"class_id": class_id, "number": 1} for class_id in scheduled]
        for cup in cups:
            server.call("PUT", f"{show}/cups/{cup}/choices", {"choices": choices}, judge)
        server.call("PUT", f"{show}/stage", {"stage": "published"})

    for is_final in [False, True]:
        if is_final:
            server.timed("POST", "/years/2026/awards")
        table = server.timed("GET", "/years/2026/cups")
        assert [len(cup["winners"]) for cup in table["cups"]] == [SHOWS] * CUPS
        assert len(server.timed("GET", "/years/2026/cups/1")["choices"]) == SHOWS * CHOICES
        owed = server.timed("GET", "/years/2026/prize-money")["members"]
        assert [member["total"] for member in owed] == [CUPS * 1_000_000 / SHOWS] * SHOWS
        at_last_show = server.timed("GET", f"{show}/cups")
        assert [cup["winning_choice"] for cup in at_last_show] == [choices[0]] * CUPS

    server.timed("DELETE", "/years/2026/awards")
    server.timed("DELETE", "/cups/1")
