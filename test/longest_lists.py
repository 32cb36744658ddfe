#!/usr/bin/env python3
"""Sends the longest list for each of the most cups, at a show that has the most classes."""
from support import club

CLASSES, CUPS, CHOICES = 1000, 50, 20
NAMES = [club.long_name(number) for number in range(CLASSES)]

with club.running() as server:
    judge = server.token_of(server.add("/accounts", name="Jo", role="judge"))
    members = [server.add("/accounts", name=name, role="member") for name in NAMES[:3]]
    classes = [server.add("/classes", name=name, section=name) for name in NAMES]
    terms = {"class_ids": classes, "show": NAMES[0], "awarded_for": "best_exhibit"}
    cups = [server.add("/cups", name=name, **terms) for name in NAMES[:CUPS]]
    show = server.judge_show(judge, "2026-08-15", dict.fromkeys(classes, members), {}, NAMES[0])

    def choose(cup, choices, status):
        return server.call("PUT", f"{show}/cups/{cup}/choices", {"choices": choices}, judge, status)

    # All of these together nearly fill a request.
    placed = [{"class_id": each, "number": number} for each in classes[::-1] for number in [3, 2]]
    assert choose(cups[0], placed, 400)["code"] == "bad_choice"
    for cup in cups:
        refusal = server.call("PUT", f"{show}/stage", {"stage": "published"}, status=409)
        assert refusal["code"] == "not_chosen"
        choose(cup, placed[:CHOICES], 204)

    listed = server.call("GET", f"{show}/cups", token=judge)
    assert [cup["choices"] for cup in listed] == [placed[:CHOICES]] * CUPS
    assert not any("winning_choice" in cup for cup in listed)
    cards = [cup["winning_choice"] for cup in server.call("GET", f"{show}/cups")]
    assert cards == [placed[0]] * CUPS

    # One class's new placings cancel every list.
    server.call("PUT", f"{show}/classes/{classes[-1]}/judging", {"first": 3}, judge)
    assert all(cup["awaits_choice"] for cup in server.call("GET", f"{show}/cups"))
