#!/usr/bin/env python3
"""Sixteen members enter at once, and then four judges place the classes at once."""
import os
from concurrent.futures import ThreadPoolExecutor

from support import club


def at_once(tokens, work):
    def run(at):
        return work(club.Server(int(os.environ["PORT"])), at, tokens[at])

    with ThreadPoolExecutor(len(tokens)) as pool:
        return list(pool.map(run, range(len(tokens))))


with club.running() as server:
    def add_people(role, count):
        ids = [server.add("/accounts", name=f"{role} {n}", role=role) for n in range(count)]
        return [server.token_of(account) for account in ids]

    members, judges = add_people("member", 16), add_people("judge", 4)
    show = f"/shows/{server.add('/shows', name='Summer Show', held_on='2026-08-15')}"
    classes = [
        f"{show}/classes/{server.add('/classes', name=f'Class {n}', section='Vegetables')}"
        for n in range(20)
    ]
    for path in classes:
        server.call("PUT", path, {})

    def enter(own, _, token):
        return [own.call("POST", f"{path}/exhibits", {}, token)["number"] for path in classes]

    for numbers in zip(*at_once(members, enter)):
        assert sorted(numbers) == list(range(1, 17))

    def place(own, at, token):
        for path in classes[at::4]:
            own.call("PUT", f"{path}/judging", {"first": 1, "second": 2, "third": 3}, token)

    server.call("PUT", f"{show}/stage", {"stage": "judging"})
    at_once(judges, place)
    server.call("PUT", f"{show}/stage", {"stage": "published"})
    assert len(server.call("GET", f"{show}/results")) == 60
