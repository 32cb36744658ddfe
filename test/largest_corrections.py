#!/usr/bin/env python3
"""Corrects a class and a cup, with as many of each as the quotas allow, and the longest names."""
from support import club

CLASSES, CUPS = 1000, 50
NAMES = [club.long_name(number) for number in range(CLASSES)]

with club.running() as server:
    classes = [server.add("/classes", name=name, section=name) for name in NAMES]
    terms = {"class_ids": classes, "min_sections": CLASSES}
    for name in NAMES[:CUPS]:
        server.add("/cups", name=name, **terms)

    for path, rest in [("/classes/1", {"section": NAMES[0]}), ("/cups/1", terms)]:
        assert server.call("PUT", path, {"name": NAMES[1], **rest}, status=409)["code"] == "name_taken"

    # Every cup needs every section, so the refusal has to name them all.
    refusal = server.call("PUT", "/classes/1", {"name": NAMES[0], "section": NAMES[1]}, status=409)
    assert refusal["code"] == "unwinnable" and all(name in refusal["error"] for name in NAMES[:CUPS])
    server.call("PUT", "/classes/1", {"name": NAMES[0], "section": "Alliums"})
