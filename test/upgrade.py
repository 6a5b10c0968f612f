#!/usr/bin/env python3
"""Starts the built server on data that earlier versions saved."""
import json
import os
import subprocess
import tarfile
import urllib.request

TOKENS = {f"{role.upper()}_TOKENS": f"{role}:token-of-the-{role}" for role in ["manager", "operator", "scale"]}


def call(path, body=None, role="manager"):
    data = None if body is None else json.dumps(body).encode()
    headers = {"authorization": f"Bearer token-of-the-{role}", "content-type": "application/json"}
    return json.load(urllib.request.urlopen(urllib.request.Request(os.environ["URL"] + path, data, headers)))


def voided_since():
    return [baseline["voided_since"] for baseline in call("/lines/north/baselines")["items"]]


def check_before_restores():
    """Lot L1 has 44 bags. A baseline was made of them, bag 41 was voided, another baseline was made,
    and bag 43 was voided."""
    assert voided_since() == [2, 1]
    for route, bag, bags, counts in [("restores", 41, 43, [1, 1]), ("restores", 43, 44, [0, 0]),
                                     ("voids", 41, 43, [1, 0])]:
        assert call(f"/lots/L1/{route}", {"bags": [bag], "reason": "second thoughts"})["bags"] == bags
        assert voided_since() == counts

    past = [[void["reason"] for void in point["past_voids"]] for point in call("/lots/L1/voids")["items"]]
    assert past == [["wet"], ["wet"]]


def check_before_corrections():
    """Lot L1 has five bags, and was closed with bag 4 voided. Then bag 4 was restored, bag 1 was
    voided, and bag 4 was voided again. On the lines south and west, head 2 has a run. They differ
    only in its bag 41, which weighed 502 g on one and 5,000 g on the other."""
    report = call("/lots/L1")
    assert (report["corrected_since_close"], report["status"], report["bags"]) == (1, "passed", 4)
    for bag, count in [(4, 2), (1, 1)]:
        restored = call("/lots/L1/restores", {"bags": [bag], "reason": "second thoughts"})
        assert restored == report | {"corrected_since_close": count}

    for line in ["south", "west"]:
        call(f"/lots/{line}/voids", {"bags": [41], "reason": "wet"})
        for head, grams, diagnosis in [(2, 505, "undecided"), (1, 502, "head_moved")]:
            call("/bags", {"lot": line, "head": head, "grams": grams}, "scale")
            assert call(f"/lines/{line}")["diagnosis"] == diagnosis


def check_ongoing_v1():
    """Each line has two heads and a lot of its own name, and head 1 has had an outlier since bag 41.
    What a void does to that alert depends on what was saved with it."""
    for line, void, (head, grams), diagnosis in [
        # On these, head 1 stopped after three rounds, and head 2 went on for 200 bags.
        ("settled", 41, (2, 502), "head_moved"),
        ("unreached", 2, (2, 502), "head_moved"),
        # The same, and then bag 41 was voided.
        ("reached", 2, (2, 502), "undecided"),
        ("too-late", 200, (2, 502), "head_moved"),
        # Head 2 has answered bag 41, but not yet bag 43.
        ("provisional", 41, (1, 560), "undecided"),
        # The bag by which head 2 followed has just been voided.
        ("stale", None, (1, 560), "undecided"),
    ]:
        assert call(f"/lines/{line}")["diagnosis"] == ("line_moved" if line == "stale" else "head_moved"), line
        if void:
            call(f"/lots/{line}/voids", {"bags": [void], "reason": "wet"})
        call("/bags", {"lot": line, "head": head, "grams": grams}, "scale")
        assert call(f"/lines/{line}")["diagnosis"] == diagnosis, line


for name, check in [("before-restores", check_before_restores), ("before-corrections", check_before_corrections),
                    ("ongoing-v1", check_ongoing_v1)]:
    with tarfile.open(os.path.join(os.path.dirname(__file__), "data", f"{name}.tar.gz")) as saved:
        saved.extractall(name)

    server = subprocess.Popen([os.environ["PROGRAM"]], env=os.environ | TOKENS | {"DATA": name},
                              stdout=subprocess.PIPE, stderr=open("server.log", "a"))
    try:
        assert server.stdout.readline(), "the server didn't start"
        check()
    finally:
        server.kill()
        server.wait()
