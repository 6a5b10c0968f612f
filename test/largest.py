#!/usr/bin/env python3
"""Runs the built server at its largest sizes: 64 heads, full batches, the longest codes, the longest
baseline period and the largest voids and restores. Then kills it, and checks that nothing was lost."""
import json
import os
import random
import subprocess
import time
import urllib.error
import urllib.request

HEADS, BATCH, PERIOD_BAGS = 64, 1_000, 250_000
LINE, PRODUCT, LOT = "n" * 64, "w" * 64, "L" * 64
ROLES = ["manager", "operator", "scale"]


def start():
    tokens = {f"{role.upper()}_TOKENS": f"{role}:token-of-the-{role}" for role in ROLES}
    server = subprocess.Popen([os.environ["PROGRAM"]], env=os.environ | tokens,
                              stdout=subprocess.PIPE, stderr=open("server.log", "a"))
    assert server.stdout.readline(), "the server didn't start"
    return server


def call(role, path, body=None, status=200):
    data = None if body is None else json.dumps(body).encode()
    headers = {"authorization": f"Bearer token-of-the-{role}", "content-type": "application/json"}
    try:
        reply = urllib.request.urlopen(urllib.request.Request(os.environ["URL"] + path, data, headers))
    except urllib.error.HTTPError as refusal:
        reply = refusal
    answer = json.load(reply)
    assert reply.status == status, (path, reply.status, answer)
    return answer


def timed(what, work):
    began = time.monotonic()
    result = work()
    print(f"{what}: {time.monotonic() - began:.2f} s")
    return result


sent = []  # every bag's weight, in hundredths of a gram
voided = set()  # the numbers of those that are voided
noise = random.Random(2027)


def fill(batches, hundredths, first_heads_pace=1):
    """Posts batches from each head in turn. `hundredths` is given the head and the round. Head 1
    fills once in `first_heads_pace` rounds, and head 2 takes its other turns."""
    for _ in range(batches):
        bags = []
        for _ in range(BATCH):
            head = len(sent) % HEADS + 1
            if head == 1 and len(sent) // HEADS % first_heads_pace:
                head = 2
            sent.append(hundredths(head, len(sent) // HEADS))
            bags.append({"lot": LOT, "head": head, "grams": sent[-1] / 100})
        call("scale", "/bags/batch", {"bags": bags}, 201)


def stable(_head, _round):
    return round(noise.gauss(50_300, 200))


def void(numbers):
    voided.update(numbers)
    report = call("manager", f"/lots/{LOT}/voids", {"bags": numbers, "reason": "🍑" * 200})
    assert report["voided_bags"] == len(voided) and report["bags"] == len(sent) - len(voided)


def restore(numbers):
    voided.difference_update(numbers)
    report = call("manager", f"/lots/{LOT}/restores", {"bags": numbers, "reason": "🍑" * 200})
    assert report["voided_bags"] == len(voided) and report["bags"] == len(sent) - len(voided)


def check_voiding_the_heaviest():
    page = timed("the heaviest bags", lambda: call("operator", f"/lots/{LOT}/bags?order=heaviest&limit={BATCH}"))
    heaviest = [point["bag"] for point in page["items"]]
    assert heaviest == sorted(range(1, len(sent) + 1), key=lambda bag: sent[bag - 1])[::-1][:BATCH]
    timed("voiding them", lambda: void(heaviest))
    page = timed("the voids", lambda: call("operator", f"/lots/{LOT}/voids?limit={BATCH}"))
    assert [point["bag"] for point in page["items"]] == sorted(heaviest)
    assert call("operator", f"/lines/{LINE}/baselines")["items"][0]["voided_since"] == BATCH


def check_restoring_them():
    numbers = sorted(voided)
    for _ in range(3):
        timed("restoring them", lambda: restore(numbers))
        assert call("operator", f"/lines/{LINE}/baselines")["items"][0]["voided_since"] == 0
        timed("voiding them again", lambda: void(numbers))
        assert call("operator", f"/lines/{LINE}/baselines")["items"][0]["voided_since"] == BATCH

    # Points with such long records don't all fit on one page.
    points, cursor = [], ""
    while cursor is not None:
        page = timed("a page of them", lambda: call("operator", f"/lots/{LOT}/voids?limit={BATCH}&cursor={cursor}"))
        points, cursor = points + page["items"], page["next"]
    assert [(point["bag"], len(point["past_voids"])) for point in points] == [(bag, 3) for bag in numbers]


def check_corrections(closed):
    """Restores and voids bags of the closed lot, and lists it with a full page of others."""
    restored, others = sorted(voided)[:BATCH], [bag for bag in range(1, 2 * BATCH) if bag not in voided][:BATCH]
    for route, numbers, count in [("restores", restored, BATCH), ("voids", others, 2 * BATCH)]:
        report = timed(f"{route} after closing",
                       lambda: call("manager", f"/lots/{LOT}/{route}", {"bags": numbers, "reason": "late"}))
        assert report == closed | {"corrected_since_close": count}

    call("manager", "/lines", {"line": "west", "heads": 1}, 201)
    for lot in range(BATCH - 1):
        call("operator", "/lots", {"lot": f"W{lot}", "line": "west", "product": PRODUCT}, 201)
    page = timed("a page of lots", lambda: call("operator", f"/lots?limit={BATCH}"))
    assert [lot["corrected_since_close"] for lot in page["items"]] == [0] * (BATCH - 1) + [2 * BATCH]


def check_blind_spots(limits):
    """Runs a second line, whose last head has no limits, to the bag at which each blind spot ends."""
    def post(lot, heads, grams=502):
        bags = [{"lot": lot, "head": head, "grams": grams} for head in heads]
        call("scale", "/bags/batch", {"bags": bags}, 201)

    def diagnosis():
        return timed("a diagnosis", lambda: call("operator", "/lines/south"))["diagnosis"]

    with_limits = list(range(1, HEADS))
    call("manager", "/lines", {"line": "south", "heads": HEADS}, 201)
    for code in ["A", "B"]:
        call("manager", "/products", {"product": code, "label_grams": 500, "limits": limits}, 201)
        call("operator", "/lots", {"lot": code, "line": "south", "product": code}, 201)
        for grams in [500, 504] * 10:
            post(code, with_limits, grams)
        call("manager", "/lines/south/baselines", {"product": code, "from": "2020-01-01T00:00:00Z"}, 201)

    late_product = [("A", [1]), ("B", (with_limits * 10)[:9 * HEADS - 1])]
    no_limits = [("B", [HEADS] + with_limits * 8)]
    for batches in [late_product, no_limits]:
        for lot, heads in batches:
            post(lot, heads)
        assert diagnosis() == "unwatched"
        post("B", [1])
        assert diagnosis() == "steady"


server = start()
try:
    limits = {"min_average_grams": 500, "light_below_grams": 485, "max_light_bags": 0}
    call("manager", "/products", {"product": PRODUCT, "label_grams": 500, "limits": limits}, 201)
    call("manager", "/lines", {"line": LINE, "heads": HEADS}, 201)
    call("operator", "/lots", {"lot": LOT, "line": LINE, "product": PRODUCT}, 201)
    call("scale", "/bags/batch", {"bags": [{"lot": LOT, "head": 1, "grams": 1}] * (BATCH + 1)}, 400)

    timed("a full period's bags", lambda: fill(PERIOD_BAGS // BATCH, stable))
    period = {"product": PRODUCT, "from": "2020-01-01T00:00:00Z"}
    baseline = timed("its baseline", lambda: call("manager", f"/lines/{LINE}/baselines", period, 201))
    assert len(baseline["heads"]) == HEADS
    for head in baseline["heads"]:  # Three sigma is 6 g.
        assert abs(head["lower_grams"] - 497) < 0.5 and abs(head["upper_grams"] - 509) < 0.5, head

    check_voiding_the_heaviest()
    check_restoring_them()

    fill(1, lambda head, round: stable(head, round) + (2_000 if head == 17 else 0))
    status = call("operator", f"/lines/{LINE}")
    assert status["diagnosis"] == "head_moved" and 17 in status["moved_heads"], status

    # Every head then has an outlier, a run and a drift at once, which is the most work for a bag.
    timed("two batches with every alert", lambda: fill(2, lambda _, round: 60_000 + round))
    status = call("operator", f"/lines/{LINE}")
    assert status["diagnosis"] == "line_moved" and len(status["alerts"]) == 3 * HEADS

    # A slow head makes every other remember the most bags that it can.
    timed("eight more with a slow head", lambda: fill(8, lambda _, round: 60_000 + round, 12))
    status = call("operator", f"/lines/{LINE}")
    assert status["diagnosis"] == "line_moved" and status["moved_heads"] == [], status

    # Each of these bags had a say in the alerts, and ends none, which is the most work for a void.
    older = [bag for bag in range(len(sent) - 2 * BATCH, len(sent) - 600) if bag % HEADS != 1]
    timed("voiding bags under every alert", lambda: void(older[-BATCH:]))
    assert call("operator", f"/lines/{LINE}")["alerts"] == status["alerts"]

    # And here each bag ends one alert and raises another, which is the most to save.
    timed("a batch of new alerts", lambda: fill(1, lambda _, round: 10_000_000 * (round % 2)))
    assert call("manager", f"/lines/{LINE}/baselines", period, 422)["error"] == "too_many_bags"

    server.kill()
    server.wait()
    server = timed("a restart", start)
    for path in ["chart?limit=1000", "chart?limit=1000&head=64", "alerts?limit=1000"]:
        page = timed(path, lambda: call("operator", f"/lines/{LINE}/{path}"))
        assert len(page["items"]) == 1000

    report = call("operator", f"/lots/{LOT}/close", {})
    assert report["status"] == "failed" and report["bags"] == len(sent) - len(voided)
    counted = [bag for number, bag in enumerate(sent, 1) if number not in voided]
    assert round(report["excess_grams"] * 100) == sum(max(bag - 50_000, 0) for bag in counted)
    assert call("operator", "/giveaway")["excess_grams"] == report["excess_grams"]

    check_corrections(report)
    check_blind_spots(limits)

    server.terminate()
    assert server.wait(30) == 0, "the server didn't stop cleanly"
finally:
    server.kill()
