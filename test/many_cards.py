#!/usr/bin/env python3
"""Runs the built server on many cards, and compares its totals with sums that are worked out here.

support/server.py says how it's run. CARDS sets the size.
"""
import collections
import datetime
import os
import random
import statistics
import threading
import time
from concurrent.futures import ThreadPoolExecutor

from support.server import FINANCE, TILL, Server, call, timed

CARDS = int(os.environ.get("CARDS", 100_000))
STATES = ["CA"] * 3 + ["TX", "NY", "FL", "DE", "IN", "OR", "VI"]
BUCKETS = ["under_1_year"] + [f"from_{n}_to_{n + 1}_years" for n in range(1, 5)] + ["from_5_years"]


def card_id(number):
    # The first batch has the longest ids that are allowed.
    return str(number).zfill(64 if number < 1000 else 16)


def import_cards():
    rng = random.Random(1)
    today = datetime.datetime.now(datetime.timezone.utc).date()
    dates = [str(today - datetime.timedelta(days=age)) for age in range(2500)]
    for first in range(0, CARDS, 1000):
        batch = [
            {
                "id": card_id(number),
                "state": rng.choice(STATES),
                "balance_cents": rng.randint(100, 100_000_000),
                "last_activity": rng.choice(dates),
            }
            for number in range(first, min(first + 1000, CARDS))
        ]
        call(TILL, "POST", "/imports", {"cards": batch})
        cards.extend(batch)


def check_totals(name):
    report, _ = timed(name, lambda: call(FINANCE, "GET", "/totals"))
    today = datetime.date.fromisoformat(report["as_of"])
    expected = collections.Counter()
    for card in cards:
        age = (today - datetime.date.fromisoformat(card["last_activity"])).days
        expected[card["state"], BUCKETS[min(age // 365, 5)]] += card["balance_cents"]
    served = {(line["state"], line["bucket"]): line["cents"] for line in report["totals"] if line["cents"]}
    assert served == dict(expected), name
    return report["cents"]


def redeem_while_reading(opening_cents):
    """Eight callers each redeem a cent and then reload the view, over and over."""
    started, acknowledged = [], []

    def redeem_and_read(number):
        started.append(number)
        cards[number] = call(TILL, "POST", f"/cards/{card_id(number)}/redemptions", {"cents": 1})
        acknowledged.append(number)
        at_least = len(acknowledged)
        redeemed = opening_cents - call(FINANCE, "GET", "/totals")["cents"]
        assert at_least <= redeemed <= len(started), (at_least, redeemed, len(started))

    with ThreadPoolExecutor(8) as pool:
        list(pool.map(redeem_and_read, range(200)))


def read_while_tills_never_pause(opening_cents):
    """Eight tills redeem a cent at a time from random cards, during twenty whole views."""
    done = threading.Event()

    def keep_redeeming(till):
        rng, spans = random.Random(till), []
        while not done.is_set():
            number, began = rng.randrange(till, CARDS, 8), time.monotonic()
            cards[number] = call(TILL, "POST", f"/cards/{card_id(number)}/redemptions", {"cents": 1})
            spans.append((began, time.monotonic()))
        return spans

    views = []
    with ThreadPoolExecutor(8) as pool:
        tills = pool.map(keep_redeeming, range(8))
        try:
            for _ in range(20):
                began = time.monotonic()
                redeemed = opening_cents - call(FINANCE, "GET", "/totals")["cents"]
                views.append((began, time.monotonic(), redeemed))
        finally:
            done.set()
        redemptions = [span for spans in tills for span in spans]

    # A view is behind by the time since the first redemption that it lacks was acknowledged.
    acknowledged = sorted(ended for _, ended in redemptions) + [float("inf")]
    behind = statistics.median(max(ended - acknowledged[redeemed], 0) for _, ended, redeemed in views)
    view = statistics.median(ended - began for began, ended, _ in views)
    redemption = statistics.median(ended - began for began, ended in redemptions)
    print(f"medians: a view {view:.3f} s and {behind:.3f} s behind, a redemption {redemption:.3f} s")
    assert all(acknowledged[redeemed] > began for began, _, redeemed in views)

    # With fewer cards, adding them up is too quick to tell from the rest of a request.
    if CARDS >= 3_000_000:
        assert behind < view / 5, "views missed changes while they added up"
        assert redemption < view / 5, "tills waited for views"


cards = []
with Server() as server:
    timed(f"importing {CARDS:,} cards", import_cards)
    check_totals("the first view")
    cents = check_totals("a cached view")
    timed("200 redemptions, each followed by a view", lambda: redeem_while_reading(cents))
    cents = check_totals("a view after them")

    server.kill()
    timed("starting after a kill", server.start)
    check_totals("the first view after that")
    assert len(call(FINANCE, "GET", f"/cards/{card_id(0)}/activity")["activity"]) == 2
    read_while_tills_never_pause(cents)
    check_totals("a view after those")

    server.stop()
