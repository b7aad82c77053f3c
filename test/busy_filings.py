#!/usr/bin/env python3
"""Makes large filings on the built server while tills and views never pause, and times every answer.

support/server.py says how it's run. CARDS sets the size, and DUE sets how many are due to each
state but TX, which has the rest.
"""
import hashlib
import json
import os
import random
import threading
import time
from concurrent.futures import ThreadPoolExecutor

from support.server import FINANCE, TILL, Server, call, send

CARDS, DUE = int(os.environ.get("CARDS", 180_000)), int(os.environ.get("DUE", 12_000))
STATES = ["CA", "NY", "FL", "OH", "PA", "IL", "GA", "NC", "WA", "WY", "TX"]
CUTOFF, CENTS, TILLS, STAFF = "2020-06-30", 2500, 8, 12
IN_TEXAS = range((len(STATES) - 1) * DUE, CARDS)


def card_id(number):
    return hashlib.sha256(str(number).encode()).hexdigest()


def import_cards():
    rng = random.Random(1)
    for first in range(0, CARDS, 1000):
        batch = []
        for number in range(first, min(first + 1000, CARDS)):
            state = STATES[min(number // DUE, len(STATES) - 1)]
            date = f"{rng.randint(2005, 2014)}-{rng.randint(1, 12):02}-{rng.randint(1, 28):02}"
            batch.append({"id": card_id(number), "state": state, "balance_cents": CENTS, "last_activity": date})
        call(TILL, "POST", "/imports", {"cards": batch})
    for state in STATES:
        call(FINANCE, "PUT", f"/dormancy/{state}", {"years": 5})


def redeem():
    call(TILL, "POST", f"/cards/{card_id(random.choice(IN_TEXAS))}/redemptions", {"cents": 1})


def view_due():
    view = call(FINANCE, "GET", f"/due?cutoff={CUTOFF}")
    assert all(line["cards"] in (0, DUE) for line in view["due"] if line["state"] in STATES[:-1])


def view_totals():
    view = call(FINANCE, "GET", "/totals")
    assert all(line["cents"] in (0, DUE * CENTS) for line in view["totals"] if line["state"] != "TX")


def list_cards():
    status, text = send(FINANCE, "GET", f"/due/WY/cards.csv?cutoff={CUTOFF}")
    assert status == 200 and text.count("\n") in (1, 1 + DUE), status


def while_repeating(callers, work):
    """Each caller is a function that's repeated without a pause, and has to take under 15 s."""
    done = threading.Event()

    def repeat(caller):
        longest = 0
        while not done.is_set():
            began = time.monotonic()
            caller()
            longest = max(longest, time.monotonic() - began)
        return caller.__name__, longest

    with ThreadPoolExecutor(len(callers)) as pool:
        results = pool.map(repeat, callers)
        try:
            time.sleep(1)
            result = work()
        finally:
            done.set()
        for name, longest in dict(sorted(results)).items():
            print(f"  the longest wait to {name}: {longest:.1f} s", flush=True)
            assert longest < 15
    return result


def file(state):
    """Returns whether it was saved. It may only be refused once its minute is up."""
    began = time.monotonic()
    status, text = send(FINANCE, "POST", "/filings", {"state": state, "cutoff": CUTOFF, "cents": DUE * CENTS})
    took = time.monotonic() - began
    print(f"filing {state}: {status} after {took:.1f} s", flush=True)
    left = call(FINANCE, "GET", f"/totals?state={state}")["cents"]
    if status == 201:
        assert json.loads(text)["cards"] == DUE and left == 0
    else:
        assert status == 503 and took >= 60 and left == DUE * CENTS, (status, text, took, left)
    return status == 201


def file_together(states):
    with ThreadPoolExecutor(len(states)) as pool:
        were_saved = list(pool.map(file, states))
    for state, was_saved in zip(states, were_saved):
        assert was_saved or file(state)


with Server():
    import_cards()
    tills = [redeem] * TILLS
    while_repeating(tills, lambda: file_together(STATES[:8]))
    assert while_repeating(tills + [view_due] * STAFF, lambda: file("WA"))
    assert while_repeating(tills + [view_due, view_totals, list_cards] * STAFF, lambda: file("WY"))
