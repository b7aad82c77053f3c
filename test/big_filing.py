#!/usr/bin/env python3
"""Makes a large filing on the built server while tills are busy, and kills it during another.

support/server.py says how it's run. CARDS sets the size, and DUE sets how many are due to each of
CA and NY.
"""
import hashlib
import http.client
import os
import random
import threading
import time
from concurrent.futures import ThreadPoolExecutor

from support.server import FINANCE, TILL, Server, call, timed

CARDS, DUE = int(os.environ.get("CARDS", 60_000)), int(os.environ.get("DUE", 20_000))
CUTOFF, CENTS, TILLS = "2020-06-30", 2500, 8


def card_id(number):
    # These are the longest that are allowed, and are scattered through the stored history.
    return hashlib.sha256(str(number).encode()).hexdigest()


def import_cards():
    """Returns the rows that CA's and NY's lists have to have. The cards after theirs are TX's."""
    rng, due = random.Random(1), {"CA": [], "NY": [], "TX": []}
    for first in range(0, CARDS, 1000):
        batch = []
        for number in range(first, min(first + 1000, CARDS)):
            state = ["CA", "NY", "TX"][min(number // DUE, 2)]
            date = f"{rng.randint(2005, 2014)}-{rng.randint(1, 12):02}-{rng.randint(1, 28):02}"
            batch.append({"id": card_id(number), "state": state, "balance_cents": CENTS, "last_activity": date})
            due[state].append((date, card_id(number)))
        call(TILL, "POST", "/imports", {"cards": batch})
    return {state: [f"{id},{date},{CENTS}" for date, id in sorted(due[state])] for state in ["CA", "NY"]}


def while_tills_never_pause(name, work):
    """Every redemption has to get 200."""
    done = threading.Event()

    def keep_redeeming(till):
        rng, longest = random.Random(), 0
        while not done.is_set():
            number, began = rng.randrange(2 * DUE, CARDS), time.monotonic()
            call(TILL, "POST", f"/cards/{card_id(number)}/redemptions", {"cents": 1})
            longest = max(longest, time.monotonic() - began)
        return longest

    with ThreadPoolExecutor(TILLS) as pool:
        tills = pool.map(keep_redeeming, range(TILLS))
        try:
            time.sleep(0.2)
            result, took = timed(name, work)
            time.sleep(took / 2)  # The store may still be writing it out.
        finally:
            done.set()
        longest = max(tills)
    print(f"  a till's longest wait: {longest:.3f} s", flush=True)
    return result, took


def due_cards(state):
    return call(FINANCE, "GET", f"/due/{state}/cards.csv?cutoff={CUTOFF}")


def file(state):
    return call(FINANCE, "POST", "/filings", {"state": state, "cutoff": CUTOFF, "cents": DUE * CENTS})


def is_filed(state):
    """Fails unless the state's filing is whole or absent."""
    filings = [it for it in call(FINANCE, "GET", "/filings")["filings"] if it["state"] == state]
    cents = call(FINANCE, "GET", f"/totals?state={state}")["cents"]
    for row in rows[state][0], rows[state][-1]:
        assert len(call(FINANCE, "GET", f"/cards/{row[:64]}/activity")["activity"]) == 1 + len(filings)
    if not filings:
        assert cents == DUE * CENTS and due_cards(state) == rows[state]
        return False
    [filing] = filings
    assert (filing["cards"], filing["cents"], cents, due_cards(state)) == (DUE, DUE * CENTS, 0, [])
    assert call(FINANCE, "GET", f"/filings/{filing['id']}/cards.csv") == rows[state]
    return True


def kill_during_filing(state, after):
    with ThreadPoolExecutor(1) as pool:
        filing = pool.submit(file, state)
        time.sleep(after)
        server.kill()
        failure = filing.exception()
    assert failure is None or isinstance(failure, (OSError, http.client.HTTPException)), failure
    return failure is None


with Server() as server:
    rows, _ = timed(f"importing {CARDS:,} cards", import_cards)
    for state in ["CA", "NY", "TX"]:
        call(FINANCE, "PUT", f"/dormancy/{state}", {"years": 5})

    # At first, every card is due.
    view, _ = timed("the whole view", lambda: call(FINANCE, "GET", f"/due?cutoff={CUTOFF}"))
    assert sum(line["cents"] or 0 for line in view["due"]) == CARDS * CENTS
    assert len(timed("TX's list", lambda: due_cards("TX"))[0]) == CARDS - 2 * DUE

    while_tills_never_pause("the whole view", lambda: call(FINANCE, "GET", f"/due?cutoff={CUTOFF}"))
    assert while_tills_never_pause("CA's list", lambda: due_cards("CA"))[0] == rows["CA"]
    _, filing_time = while_tills_never_pause(f"filing {DUE:,} cards", lambda: file("CA"))
    while_tills_never_pause("the filing's list", lambda: call(FINANCE, "GET", "/filings/1/cards.csv"))
    assert is_filed("CA")

    # Each kill comes later than the last, until one is late enough for the filing to be saved.
    for tenths in [5, 8, 9, 10, 12, 15, 30, 100]:
        was_acknowledged = kill_during_filing("NY", filing_time * tenths / 10)
        timed(f"starting after a kill at {tenths}0% of that time", server.start)
        if is_filed("NY"):
            break
        assert not was_acknowledged, "an acknowledged filing was lost"
    assert is_filed("CA")

    server.stop()
