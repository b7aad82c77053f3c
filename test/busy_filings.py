#!/usr/bin/env python3
"""Makes large filings on the built server while tills and views never pause, and times every answer.

support/server.py says how it's run. CARDS sets the size, and DUE sets how many are due to each
state but TX, which has the rest.
"""
import json
import os
import time
from concurrent.futures import ThreadPoolExecutor

from support.backlog import CENTS, CUTOFF, busy_tills, import_backlog, while_repeating
from support.server import FINANCE, Server, call, send

CARDS, DUE = int(os.environ.get("CARDS", 180_000)), int(os.environ.get("DUE", 12_000))
STATES = ["CA", "NY", "FL", "OH", "PA", "IL", "GA", "NC", "WA", "WY", "TX"]
STAFF = 12
IN_TEXAS = range((len(STATES) - 1) * DUE, CARDS)


def view_due():
    view = call(FINANCE, "GET", f"/due?cutoff={CUTOFF}")
    assert all(line["cards"] in (0, DUE) for line in view["due"] if line["state"] in STATES[:-1])


def view_totals():
    view = call(FINANCE, "GET", "/totals")
    assert all(line["cents"] in (0, DUE * CENTS) for line in view["totals"] if line["state"] != "TX")


def list_cards():
    status, text = send(FINANCE, "GET", f"/due/WY/cards.csv?cutoff={CUTOFF}")
    assert status == 200 and text.count("\n") in (1, 1 + DUE), status


def while_busy(callers, work):
    """Every caller has to be answered within 15 s."""
    result, waits = while_repeating(callers, work, head_start=1)
    for name, longest in waits.items():
        print(f"  the longest wait to {name}: {longest:.1f} s", flush=True)
        assert longest < 15
    return result


def file(state):
    """Returns whether it was saved. It may only be refused once its minute is up."""
    began = time.monotonic()
    status, text = send(FINANCE, "POST", "/filings", {"state": state, "cutoff": CUTOFF, "cents": DUE * CENTS})
    took = time.monotonic() - began
    print(f"filing {state}: {status} after {took:.1f} s", flush=True)
    left = call(FINANCE, "GET", f"/totals?state={state}")["cents"]
    if status == 201:
        assert json.loads(text)["cards"] == DUE and left == 0
    else:
        assert status == 503 and took >= 60 and left == DUE * CENTS, (status, text, took, left)
    return status == 201


def file_together(states):
    with ThreadPoolExecutor(len(states)) as pool:
        were_saved = list(pool.map(file, states))
    for state, was_saved in zip(states, were_saved):
        assert was_saved or file(state)


with Server():
    import_backlog(STATES, CARDS, DUE)
    tills = busy_tills(IN_TEXAS)
    while_busy(tills, lambda: file_together(STATES[:8]))
    assert while_busy(tills + [view_due] * STAFF, lambda: file("WA"))
    assert while_busy(tills + [view_due, view_totals, list_cards] * STAFF, lambda: file("WY"))
