#!/usr/bin/env python3
"""Makes a large filing on the built server while tills are busy, and kills it during another.

support/server.py says how it's run. CARDS sets the size, and DUE sets how many are due to each of
CA and NY.
"""
import http.client
import os
import time
from concurrent.futures import ThreadPoolExecutor

from support.backlog import CENTS, CUTOFF, busy_tills, import_backlog, while_repeating
from support.server import FINANCE, Server, call, timed

CARDS, DUE = int(os.environ.get("CARDS", 60_000)), int(os.environ.get("DUE", 20_000))


def while_tills_never_pause(name, work):
    """Every redemption has to get 200. They're all from TX's cards."""

    def work_and_linger():
        result, took = timed(name, work)
        time.sleep(took / 2)  # The store may still be writing it out.
        return result, took

    outcome, longest = while_repeating(busy_tills(range(2 * DUE, CARDS)), work_and_linger, head_start=0.2)
    print(f"  a till's longest wait: {longest['redeem']:.3f} s", flush=True)
    return outcome


def due_cards(state):
    return call(FINANCE, "GET", f"/due/{state}/cards.csv?cutoff={CUTOFF}")


def file(state):
    return call(FINANCE, "POST", "/filings", {"state": state, "cutoff": CUTOFF, "cents": DUE * CENTS})


def is_filed(state):
    """Fails unless the state's filing is whole or absent."""
    filings = [it for it in call(FINANCE, "GET", "/filings")["filings"] if it["state"] == state]
    cents = call(FINANCE, "GET", f"/totals?state={state}")["cents"]
    for row in rows[state][0], rows[state][-1]:
        assert len(call(FINANCE, "GET", f"/cards/{row[:64]}/activity")["activity"]) == 1 + len(filings)
    if not filings:
        assert cents == DUE * CENTS and due_cards(state) == rows[state]
        return False
    [filing] = filings
    assert (filing["cards"], filing["cents"], cents, due_cards(state)) == (DUE, DUE * CENTS, 0, [])
    assert call(FINANCE, "GET", f"/filings/{filing['id']}/cards.csv") == rows[state]
    return True


def kill_during_filing(state, after):
    with ThreadPoolExecutor(1) as pool:
        filing = pool.submit(file, state)
        time.sleep(after)
        server.kill()
        failure = filing.exception()
    assert failure is None or isinstance(failure, (OSError, http.client.HTTPException)), failure
    return failure is None


with Server() as server:
    rows, _ = timed(f"importing {CARDS:,} cards", lambda: import_backlog(["CA", "NY", "TX"], CARDS, DUE))

    # At first, every card is due.
    view, _ = timed("the whole view", lambda: call(FINANCE, "GET", f"/due?cutoff={CUTOFF}"))
    assert sum(line["cents"] or 0 for line in view["due"]) == CARDS * CENTS
    assert len(timed("TX's list", lambda: due_cards("TX"))[0]) == CARDS - 2 * DUE

    while_tills_never_pause("the whole view", lambda: call(FINANCE, "GET", f"/due?cutoff={CUTOFF}"))
    assert while_tills_never_pause("CA's list", lambda: due_cards("CA"))[0] == rows["CA"]
    _, filing_time = while_tills_never_pause(f"filing {DUE:,} cards", lambda: file("CA"))
    while_tills_never_pause("the filing's list", lambda: call(FINANCE, "GET", "/filings/1/cards.csv"))
    assert is_filed("CA")

    # Each kill comes later than the last, until one is late enough for the filing to be saved.
    for tenths in [5, 8, 9, 10, 12, 15, 30, 100]:
        was_acknowledged = kill_during_filing("NY", filing_time * tenths / 10)
        timed(f"starting after a kill at {tenths}0% of that time", server.start)
        if is_filed("NY"):
            break
        assert not was_acknowledged, "an acknowledged filing was lost"
    assert is_filed("CA")

    server.stop()
