"""Many cards that are due, and callers who never pause, for the scripts that make large filings."""
import hashlib
import random
import threading
import time
from concurrent.futures import ThreadPoolExecutor

from support.server import FINANCE, TILL, call

CUTOFF, CENTS = "2020-06-30", 2500


def card_id(number):
    # These are the longest that are allowed, and are scattered through the stored history.
    return hashlib.sha256(str(number).encode()).hexdigest()


def import_backlog(states, cards, due):
    """Adds that many cards, all due by CUTOFF. Each state gets `due`, but the last gets the rest.

    Returns the rows that each of the other states' lists has to have.
    """
    rng, listed = random.Random(1), {state: [] for state in states[:-1]}
    for first in range(0, cards, 1000):
        batch = []
        for number in range(first, min(first + 1000, cards)):
            state = states[min(number // due, len(states) - 1)]
            date = f"{rng.randint(2005, 2014)}-{rng.randint(1, 12):02}-{rng.randint(1, 28):02}"
            batch.append({"id": card_id(number), "state": state, "balance_cents": CENTS, "last_activity": date})
            if state in listed:
                listed[state].append((date, batch[-1]["id"]))
        call(TILL, "POST", "/imports", {"cards": batch})
    for state in states:
        call(FINANCE, "PUT", f"/dormancy/{state}", {"years": 5})
    return {state: [f"{id},{date},{CENTS}" for date, id in sorted(rows)] for state, rows in listed.items()}


def busy_tills(numbers):
    """Eight callers for `while_repeating`, who each redeem a cent from any of those cards."""

    def redeem():
        call(TILL, "POST", f"/cards/{card_id(random.choice(numbers))}/redemptions", {"cents": 1})

    return [redeem] * 8


def while_repeating(callers, work, head_start):
    """Repeats each of the functions in `callers` without a pause, from `head_start` seconds before `work`.

    Returns the result of `work`, and the longest wait of each kind of caller, by its function's name.
    """
    done = threading.Event()

    def repeat(caller):
        longest = 0
        while not done.is_set():
            began = time.monotonic()
            caller()
            longest = max(longest, time.monotonic() - began)
        return caller.__name__, longest

    with ThreadPoolExecutor(len(callers)) as pool:
        waits = pool.map(repeat, callers)
        try:
            time.sleep(head_start)
            result = work()
        finally:
            done.set()
        return result, dict(sorted(waits))
