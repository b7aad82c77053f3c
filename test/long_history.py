#!/usr/bin/env python3
"""Voids a redemption on the built server after its card has had many more entries.

support/server.py says how it's run. ENTRIES sets the size.
"""
import json
import multiprocessing
import os
import time
from concurrent.futures import ThreadPoolExecutor

from support.server import TILL, Server, connect, send

ENTRIES, CONNECTIONS = int(os.environ.get("ENTRIES", 10_000)), 32
CARD = {"id": "a" * 64, "state": "NY", "balance_cents": 4000, "last_activity": "2021-06-30"}
PATH = f"/cards/{CARD['id']}"


def keep_moving(first):
    connection = connect()
    for _ in range(first, ENTRIES, CONNECTIONS):
        assert send(TILL, "PUT", f"{PATH}/state", {"state": "NY"}, over=connection)[0] == 200


def void(cents):
    """Another card is redeemed throughout, and that has to get 200 each time."""
    connection, longest, began = connect(), 0, time.monotonic()
    with ThreadPoolExecutor(1) as pool:
        voiding = pool.submit(send, TILL, "POST", f"{PATH}/voids", {"cents": cents})
        while not voiding.done():
            sent = time.monotonic()
            assert send(TILL, "POST", "/cards/b/redemptions", {"cents": 1}, over=connection)[0] == 200
            longest = max(longest, time.monotonic() - sent)
    status, text = voiding.result()
    reply = json.loads(text)
    print(f"{status} in {time.monotonic() - began:.3f} s, and a till waited {longest:.3f} s", flush=True)
    return status, reply.get("error", reply)


with Server() as server:
    for card in CARD, {**CARD, "id": "b", "balance_cents": 100_000_000}:
        assert send(TILL, "POST", "/cards", card)[0] == 201
    assert send(TILL, "POST", f"{PATH}/redemptions", {"cents": 1500})[0] == 200
    with multiprocessing.get_context("fork").Pool(CONNECTIONS) as pool:
        pool.map(keep_moving, range(CONNECTIONS), 1)

    server.kill()
    server.start()
    assert void(1499) == (409, "wrong_amount")
    assert void(1500) == (200, CARD)
    assert void(1500) == (409, "nothing_to_void")

    server.stop()
