#!/usr/bin/env python3
"""Voids a redemption on the built server after its card has had many more entries.

PROGRAM is the server and PORT is a free port. Run it in an empty folder. ENTRIES sets the size.
"""
import http.client
import json
import multiprocessing
import os
import subprocess
import time
from concurrent.futures import ThreadPoolExecutor

ENTRIES, CONNECTIONS = int(os.environ.get("ENTRIES", 10_000)), 32
FINANCE, TILL = "finance-token-0123456789", "till-token-0123456789"
CARD = {"id": "a" * 64, "state": "NY", "balance_cents": 4000, "last_activity": "2021-06-30"}
PATH = f"/cards/{CARD['id']}"


def start():
    settings = {**os.environ, "FINANCE_TOKENS": f"ann:{FINANCE}", "TILL_TOKENS": f"shop:{TILL}"}
    with open("server.log", "a") as log:
        server = subprocess.Popen([os.environ["PROGRAM"]], env=settings, stdout=subprocess.PIPE, stderr=log)
    assert server.stdout.readline(), "the server didn't start"
    return server


def connect():
    return http.client.HTTPConnection("127.0.0.1", int(os.environ["PORT"]), timeout=120)


def call(connection, method, path, body):
    headers = {"authorization": f"Bearer {TILL}", "content-type": "application/json"}
    connection.request(method, path, json.dumps(body).encode(), headers)
    response = connection.getresponse()
    return response.status, json.loads(response.read())


def keep_moving(first):
    connection = connect()
    for _ in range(first, ENTRIES, CONNECTIONS):
        assert call(connection, "PUT", f"{PATH}/state", {"state": "NY"})[0] == 200


def void(cents):
    """Another card is redeemed throughout, and that has to get 200 each time."""
    connection, longest, began = connect(), 0, time.monotonic()
    with ThreadPoolExecutor(1) as pool:
        voiding = pool.submit(call, connect(), "POST", f"{PATH}/voids", {"cents": cents})
        while not voiding.done():
            sent = time.monotonic()
            assert call(connection, "POST", "/cards/b/redemptions", {"cents": 1})[0] == 200
            longest = max(longest, time.monotonic() - sent)
    status, reply = voiding.result()
    print(f"{status} in {time.monotonic() - began:.3f} s, and a till waited {longest:.3f} s", flush=True)
    return status, reply.get("error", reply)


server = start()
try:
    for card in CARD, {**CARD, "id": "b", "balance_cents": 100_000_000}:
        assert call(connect(), "POST", "/cards", card)[0] == 201
    assert call(connect(), "POST", f"{PATH}/redemptions", {"cents": 1500})[0] == 200
    with multiprocessing.get_context("fork").Pool(CONNECTIONS) as pool:
        pool.map(keep_moving, range(CONNECTIONS), 1)

    server.kill()
    server.wait()
    server = start()
    assert void(1499) == (409, "wrong_amount")
    assert void(1500) == (200, CARD)
    assert void(1500) == (409, "nothing_to_void")

    server.terminate()
    assert server.wait(60) == 0, "the server didn't stop cleanly"
finally:
    server.kill()
