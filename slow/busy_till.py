#!/usr/bin/env python3
"""One till uses more idempotency keys than the library's default of 100,000 a day.

Usage: slow/busy_till.py PROGRAM
"""
import collections
import http.client
import json
import os
import subprocess
import sys
import tempfile
from concurrent.futures import ThreadPoolExecutor

RELOADS, CONNECTIONS = 100_100, 8
PORT = int(os.environ.get("PORT", 8099))
FINANCE, TILL = "finance-token-0123456789", "till-token-0123456789"


def connect():
    return http.client.HTTPConnection("127.0.0.1", PORT, timeout=120)


def call(connection, method, path, body=None, key=None):
    headers = {"authorization": f"Bearer {TILL}", "content-type": "application/json"}
    if key:
        headers["idempotency-key"] = key
    connection.request(method, path, body and json.dumps(body), headers)
    response = connection.getresponse()
    return response.status, json.loads(response.read())


def reload_from(first):
    connection = connect()
    return collections.Counter(
        call(connection, "POST", "/cards/a/reloads", {"cents": 1}, f"reload-{number}")[0]
        for number in range(first, RELOADS, CONNECTIONS)
    )


with tempfile.TemporaryDirectory() as folder, open(f"{folder}/server.log", "w") as log:
    tokens = {"FINANCE_TOKENS": f"ann:{FINANCE}", "TILL_TOKENS": f"shop:{TILL}"}
    settings = {**os.environ, **tokens, "PORT": str(PORT), "DATA": f"{folder}/data"}
    server = subprocess.Popen([sys.argv[1]], env=settings, stdout=subprocess.PIPE, stderr=log)
    try:
        assert server.stdout.readline(), "the server didn't start"
        assert call(connect(), "POST", "/cards", {"id": "a", "state": "NY", "balance_cents": 0})[0] == 201
        with ThreadPoolExecutor(CONNECTIONS) as pool:
            statuses = sum(pool.map(reload_from, range(CONNECTIONS)), collections.Counter())
        assert statuses == {200: RELOADS}, statuses
        assert call(connect(), "GET", "/cards/a")[1]["balance_cents"] == RELOADS
        print(f"all {RELOADS:,} reloads were saved")
    finally:
        server.kill()
        server.wait()
