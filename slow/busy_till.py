#!/usr/bin/env python3
"""One till uses more idempotency keys than the library's default of 100,000 a day.

Usage: slow/busy_till.py PROGRAM
"""
import collections
import os
import pathlib
import shutil
import sys
import tempfile
from concurrent.futures import ThreadPoolExecutor

sys.path.insert(0, str(pathlib.Path(__file__).resolve().parent.parent / "test"))
from support.server import TILL, Server, call, connect, send

RELOADS, CONNECTIONS = 100_100, 8


def reload_from(first):
    connection = connect()
    return collections.Counter(
        send(TILL, "POST", "/cards/a/reloads", {"cents": 1}, key=f"reload-{number}", over=connection)[0]
        for number in range(first, RELOADS, CONNECTIONS)
    )


program = os.path.abspath(shutil.which(sys.argv[1]) or sys.argv[1])
os.environ.update(PROGRAM=program, PORT=os.environ.get("PORT", "8099"), DATA="data")
with tempfile.TemporaryDirectory() as folder:
    os.chdir(folder)
    with Server():
        assert send(TILL, "POST", "/cards", {"id": "a", "state": "NY", "balance_cents": 0})[0] == 201
        with ThreadPoolExecutor(CONNECTIONS) as pool:
            statuses = sum(pool.map(reload_from, range(CONNECTIONS)), collections.Counter())
        assert statuses == {200: RELOADS}, statuses
        assert call(TILL, "GET", "/cards/a")["balance_cents"] == RELOADS
        print(f"all {RELOADS:,} reloads were saved")
