"""Starts and calls the built server, for the scripts in test/ and slow/.

A script runs in an empty folder. PROGRAM is the server, and PORT is a free port.
"""
import http.client
import json
import os
import subprocess
import time

FINANCE, TILL = "finance-token-0123456789", "till-token-0123456789"


class Server:
    """Runs for the length of a `with` block, and keeps its data and its log in the current folder."""

    def __enter__(self):
        self.start()
        return self

    def __exit__(self, *_):
        self.kill()

    def start(self):
        settings = {**os.environ, "FINANCE_TOKENS": f"ann:{FINANCE}", "TILL_TOKENS": f"shop:{TILL}"}
        with open("server.log", "a") as log:
            self.process = subprocess.Popen([os.environ["PROGRAM"]], env=settings, stdout=subprocess.PIPE, stderr=log)
        assert self.process.stdout.readline(), "the server didn't start"

    def kill(self):
        self.process.kill()
        self.process.wait()

    def stop(self):
        self.process.terminate()
        assert self.process.wait(60) == 0, "the server didn't stop cleanly"


def connect():
    return http.client.HTTPConnection("127.0.0.1", int(os.environ["PORT"]), timeout=120)


def send(token, method, path, body=None, key=None, over=None):
    """Returns the status and the text. It opens a connection of its own, unless it's given one as `over`."""
    connection = over or connect()
    headers = {"authorization": f"Bearer {token}", "content-type": "application/json"}
    if key:
        headers["idempotency-key"] = key
    connection.request(method, path, body and json.dumps(body).encode(), headers)
    response = connection.getresponse()
    text = response.read().decode()
    if not over:
        connection.close()
    return response.status, text


def call(token, method, path, body=None):
    """The call has to succeed. Returns its JSON, or a sheet's rows without their heading."""
    status, text = send(token, method, path, body)
    assert status < 300, (method, path, status, text)
    return text.splitlines()[1:] if ".csv" in path else json.loads(text)


def timed(name, work):
    """Prints how long `work` took, and returns its result and that time."""
    began = time.monotonic()
    result = work()
    took = time.monotonic() - began
    print(f"{name}: {took:.3f} s", flush=True)
    return result, took
