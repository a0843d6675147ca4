"""Starts the built server and asks it for reports, for the scripts in this folder."""
import contextlib
import json
import os
import subprocess
import time
import urllib.error
import urllib.request
from fractions import Fraction

TOKEN = "a token for this test alone"


def get(path, timeout=60):
    """The reply's JSON, with its decimals kept exact."""
    request = urllib.request.Request(os.environ["URL"] + path,
                                     headers={"Authorization": f"Bearer {TOKEN}"})
    try:
        with urllib.request.urlopen(request, timeout=timeout) as reply:
            return json.load(reply, parse_float=Fraction)
    except urllib.error.HTTPError as refusal:
        raise SystemExit(f"{path}: {refusal.code} {refusal.read().decode()}")


def timed_get(path, seconds_allowed=60):
    began = time.monotonic()
    reply = get(path, timeout=600)
    seconds = time.monotonic() - began
    print(f"{path}: {seconds:.2f} s", flush=True)
    assert seconds < seconds_allowed, path
    return reply


def wait_until_up():
    for _ in range(300):
        try:
            return get("/cows")
        except OSError:
            time.sleep(0.1)
    raise SystemExit("the server didn't start")


@contextlib.contextmanager
def running_server():
    server = subprocess.Popen([os.environ["PROGRAM"]], env={**os.environ, "ADMIN_TOKEN": TOKEN})
    try:
        wait_until_up()
        yield
    finally:
        server.terminate()
        server.wait()
