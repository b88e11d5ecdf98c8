"""Starts and calls the built server, for the scripts beside this file."""
import contextlib
import json
import os
import subprocess
import time
import urllib.error
import urllib.request
from fractions import Fraction

URL = os.environ["URL"]
ADMIN = "a token for these scripts only"


def send(method, path, body=None, token=ADMIN, headers={}):
    headers = {"authorization": f"Bearer {token}", "content-type": "application/json", **headers}
    data = None if body is None else json.dumps(body, separators=(",", ":")).encode()
    return urllib.request.urlopen(urllib.request.Request(URL + path, data, headers, method=method))


def call(method, path, body=None, token=ADMIN):
    return json.load(send(method, path, body, token), parse_float=Fraction)


def list_all(path):
    page = call("GET", path)
    yield from page["items"]
    while "next" in page:
        page = call("GET", f"{path}{'&' if '?' in path else '?'}after={page['next']}")
        yield from page["items"]


def wait_until(is_done):
    for _ in range(600):
        try:
            if is_done():
                return
        except urllib.error.URLError:
            pass
        time.sleep(0.1)
    raise TimeoutError


@contextlib.contextmanager
def running(**settings):
    usual = {"ADMIN_TOKEN": ADMIN, "SMTP": "log", "MAIL_FROM": "quota@example.com"}
    server = subprocess.Popen([os.environ["PROGRAM"]], env={**os.environ, **usual, **settings})
    try:
        wait_until(lambda: send("GET", "/healthz"))
        yield
    finally:
        server.terminate()
        server.wait()
