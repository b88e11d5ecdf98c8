"""Starts and calls the built server, for the scripts beside this file."""
import contextlib
import json
import os
import subprocess
import time
import urllib.error
import urllib.request
from fractions import Fraction

URL = os.environ["URL"]
ADMIN = "a token for these scripts only"
SEASON = {"name": "2024", "first_day": "2024-01-01", "last_day": "2024-12-31"}
HAUL = {"hauled_on": "2024-06-03", "area": "4a", "gear": "trawl", "effort": 1, "soak_minutes": 0}


def send(method, path, body=None, token=ADMIN, headers={}):
    headers = {"authorization": f"Bearer {token}", "content-type": "application/json", **headers}
    data = None if body is None else json.dumps(body, separators=(",", ":")).encode()
    return urllib.request.urlopen(urllib.request.Request(URL + path, data, headers, method=method))


def call(method, path, body=None, token=ADMIN):
    return json.load(send(method, path, body, token), parse_float=Fraction)


def list_all(path):
    page = call("GET", path)
    yield from page["items"]
    while "next" in page:
        page = call("GET", f"{path}{'&' if '?' in path else '?'}after={page['next']}")
        yield from page["items"]


def add_season(**fields):
    """A script has one season, and `Vessel.set_quotas` relies on its id."""
    assert call("POST", "/seasons", {**SEASON, **fields})["id"] == 1


class Vessel:
    """A newly registered vessel, with an account and a token for its skipper."""

    def __init__(self, name):
        self.address = f"{name}@example.com"
        self.id = call("POST", "/vessels", {"name": name, "skipper_email": self.address})["id"]
        account = call("POST", "/accounts", {"name": name, "role": "skipper", "vessel_id": self.id})
        self.token = call("POST", f"/accounts/{account['id']}/token")["token"]

    def set_quotas(self, limits_kg):
        """Takes a limit for each species. None stands for the overall quota."""
        for species, limit_kg in limits_kg.items():
            path = f"/vessels/{self.id}/quotas/1" + (f"/{species}" if species else "")
            call("PUT", path, {"limit_kg": limit_kg})

    def report(self, **fields):
        return call("POST", "/hauls", {**HAUL, **fields}, self.token)


def wait_until(is_done):
    for _ in range(600):
        try:
            if is_done():
                return
        except urllib.error.URLError:
            pass
        time.sleep(0.1)
    raise TimeoutError


@contextlib.contextmanager
def running(**settings):
    usual = {"ADMIN_TOKEN": ADMIN, "SMTP": "log", "MAIL_FROM": "quota@example.com"}
    server = subprocess.Popen([os.environ["PROGRAM"]], env={**os.environ, **usual, **settings})
    try:
        wait_until(lambda: send("GET", "/healthz"))
        yield
    finally:
        server.terminate()
        server.wait()
