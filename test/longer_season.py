#!/usr/bin/env python3
"""Extends a season over 1,000 hauls that each count in 41 quotas, which takes seconds, while the
fleet goes on reporting on the extra days. All of it has to be accepted and counted exactly."""
import threading
import time
from collections import Counter
from concurrent.futures import ThreadPoolExecutor

from service import call, list_all, running

VESSELS, HAULS_EACH = 10, 100
# Every vessel crosses the first.
LIMITS_KG = {f"quota{n:02}": 10_000 if n else 60 for n in range(40)}
SEASON = {"name": "2024", "first_day": "2024-01-01", "last_day": "2024-05-31"}


def add_vessel(name):
    vessel = call("POST", "/vessels", {"name": name, "skipper_email": f"{name}@example.com"})["id"]
    call("PUT", f"/vessels/{vessel}/quotas/1", {"limit_kg": 1_000_000})
    for species, limit_kg in LIMITS_KG.items():
        call("PUT", f"/vessels/{vessel}/quotas/1/{species}", {"limit_kg": limit_kg})
    account = call("POST", "/accounts", {"name": name, "role": "skipper", "vessel_id": vessel})
    return call("POST", f"/accounts/{account['id']}/token")["token"]


def report(token):
    haul = {"hauled_on": "2024-06-03", "area": "4a", "gear": "trawl", "effort": 1, "soak_minutes": 0}
    call("POST", "/hauls", {**haul, "catch_kg": dict.fromkeys(LIMITS_KG, 1)}, token)


def extend_during_reports(tokens):
    done = threading.Event()

    def keep_reporting(token):
        while not done.wait(0.2):
            report(token)

    with ThreadPoolExecutor(len(tokens)) as pool:
        skippers = pool.map(keep_reporting, tokens)
        start = time.monotonic()
        try:
            call("PUT", "/seasons/1", {**SEASON, "last_day": "2024-06-07"})
        finally:
            done.set()
        print(f"the change took {time.monotonic() - start:.1f} s")
        list(skippers)


def main():
    call("POST", "/seasons", SEASON)
    tokens = [add_vessel(f"boat{n}") for n in range(VESSELS)]
    for token in tokens * HAULS_EACH:
        report(token)
    extend_during_reports(tokens[:3])

    hauls = Counter()
    for haul in list_all("/hauls"):
        hauls[haul["vessel_id"]] += 1
        over = [species for species, kg in LIMITS_KG.items() if hauls[haul["vessel_id"]] > kg]
        assert haul["over_quota_species"] == over, haul

    assert hauls.total() > VESSELS * HAULS_EACH
    totals = [it["landed_kg"] for it in list_all("/quotas")]
    assert totals == [kg for _, n in sorted(hauls.items()) for kg in [n * 40] + [n] * 40]
    assert len(list(list_all("/warnings"))) == 2 * VESSELS


with running():
    main()
