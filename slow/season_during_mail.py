#!/usr/bin/env python3
"""Extends a season for 100 vessels, each with 11 quotas and 500 hauls, while their warnings are being
mailed. That takes seconds, and has to succeed at the first try with each warning mailed once.

It takes about two minutes, and needs psql and openssl. After `stet build`, run it with:

    PROGRAM=tmp/main PORT=8099 URL=http://127.0.0.1:8099 PYTHONPATH=test DATA=$(mktemp -d) \
      kit/bin/with-database slow/season_during_mail.py
"""
import os
import subprocess
import time

from relay import relaying
from service import SEASON, Vessel, add_season, call, list_all, running, wait_until

VESSELS = range(1, 101)
SPECIES = [f"species{n}" for n in range(10)]


def add_hauls(day, count):
    """Gives each vessel hauls of 1 kg of each species. Reporting them all would take minutes."""
    catch_kg = ",".join(f'"{species}":1' for species in SPECIES)
    insert = f"""
        insert into haul (vessel_id, hauled_on, area, gear, effort, soak_minutes, catch_kg, landed_kg)
        select id, '{day}', '6a', 'trawl', 10, 0, '{{{catch_kg}}}', {len(SPECIES)}
        from vessel, generate_series(1, {count}) order by id"""
    subprocess.run(["psql", "-Xq", os.environ["DATABASE_URL"], "-c", insert], check=True)


def add_fleet():
    add_season(last_day="2024-05-31")
    vessels = [Vessel(f"boat{n}") for n in VESSELS]
    add_hauls("2024-03-01", 500)
    for vessel in vessels:
        vessel.set_quotas(dict.fromkeys([None, *SPECIES], 1_000_000))


def extend_during_mail(last_day, hauls, fractions):
    """Each vessel is first warned at these fractions, and has so many hauls on the new day."""
    add_hauls(last_day, hauls)
    for vessel in VESSELS:
        call("PUT", f"/vessels/{vessel}/quotas/1", {"limit_kg": 10_000, "warning_fractions": fractions})

    start = time.monotonic()
    call("PUT", "/seasons/1", {**SEASON, "last_day": last_day})
    print(f"the change took {time.monotonic() - start:.1f} s")


def expect_each_species(kg):
    assert [it["landed_kg"] for it in list_all("/quotas")] == [kg * 10, *[kg] * 10] * len(VESSELS)


def expect_mailed(relay, each):
    mails = sorted(f"boat{vessel}@example.com" for vessel in VESSELS for _ in range(each))
    wait_until(lambda: len(relay.taken) >= len(mails))
    wait_until(lambda: [it["delivery"] for it in list_all("/warnings")] == ["sent"] * len(mails))
    assert sorted(relay.taken) == mails


def main(relay):
    add_fleet()

    relay.seconds_per_mail = 1
    extend_during_mail("2024-06-01", 1, [0.05])
    expect_each_species(501)
    expect_mailed(relay, each=1)

    relay.is_down = True
    extend_during_mail("2024-06-02", 50, [0.06])

    relay.is_down, relay.seconds_per_mail = False, 0
    extend_during_mail("2024-06-03", 50, [n / 100 for n in range(7, 22)])
    expect_each_species(601)
    expect_mailed(relay, each=17)


with relaying() as relay, running(**relay.settings):
    main(relay)
