#!/usr/bin/env python3
"""A warning for a full mailbox is mailed once there's room, and one for a bad address stays refused.
This needs a real relay, since a scene's can't choose its status."""
import time

from relay import relaying
from service import call, list_all, running, wait_until


def warn(address):
    vessel = call("POST", "/vessels", {"name": address, "skipper_email": address})["id"]
    account = call("POST", "/accounts", {"name": address, "role": "skipper", "vessel_id": vessel})
    token = call("POST", f"/accounts/{account['id']}/token")["token"]
    call("PUT", f"/vessels/{vessel}/quotas/1", {"limit_kg": 100})
    haul = {"hauled_on": "2024-06-03", "area": "6a", "gear": "trawl", "effort": 10, "soak_minutes": 0}
    call("POST", "/hauls", {**haul, "catch_kg": {"cod": 85}}, token)


def deliveries():
    return [it["delivery"] for it in list_all("/warnings")]


def main(relay):
    call("POST", "/seasons", {"name": "2024", "first_day": "2024-01-01", "last_day": "2024-12-31"})
    relay.refused_addresses["max@example.com"] = "552 5.2.2 mailbox full"
    relay.refused_addresses["ned@example.com"] = "550 5.1.1 no such user"
    for address in relay.refused_addresses:
        warn(address)

    wait_until(lambda: deliveries()[1] == "refused")
    time.sleep(1)
    assert deliveries() == ["waiting", "refused"], deliveries()

    relay.refused_addresses.clear()
    wait_until(lambda: deliveries() == ["sent", "refused"])
    assert relay.taken == ["max@example.com"]


with relaying() as relay, running(**relay.settings):
    main(relay)
