#!/usr/bin/env python3
"""A warning for a full mailbox is mailed once there's room, and no other answer is taken for that.
This needs a real relay, since a scene's can't choose its status."""
import os
import subprocess

from relay import relaying
from service import Vessel, add_season, list_all, running, wait_until

# The relay's answers to an address, and how each leaves the warning.
TO_ADDRESS = {
    "552 5.2.2 mailbox full": "waiting",
    "550 5.1.1 no such user": "refused",
    "550 5.2.2 over quota": "waiting",
    "554 5.2.2": "waiting",
    "552-5.2.2 out of space,\r\n552 5.2.2 on two lines": "waiting",
    "452 4.2.2 mailbox full": "waiting",
    "552 mailbox full": "refused",
    "550 5.2.1 mailbox disabled": "refused",
    "552 5.2.3 too long for this mailbox": "refused",
    "550 5.1.1 see section 5.2.2 at our site": "refused",
}
# And its answers to a whole mail.
TO_MAIL = {"552 5.2.2 mailbox full": "waiting", "552 5.3.4 too large": "refused"}


def deliveries():
    return [it["delivery"] for it in list_all("/warnings")]


def has_tried_all():
    """The list can't show this, since a warning is also `waiting` before its first try."""
    query = "select count(*) from warning where declined_try = 0"
    return int(subprocess.check_output(["psql", "-XAt", os.environ["DATABASE_URL"], "-c", query])) == 0


def main(relay):
    add_season()
    expected = {}
    for refusals, answers in [(relay.refused_addresses, TO_ADDRESS), (relay.refused_mails, TO_MAIL)]:
        for answer, delivery in answers.items():
            vessel = Vessel(f"skipper{len(expected)}")
            refusals[vessel.address], expected[vessel.address] = answer, delivery
            vessel.set_quotas({None: 100})
            vessel.report(catch_kg={"cod": 85})

    wait_until(has_tried_all)
    assert deliveries() == list(expected.values()), deliveries()

    relay.refused_addresses.clear()
    relay.refused_mails.clear()
    wait_until(lambda: deliveries() == [it.replace("waiting", "sent") for it in expected.values()])
    assert sorted(relay.taken) == sorted(to for to, was in expected.items() if was == "waiting")


with relaying() as relay, running(**relay.settings):
    main(relay)
