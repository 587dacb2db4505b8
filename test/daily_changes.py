#!/usr/bin/env python3
"""One account makes changes of many kinds, and then more from eight callers at once. Exactly
5,000 are saved, though the server is killed on the way."""
import time
from concurrent.futures import ThreadPoolExecutor
from urllib.error import HTTPError

from built_server import Account, running_server

SEAT = {"row": 2, "column": 1}
saved, refusals = [], []


def change(export, **arguments):
    result = ann.call(export, **arguments)
    saved.append(export)
    return result


def play_a_ride():
    code = change("boarding/host")
    change("boarding/board", code=code)
    for _ in range(5):
        change("boarding/add_regular", code=code)
    me, regular = ann.call("rides/show", code=code)["passengers"][:2]
    change("boarding/take_off", code=code, passenger_id=regular["id"])
    change("boarding/assign_seat", code=code, passenger_id=me["id"], seat=SEAT)
    for rule in ("last_whiff", "accomplice"):
        change(f"boarding/set_{rule}", code=code, is_on=True)
    change("chat/say", code=code, text="All aboard!")
    change("boarding/depart", code=code)
    for stop in range(4):
        change("turns/take_turn", code=code, stop=stop, announced=0, seat=SEAT)
    change("turns/tell_last_whiff", code=code, announced=0)
    change("turns/vote", code=code, seat=SEAT)
    change("boarding/cancel", code=change("boarding/ride_again", code=code))
    change("account/change_password", old_password="a-password", new_password="b-password")


def change_nothing_until_refused(caller):
    """Half of the callers send no idempotency key, as a script needn't."""
    try:
        for _ in range(5000):
            change("boarding/set_last_whiff", has_key=caller % 2 == 0, code=lobby, is_on=False)
    except HTTPError as refusal:
        refusals.append(refusal.read().decode())


# The count starts again at midnight, by UTC.
seconds_left = -time.time() % 86400
if seconds_left < 60:
    time.sleep(seconds_left + 1)

with running_server():
    ann, bo = Account("Ann"), Account("Bo")
    lobby = change("boarding/host")
    play_a_ride()

with running_server(), ThreadPoolExecutor(8) as pool:
    list(pool.map(change_nothing_until_refused, range(8)))
    assert len(saved) == 5000, f"{len(saved)} changes were saved."
    assert len(refusals) == 8 and all("try again later" in it for it in refusals), refusals
    assert bo.call("boarding/board", code=lobby) == lobby
