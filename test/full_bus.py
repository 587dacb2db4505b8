#!/usr/bin/env python3
"""Ten people play a whole ride on the built server, all at once, and it's killed at every stop.
Both house rules are on."""
from concurrent.futures import ThreadPoolExecutor

from built_server import Account, running_server

COVER = {"row": 4, "column": 0}
ROLLING_STOP = 1  # Here the smuggler sends no slide, as they may with their ticket face down.


class Player(Account):
    def take_turn(self, code, stop):
        view = self.call("rides/show", code=code)
        secrets, slide = view["secrets"], None
        if secrets.get("durian"):
            fruit = secrets["durian"]["trail"][stop]
            slide = {**fruit, "row": abs(fruit["row"] - 1)}
        turn = {"announced": secrets["readings"][stop], "seat": view["me"]["seat"]}
        if stop != ROLLING_STOP:
            turn["slide"] = slide
        self.call("turns/take_turn", code=code, stop=stop, cover=slide and COVER, **turn)
        return slide

    def tell_truth(self, code):
        reading = self.call("rides/show", code=code)["secrets"]["readings"][4]
        self.call("turns/tell_last_whiff", code=code, announced=reading)


def all_at_once(players, act):
    with ThreadPoolExecutor(len(players)) as pool:
        return list(pool.map(act, players))


def check_readings(view):
    me = view["me"]
    told = {"seat": me["seat"], "announced": me["last_whiff"]}
    for turn, fruit in zip(me["turns"] + [told], view["secrets"]["durian"]["trail"]):
        steps = sum(abs(turn["seat"][axis] - fruit[axis]) for axis in ("row", "column"))
        assert turn["announced"] == max(0, 4 - steps)


with running_server():
    players = [Player(f"Player {number}") for number in range(10)]
    code = players[0].call("boarding/host")
    all_at_once(players, lambda player: player.call("boarding/board", code=code))
    for rule in ("last_whiff", "accomplice"):
        players[0].call(f"boarding/set_{rule}", code=code, is_on=True)
    players[0].call("boarding/depart", code=code)

for stop in range(4):
    with running_server():
        [last_slide] = filter(None, all_at_once(players, lambda player: player.take_turn(code, stop)))

with running_server():
    plots = [player.call("rides/show", code=code)["secrets"].get("plot") for player in players]
    assert [plot["cover"] for plot in plots if plot] == [COVER, COVER]
    all_at_once(players, lambda player: player.tell_truth(code))

with running_server():
    all_at_once(players, lambda player: player.call("turns/vote", code=code, seat=last_slide))
    views = [player.call("rides/show", code=code) for player in players]

assert sum(view["is_win"] for view in views) == 8
for view in views:
    check_readings(view)
