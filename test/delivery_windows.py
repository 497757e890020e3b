#!/usr/bin/env python3
"""Searches large boards on which every load has a delivery window."""
import math
import random

from helpers import Server, call, fill_board, log_in_as_admin, search, wish


def office_hours(rng, opens, minutes):
    """07:00 to 17:00 on the day that a load could be delivered or the next. START is midnight."""
    arrival = opens + 60 + minutes + minutes // 660 * 600
    day = math.ceil((arrival - 17 * 60) / 1440) + rng.randrange(2)
    return day * 1440 + 7 * 60, day * 1440 + 17 * 60


def no_time_to_rest(rng, opens, minutes):
    """A window that may be posted, but that often can't be met."""
    return opens + 60 + minutes, opens + 60 + minutes + rng.randrange(240)


def search_with_windows(boss, rng, window):
    """Searches a week of loads over 200 places, all of which have delivery windows."""
    roads = fill_board(boss, rng, 200, window)
    for worked in [0, 1500, 3000, 4140]:
        for offer in search(boss, wish("p2", "p3", 7, worked), roads):
            for leg in filter(lambda leg: "load" in leg, offer["legs"]):
                load, step = call(boss, "GET", f"/loads/{leg['load']}"), leg["steps"][-1]
                assert step["activity"] == "unloading"
                assert load["delivery_opens"] <= step["starts"] <= load["delivery_closes"]


def main():
    rng = random.Random(1)
    for window in [office_hours, no_time_to_rest]:
        with Server(window.__name__):
            search_with_windows(log_in_as_admin(), rng, window)


main()
