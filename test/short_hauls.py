#!/usr/bin/env python3
"""Searches large boards of short hauls that are delivered a day or two later."""
import random

from helpers import LOADS, Server, after, log_in_as_admin, post_board, search, wish


def search_short_hauls(boss, scale, days_to_deliver, ready_hour):
    """Searches a grid of 200 places, whose docks keep office hours. Returns p0's ten offers."""
    def minutes(a, b):
        return 5 * scale * (abs(a % 20 - b % 20) + abs(a // 20 - b // 20))

    roads = {(f"p{a}", f"p{b}"): {"from": f"p{a}", "to": f"p{b}",
                                  "miles": minutes(a, b), "minutes": minutes(a, b)}
             for a in range(200) for b in range(200) if a != b}
    draw, loads = random.Random(1), []
    for i in range(LOADS):
        origin, destination = draw.sample(range(200), 2)
        pickup, delivery = i % 7 * 1440, (i % 7 + days_to_deliver) * 1440
        loads.append({
            "origin": f"p{origin}", "destination": f"p{destination}",
            "pay_cents": 10_000 + minutes(origin, destination) * draw.randrange(180, 300),
            "pickup_opens": after(pickup + 7 * 60), "pickup_closes": after(pickup + 17 * 60),
            "delivery_opens": after(delivery + 7 * 60), "delivery_closes": after(delivery + 17 * 60),
            "loading_minutes": 60, "unloading_minutes": 60,
        })
    post_board(boss, list(roads.values()), loads)

    found = {}
    for place in ["p0", "p57", "p110", "p199"]:
        sent = dict(wish(place, place, 7), ready_at=after(ready_hour * 60))
        found[place] = search(boss, sent, roads, limit=10)
        assert search(boss, sent, roads, limit=1) == found[place][:1]
    search(boss, dict(wish("p110", "p110", 7, worked=3900), ready_at=after(6 * 60)), roads)
    return found["p0"]


def main():
    with Server("next_day"):
        offers = search_short_hauls(log_in_as_admin(), 1, days_to_deliver=1, ready_hour=6)
        assert offers[0]["cents_per_day"] >= 44_089 and offers[9]["cents_per_day"] >= 43_369

    with Server("two_days"):
        search_short_hauls(log_in_as_admin(), 4, days_to_deliver=2, ready_hour=18)


main()
