#!/usr/bin/env python3
"""Runs the built server with a large board: searches, racing claims, a kill and long roads."""
import random
import time
from concurrent.futures import ThreadPoolExecutor

from helpers import PASSWORD, RULES, Server, after, call, fill_board, log_in_as_admin, search, wish

DRIVERS = 8


def hire(boss, name):
    member = call(None, "POST", "/join", {"name": name, "password": PASSWORD})
    call(boss, "PUT", f"/members/{member['id']}/role", {"role": "driver"})
    return member["token"]


def claim_first_free(token, sent, offers):
    for offer in offers:
        reply = call(token, "POST", "/chain", dict(sent, loads=offer["loads"]), (201, 409))
        if "error" not in reply:
            return reply
        assert reply["error"] == "load_taken"
    return None


def search_for_fresh_and_tired_drivers(driver, roads):
    for place, home, days in [("p0", "p0", 2), ("p1", "p1", 5), ("p2", "p3", 7), ("p4", "p5", 300)]:
        search(driver, wish(place, home, days), roads)
    for worked in [1500, 2000, 3000, 4140]:
        search(driver, wish("p2", "p3", 7, worked), roads)


def race_for_offers(drivers, roads):
    """Has the drivers claim from the same offers at once. Returns the chains that they get."""
    sent = wish("p6", "p6", 7)
    offers = search(drivers[0], sent, roads)
    with ThreadPoolExecutor(DRIVERS) as pool:
        chains = list(filter(None, pool.map(lambda d: claim_first_free(d, sent, offers), drivers)))
    claimed = [load for chain in chains for load in chain["loads"]]
    assert chains and len(set(claimed)) == len(claimed)
    return chains


def keep_chains_through_a_kill(server, boss, chains):
    server.kill()
    server.start()
    held = {load: chain["driver"] for chain in chains for load in chain["loads"]}
    on_board = call(boss, "GET", "/loads?status=held")["loads"]
    assert {load["id"]: load["driver"] for load in on_board} == held
    assert call(boss, "GET", "/chains")["chains"] == sorted(chains, key=lambda c: c["driver"])


def haul_long_roads(boss, rules, minutes, name, has_windows=False):
    """Searches, claims, reports and cancels on a chain whose seven roads all take about this long."""
    places = [f"{name}{i}" for i in range(8)]
    roads = {(a, b): {"from": a, "to": b, "miles": 1000, "minutes": minutes - 7 * i}
             for i, (a, b) in enumerate(zip(places, places[1:]))}
    call(boss, "POST", "/roads", {"roads": list(roads.values())})
    call(boss, "PUT", "/rest-rules", rules)
    for origin in [1, 3, 5] * 4:
        # A load can only be reported as on the truck once its pickup has opened.
        opens = -2 * 1440 if has_windows and origin == 1 else 2 * minutes * origin
        window = {"delivery_opens": after(2 * minutes * (origin + 1)),
                  "delivery_closes": after(300 * 1440)}
        call(boss, "POST", "/loads", {
            **(window if has_windows else {}),
            "origin": places[origin], "destination": places[origin + 1], "pay_cents": 900_000,
            "pickup_opens": after(opens), "pickup_closes": after(300 * 1440),
            "loading_minutes": 60, "unloading_minutes": 60,
        })

    driver, sent = hire(boss, name), wish(places[0], places[7], 300)
    offer = search(driver, sent, roads)[0]
    assert call(driver, "POST", "/chain", dict(sent, loads=offer["loads"]))["legs"] == offer["legs"]
    position = {key: sent[key] for key in ("place", "ready_at", "used_minutes")}
    report = call(driver, "POST", "/chain/delays", dict(position, last_picked_up=None))
    assert report["chain"]["legs"] == offer["legs"]
    if has_windows:
        at_dock = dict(position, place=places[2], ready_at=after(4 * minutes - 1), still_loaded=True)
        report = call(driver, "POST", "/chain/delays", dict(at_dock, last_picked_up=offer["loads"][0]))
        assert report["released"] == [] and report["chain"]["delivery_minutes_late"] == 0

    bypass = {"from": places[2], "to": places[5], "miles": 1000, "minutes": minutes}
    call(boss, "POST", "/roads", {"roads": [bypass]})
    began = time.monotonic()
    reply = call(boss, "POST", f"/loads/{offer['loads'][1]}/cancel")
    print(f"{name}: cancelled in {time.monotonic() - began:.3f} s")
    chain = reply["chain"]
    assert reply["released"] == [] and chain["picked_up"] + chain["loads"] == offer["loads"][::2]
    assert chain["miles"] == {"loaded": 2000, "empty": 3000, "total": 5000}


def haul_long_roads_under_each_rule(boss):
    hourly = dict(RULES, max_driving_between_breaks=60)
    odd = dict(hourly, max_driving_in_shift=67, max_work_in_cycle=630)
    for rules, minutes, name in [(RULES, 3840, "far"), (hourly, 14_400, "farthest"), (odd, 480, "odd")]:
        haul_long_roads(boss, rules, minutes, name)
        haul_long_roads(boss, rules, minutes, f"{name}-timed", has_windows=True)


def main():
    rng = random.Random(1)
    with Server("large") as server:
        boss = log_in_as_admin()
        roads = fill_board(boss, rng)
        drivers = [hire(boss, f"driver{i}") for i in range(DRIVERS)]
        search_for_fresh_and_tired_drivers(drivers[0], roads)
        chains = race_for_offers(drivers, roads)
        keep_chains_through_a_kill(server, boss, chains)
        haul_long_roads_under_each_rule(boss)


main()
