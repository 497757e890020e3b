#!/usr/bin/env python3
"""Runs the built server with large boards: searches, racing claims, a kill, long roads and windows."""
import http.client
import json
import math
import os
import random
import subprocess
import time
from concurrent.futures import ThreadPoolExecutor
from datetime import datetime, timedelta, timezone

PLACES, LOADS, DRIVERS = 300, 10_000, 8
PASSWORD = "a long password"
START = datetime.now(timezone.utc).replace(second=0, microsecond=0) + timedelta(days=1)
RULES = {
    "max_driving_between_breaks": 480, "break_minutes": 30,
    "max_driving_in_shift": 660, "max_shift": 840, "rest_minutes": 600,
    "max_work_in_cycle": 4200, "restart_minutes": 2040,
}
FRESH = {"driving_since_break": 0, "driving_in_shift": 0, "shift": 0, "work_in_cycle": 0}


class Server:
    """The built program, on its own store. It runs for as long as a `with` block does."""

    def __init__(self, data):
        self.data = data

    def __enter__(self):
        self.start()
        return self

    def __exit__(self, failure, *_):
        try:
            if not failure:
                self.process.terminate()
                assert self.process.wait(10) == 0
        finally:
            self.kill()

    def start(self):
        settings = dict(os.environ, DATA=self.data, ADMIN_NAME="boss", ADMIN_PASSWORD=PASSWORD)
        with open("server.log", "a") as log:
            self.process = subprocess.Popen(
                [os.environ["PROGRAM"]], env=settings, stdout=subprocess.PIPE, stderr=log)
        assert self.process.stdout.readline(), "the server didn't start"

    def kill(self):
        self.process.kill()
        self.process.wait()


def call(token, method, path, body=None, allowed=(200, 201, 204)):
    connection = http.client.HTTPConnection("127.0.0.1", int(os.environ["PORT"]), timeout=60)
    headers = {"content-type": "application/json"}
    if token:
        headers["authorization"] = f"Bearer {token}"
    connection.request(method, path, None if body is None else json.dumps(body), headers)
    reply = connection.getresponse()
    text = reply.read()
    connection.close()
    assert reply.status in allowed, (method, path, reply.status, text)
    return json.loads(text) if text else None


def log_in_as_admin():
    return call(None, "POST", "/login", {"name": "boss", "password": PASSWORD})["token"]


def after(minutes):
    return (START + timedelta(minutes=minutes)).strftime("%Y-%m-%dT%H:%M:%SZ")


def office_hours(rng, opens, minutes):
    """07:00 to 17:00 on the day that a load could be delivered or the next. START is midnight."""
    arrival = opens + 60 + minutes + minutes // 660 * 600
    day = math.ceil((arrival - 17 * 60) / 1440) + rng.randrange(2)
    return day * 1440 + 7 * 60, day * 1440 + 17 * 60


def no_time_to_rest(rng, opens, minutes):
    """A window that may be posted, but that often can't be met."""
    return opens + 60 + minutes, opens + 60 + minutes + rng.randrange(240)


def post_board(boss, rows, loads):
    for first in range(0, len(rows), 5000):
        call(boss, "POST", "/roads", {"roads": rows[first:first + 5000]})
    call(boss, "PUT", "/rest-rules", RULES)
    with ThreadPoolExecutor(16) as pool:
        list(pool.map(lambda load: call(boss, "POST", "/loads", load), loads))


def fill_board(boss, rng, places=PLACES, window=None):
    """States a road between every two places, and posts a week of loads. Returns the roads."""
    spots = {f"p{i}": (rng.uniform(0, 2500), rng.uniform(0, 1200)) for i in range(places)}
    roads = {}
    for a in spots:
        for b in spots:
            if a != b:
                miles = 1 + int(1.2 * math.dist(spots[a], spots[b]))
                roads[a, b] = {"from": a, "to": b, "miles": miles, "minutes": miles * 60 // 55}

    rows, loads = list(roads.values()), []
    for road in rng.choices([row for row in rows if 100 < row["miles"] < 1500], k=LOADS):
        opens = rng.randrange(7 * 1440)
        loads.append({
            "origin": road["from"], "destination": road["to"],
            "pickup_opens": after(opens), "pickup_closes": after(opens + rng.randrange(120, 1440)),
            "loading_minutes": 60, "unloading_minutes": 60,
            "pay_cents": int(road["miles"] * rng.uniform(180, 300)),
        })
        if window:
            first, last = window(rng, opens, road["minutes"])
            loads[-1].update(delivery_opens=after(first), delivery_closes=after(last))
    post_board(boss, rows, loads)
    return roads


def wish(place, home, days, worked=0):
    return {"place": place, "ready_at": after(0), "used_minutes": dict(FRESH, work_in_cycle=worked),
            "home": home, "home_by": after(days * 1440)}


def check_offer(offer, sent, roads):
    """Checks the reply itself against the roads that were stated."""
    place, clock, miles = sent["place"], sent["ready_at"], {"loaded": 0, "empty": 0}
    for leg in offer["legs"]:
        assert leg["from"] == place
        road = {"miles": 0, "minutes": 0} if leg["to"] == place else roads[place, leg["to"]]
        driven = timedelta()
        for step in leg["steps"]:
            assert step["starts"] == clock
            clock = step["ends"]
            if step["activity"] == "driving":
                starts, ends = (datetime.fromisoformat(step[key][:-1]) for key in ("starts", "ends"))
                driven += ends - starts
        assert driven == timedelta(minutes=road["minutes"]) and leg["miles"] == road["miles"]
        miles["loaded" if "load" in leg else "empty"] += road["miles"]
        place = leg["to"]
    assert place == sent["home"] and clock == offer["home_at"] <= sent["home_by"]
    assert offer["miles"] == dict(miles, total=miles["loaded"] + miles["empty"])


def search(token, sent, roads, limit=50):
    began = time.monotonic()
    found = call(token, "POST", f"/offers?limit={limit}", sent)
    print(f"{sent['place']} to {sent['home']} by {sent['home_by']}: {len(found['offers'])} offers",
          f"in {time.monotonic() - began:.2f} s, complete: {found['is_complete']}")
    for offer in found["offers"]:
        check_offer(offer, sent, roads)
    rates = [offer["cents_per_day"] for offer in found["offers"]]
    assert rates and rates == sorted(rates, reverse=True) and found["is_complete"]
    return found["offers"]


def hire(boss, name):
    member = call(None, "POST", "/join", {"name": name, "password": PASSWORD})
    call(boss, "PUT", f"/members/{member['id']}/role", {"role": "driver"})
    return member["token"]


def claim_first_free(token, sent, offers):
    for offer in offers:
        reply = call(token, "POST", "/chain", dict(sent, loads=offer["loads"]), (201, 409))
        if "error" not in reply:
            return reply
        assert reply["error"] == "load_taken"
    return None


def search_for_fresh_and_tired_drivers(driver, roads):
    for place, home, days in [("p0", "p0", 2), ("p1", "p1", 5), ("p2", "p3", 7), ("p4", "p5", 300)]:
        search(driver, wish(place, home, days), roads)
    for worked in [1500, 2000, 3000, 4140]:
        search(driver, wish("p2", "p3", 7, worked), roads)


def race_for_offers(drivers, roads):
    """Has the drivers claim from the same offers at once. Returns the chains that they get."""
    sent = wish("p6", "p6", 7)
    offers = search(drivers[0], sent, roads)
    with ThreadPoolExecutor(DRIVERS) as pool:
        chains = list(filter(None, pool.map(lambda d: claim_first_free(d, sent, offers), drivers)))
    claimed = [load for chain in chains for load in chain["loads"]]
    assert chains and len(set(claimed)) == len(claimed)
    return chains


def keep_chains_through_a_kill(server, boss, chains):
    server.kill()
    server.start()
    held = {load: chain["driver"] for chain in chains for load in chain["loads"]}
    on_board = call(boss, "GET", "/loads?status=held")["loads"]
    assert {load["id"]: load["driver"] for load in on_board} == held
    assert call(boss, "GET", "/chains")["chains"] == sorted(chains, key=lambda c: c["driver"])


def search_with_windows(boss, rng, window):
    """Searches a week of loads over 200 places, all of which have delivery windows."""
    roads = fill_board(boss, rng, 200, window)
    for worked in [0, 1500, 3000, 4140]:
        for offer in search(boss, wish("p2", "p3", 7, worked), roads):
            for leg in filter(lambda leg: "load" in leg, offer["legs"]):
                load, step = call(boss, "GET", f"/loads/{leg['load']}"), leg["steps"][-1]
                assert step["activity"] == "unloading"
                assert load["delivery_opens"] <= step["starts"] <= load["delivery_closes"]


def search_short_hauls(boss, scale, days_to_deliver, ready_hour):
    """Searches a grid of 200 places, whose docks keep office hours. Returns p0's ten offers."""
    def minutes(a, b):
        return 5 * scale * (abs(a % 20 - b % 20) + abs(a // 20 - b // 20))

    roads = {(f"p{a}", f"p{b}"): {"from": f"p{a}", "to": f"p{b}",
                                  "miles": minutes(a, b), "minutes": minutes(a, b)}
             for a in range(200) for b in range(200) if a != b}
    draw, loads = random.Random(1), []
    for i in range(LOADS):
        origin, destination = draw.sample(range(200), 2)
        pickup, delivery = i % 7 * 1440, (i % 7 + days_to_deliver) * 1440
        loads.append({
            "origin": f"p{origin}", "destination": f"p{destination}",
            "pay_cents": 10_000 + minutes(origin, destination) * draw.randrange(180, 300),
            "pickup_opens": after(pickup + 7 * 60), "pickup_closes": after(pickup + 17 * 60),
            "delivery_opens": after(delivery + 7 * 60), "delivery_closes": after(delivery + 17 * 60),
            "loading_minutes": 60, "unloading_minutes": 60,
        })
    post_board(boss, list(roads.values()), loads)

    found = {}
    for place in ["p0", "p57", "p110", "p199"]:
        sent = dict(wish(place, place, 7), ready_at=after(ready_hour * 60))
        found[place] = search(boss, sent, roads, limit=10)
        assert search(boss, sent, roads, limit=1) == found[place][:1]
    search(boss, dict(wish("p110", "p110", 7, worked=3900), ready_at=after(6 * 60)), roads)
    return found["p0"]


def haul_long_roads(boss, rules, minutes, name, has_windows=False):
    """Searches, claims, reports and cancels on a chain whose seven roads all take about this long."""
    places = [f"{name}{i}" for i in range(8)]
    roads = {(a, b): {"from": a, "to": b, "miles": 1000, "minutes": minutes - 7 * i}
             for i, (a, b) in enumerate(zip(places, places[1:]))}
    call(boss, "POST", "/roads", {"roads": list(roads.values())})
    call(boss, "PUT", "/rest-rules", rules)
    for origin in [1, 3, 5] * 4:
        # A load can only be reported as on the truck once its pickup has opened.
        opens = -2 * 1440 if has_windows and origin == 1 else 2 * minutes * origin
        window = {"delivery_opens": after(2 * minutes * (origin + 1)),
                  "delivery_closes": after(300 * 1440)}
        call(boss, "POST", "/loads", {
            **(window if has_windows else {}),
            "origin": places[origin], "destination": places[origin + 1], "pay_cents": 900_000,
            "pickup_opens": after(opens), "pickup_closes": after(300 * 1440),
            "loading_minutes": 60, "unloading_minutes": 60,
        })

    driver, sent = hire(boss, name), wish(places[0], places[7], 300)
    offer = search(driver, sent, roads)[0]
    assert call(driver, "POST", "/chain", dict(sent, loads=offer["loads"]))["legs"] == offer["legs"]
    position = {key: sent[key] for key in ("place", "ready_at", "used_minutes")}
    report = call(driver, "POST", "/chain/delays", dict(position, last_picked_up=None))
    assert report["chain"]["legs"] == offer["legs"]
    if has_windows:
        at_dock = dict(position, place=places[2], ready_at=after(4 * minutes - 1), still_loaded=True)
        report = call(driver, "POST", "/chain/delays", dict(at_dock, last_picked_up=offer["loads"][0]))
        assert report["released"] == [] and report["chain"]["delivery_minutes_late"] == 0

    bypass = {"from": places[2], "to": places[5], "miles": 1000, "minutes": minutes}
    call(boss, "POST", "/roads", {"roads": [bypass]})
    began = time.monotonic()
    reply = call(boss, "POST", f"/loads/{offer['loads'][1]}/cancel")
    print(f"{name}: cancelled in {time.monotonic() - began:.3f} s")
    chain = reply["chain"]
    assert reply["released"] == [] and chain["picked_up"] + chain["loads"] == offer["loads"][::2]
    assert chain["miles"] == {"loaded": 2000, "empty": 3000, "total": 5000}


def haul_long_roads_under_each_rule(boss):
    hourly = dict(RULES, max_driving_between_breaks=60)
    odd = dict(hourly, max_driving_in_shift=67, max_work_in_cycle=630)
    for rules, minutes, name in [(RULES, 3840, "far"), (hourly, 14_400, "farthest"), (odd, 480, "odd")]:
        haul_long_roads(boss, rules, minutes, name)
        haul_long_roads(boss, rules, minutes, f"{name}-timed", has_windows=True)


def main():
    rng = random.Random(1)
    with Server("large") as server:
        boss = log_in_as_admin()
        roads = fill_board(boss, rng)
        drivers = [hire(boss, f"driver{i}") for i in range(DRIVERS)]
        search_for_fresh_and_tired_drivers(drivers[0], roads)
        chains = race_for_offers(drivers, roads)
        keep_chains_through_a_kill(server, boss, chains)
        haul_long_roads_under_each_rule(boss)

    for window in [office_hours, no_time_to_rest]:
        with Server(window.__name__):
            search_with_windows(log_in_as_admin(), rng, window)

    with Server("next_day"):
        offers = search_short_hauls(log_in_as_admin(), 1, days_to_deliver=1, ready_hour=6)
        assert offers[0]["cents_per_day"] >= 44_089 and offers[9]["cents_per_day"] >= 43_369

    with Server("two_days"):
        search_short_hauls(log_in_as_admin(), 4, days_to_deliver=2, ready_hour=18)


if __name__ == "__main__":
    main()
