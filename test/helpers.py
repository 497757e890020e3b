"""What the scripts here share: the built server, a drawn board, and a search that's checked."""
import http.client
import json
import math
import os
import random
import subprocess
import time
from concurrent.futures import ThreadPoolExecutor
from datetime import datetime, timedelta, timezone

PLACES, LOADS = 300, 10_000
PASSWORD = "a long password"
START = datetime.now(timezone.utc).replace(second=0, microsecond=0) + timedelta(days=1)
RULES = {
    "max_driving_between_breaks": 480, "break_minutes": 30,
    "max_driving_in_shift": 660, "max_shift": 840, "rest_minutes": 600,
    "max_work_in_cycle": 4200, "restart_minutes": 2040,
}
FRESH = {"driving_since_break": 0, "driving_in_shift": 0, "shift": 0, "work_in_cycle": 0}


class Server:
    """The built program, on its own store. It runs for as long as a `with` block does."""

    def __init__(self, data):
        self.data = data

    def __enter__(self):
        self.start()
        return self

    def __exit__(self, failure, *_):
        try:
            if not failure:
                self.process.terminate()
                assert self.process.wait(10) == 0
        finally:
            self.kill()

    def start(self):
        settings = dict(os.environ, DATA=self.data, ADMIN_NAME="boss", ADMIN_PASSWORD=PASSWORD)
        with open("server.log", "a") as log:
            self.process = subprocess.Popen(
                [os.environ["PROGRAM"]], env=settings, stdout=subprocess.PIPE, stderr=log)
        assert self.process.stdout.readline(), "the server didn't start"

    def kill(self):
        self.process.kill()
        self.process.wait()


def call(token, method, path, body=None, allowed=(200, 201, 204)):
    connection = http.client.HTTPConnection("127.0.0.1", int(os.environ["PORT"]), timeout=60)
    headers = {"content-type": "application/json"}
    if token:
        headers["authorization"] = f"Bearer {token}"
    connection.request(method, path, None if body is None else json.dumps(body), headers)
    reply = connection.getresponse()
    text = reply.read()
    connection.close()
    assert reply.status in allowed, (method, path, reply.status, text)
    return json.loads(text) if text else None


def log_in_as_admin():
    return call(None, "POST", "/login", {"name": "boss", "password": PASSWORD})["token"]


def after(minutes):
    return (START + timedelta(minutes=minutes)).strftime("%Y-%m-%dT%H:%M:%SZ")


def post_board(boss, rows, loads):
    for first in range(0, len(rows), 5000):
        call(boss, "POST", "/roads", {"roads": rows[first:first + 5000]})
    call(boss, "PUT", "/rest-rules", RULES)
    with ThreadPoolExecutor(16) as pool:
        list(pool.map(lambda load: call(boss, "POST", "/loads", load), loads))


def fill_board(boss, rng, places=PLACES, window=None):
    """States a road between every two places, and posts a week of loads. Returns the roads."""
    spots = {f"p{i}": (rng.uniform(0, 2500), rng.uniform(0, 1200)) for i in range(places)}
    roads = {}
    for a in spots:
        for b in spots:
            if a != b:
                miles = 1 + int(1.2 * math.dist(spots[a], spots[b]))
                roads[a, b] = {"from": a, "to": b, "miles": miles, "minutes": miles * 60 // 55}

    rows, loads = list(roads.values()), []
    for road in rng.choices([row for row in rows if 100 < row["miles"] < 1500], k=LOADS):
        opens = rng.randrange(7 * 1440)
        loads.append({
            "origin": road["from"], "destination": road["to"],
            "pickup_opens": after(opens), "pickup_closes": after(opens + rng.randrange(120, 1440)),
            "loading_minutes": 60, "unloading_minutes": 60,
            "pay_cents": int(road["miles"] * rng.uniform(180, 300)),
        })
        if window:
            first, last = window(rng, opens, road["minutes"])
            loads[-1].update(delivery_opens=after(first), delivery_closes=after(last))
    post_board(boss, rows, loads)
    return roads


def wish(place, home, days, worked=0):
    return {"place": place, "ready_at": after(0), "used_minutes": dict(FRESH, work_in_cycle=worked),
            "home": home, "home_by": after(days * 1440)}


def check_offer(offer, sent, roads):
    """Checks the reply itself against the roads that were stated."""
    place, clock, miles = sent["place"], sent["ready_at"], {"loaded": 0, "empty": 0}
    for leg in offer["legs"]:
        assert leg["from"] == place
        road = {"miles": 0, "minutes": 0} if leg["to"] == place else roads[place, leg["to"]]
        driven = timedelta()
        for step in leg["steps"]:
            assert step["starts"] == clock
            clock = step["ends"]
            if step["activity"] == "driving":
                starts, ends = (datetime.fromisoformat(step[key][:-1]) for key in ("starts", "ends"))
                driven += ends - starts
        assert driven == timedelta(minutes=road["minutes"]) and leg["miles"] == road["miles"]
        miles["loaded" if "load" in leg else "empty"] += road["miles"]
        place = leg["to"]
    assert place == sent["home"] and clock == offer["home_at"] <= sent["home_by"]
    assert offer["miles"] == dict(miles, total=miles["loaded"] + miles["empty"])


def search(token, sent, roads, limit=50):
    began = time.monotonic()
    found = call(token, "POST", f"/offers?limit={limit}", sent)
    print(f"{sent['place']} to {sent['home']} by {sent['home_by']}: {len(found['offers'])} offers",
          f"in {time.monotonic() - began:.2f} s, complete: {found['is_complete']}")
    for offer in found["offers"]:
        check_offer(offer, sent, roads)
    rates = [offer["cents_per_day"] for offer in found["offers"]]
    assert rates and rates == sorted(rates, reverse=True) and found["is_complete"]
    return found["offers"]
