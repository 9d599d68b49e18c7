#!/usr/bin/env python3
"""Enters 400 trips, 1,000 shippers and 4,000 loads into the built server, and checks three things.

1. The prospect list is right before and after sales, and after a restart.
2. When the shippers' salesperson becomes a dispatcher, a manager gets the call that's due to each.
3. Each change of a sold trip's truck is in the history.

nearby_carrier.py has the largest carrier.
"""
import collections
import datetime
import random
import tempfile
import time

from built_server import DAYS, MANAGER, Client, server

TRUCKS, SHIPPERS, LANES_EACH, SALES = 200, 1000, 2, 100
SUCCESSOR = {"email": "successor@example.com", "password": "a-password"}


def some_runs(dice):
    """Returns one route and trailer on two days, as the server takes them and as the lanes that they make."""
    town, trailer, days = f"Town {dice.randrange(60)}, TN", dice.choice(["dry_van", "reefer"]), dice.sample(DAYS, 2)
    runs = {"route": {"from": town, "to": "Springfield, MO"}, "weekdays": days, "trailer": trailer}
    return runs, [(town, trailer, day) for day in days]


def enter_carrier(client):
    """Returns the miles of the trips in each lane, and how many loads each shipper has in each."""
    dice = random.Random(1)
    trips = collections.defaultdict(list)
    for truck in range(TRUCKS):
        runs, lanes = some_runs(dice)
        miles = dice.randint(100, 900)
        client.call("trips/add", new=runs | {"miles": miles, "truck": str(truck)})
        for lane in lanes:
            trips[lane].append(miles)

    shippers = {}
    for number in range(SHIPPERS):
        shipper_id = client.call("shippers/add", details={"name": f"Shipper {number}"})
        loads = collections.Counter()
        for _ in range(LANES_EACH):
            runs, lanes = some_runs(dice)
            client.call("loads/add", shipper_id=shipper_id, new=runs)
            loads.update(lanes)
        shippers[shipper_id] = loads
    return trips, shippers


def sell_some(client, trips, shippers):
    """Sells a trip to each of the first shippers that still has a match."""
    for shipper_id, loads in list(shippers.items())[:SALES]:
        for listed in client.call("loads/list", shipper_id=shipper_id):
            if "open" in listed["outlook"]:
                load, trip = listed["load"], listed["outlook"]["open"]
                offer = client.call("sales/offer", trip_id=trip["id"], load_id=load["id"])["offer"]
                client.call("sales/sell", seen=offer, terms={"agreement": "contract", "rate": 600})
                lane = (load["lane"]["route"]["from"], load["lane"]["trailer"], load["lane"]["weekday"])
                trips[lane].remove(trip["miles"])
                loads[lane] -= 1
                break


def check_list(client, trips, shippers):
    expected = {
        shipper_id: sum(sum(sorted(trips[lane], reverse=True)[:count]) for lane, count in loads.items())
        for shipper_id, loads in shippers.items()
    }
    started = time.monotonic()
    prospects = client.call("prospects/list")["prospects"]
    print(f"ranked {len(prospects)} shippers in {time.monotonic() - started:.3f} s")
    assert {prospect["id"]: prospect["miles"] for prospect in prospects} == expected
    assert [prospect["miles"] for prospect in prospects] == sorted(expected.values(), reverse=True)


def check_calls_left_behind(leaver, successor, shippers):
    """Plans a call to each shipper for today, and makes their salesperson a dispatcher."""
    for shipper_id in shippers:
        report = {"outcome": "spoke", "next_call": datetime.date.today().isoformat()}
        leaver.call("phone_calls/log", shipper_id=shipper_id, report=report)
    assert successor.call("shippers/to_call") == []
    (leaver_id,) = (person["id"] for person in successor.call("people/list") if person["email"] == MANAGER["email"])
    successor.call("people/set_role", id=leaver_id, role="dispatcher")
    started = time.monotonic()
    due = successor.call("shippers/to_call")
    print(f"listed {len(due)} due calls in {time.monotonic() - started:.3f} s")
    assert sorted(shipper["id"] for shipper in due) == sorted(shippers)


def check_swaps(dispatcher):
    for trip in dispatcher.call("trips/list"):
        if trip.get("sold"):
            plan, truck = trip["plan"], "T" + trip["plan"]["truck"]
            dispatcher.call("trips/change", id=trip["id"], plan={"was": plan, "now": plan | {"truck": truck}})
            swap, _sale = dispatcher.call("history/of_trip", trip_id=trip["id"])
            assert swap["what"] == {"truck_changed": [plan["truck"], truck]}, swap


with tempfile.TemporaryDirectory() as folder:
    with server(folder) as client:
        trips, shippers = enter_carrier(client)
        check_list(client, trips, shippers)
        sell_some(client, trips, shippers)
        assert sum(map(len, trips.values())) < 2 * TRUCKS - SALES / 2
        check_list(client, trips, shippers)
    with server(folder) as client:
        check_list(client, trips, shippers)
    with server(folder, SUCCESSOR) as successor:
        check_calls_left_behind(Client(MANAGER), successor, shippers)
        check_swaps(Client(MANAGER))
