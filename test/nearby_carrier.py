#!/usr/bin/env python3
"""Enters 1,000 trips, 2,000 shippers, 6,000 loads and 500 pairs into the built server, and checks the list's miles and time.

Its busiest town is renamed before the sales, and respelled after them.
An argument names another of SHAPES. slow/crowded_carriers.sh runs those.
"""
import collections
import itertools
import random
import sys
import tempfile
import time

from built_server import DAYS, server

TRIPS, SHIPPERS, LOADS, PAIRS, SALES = 1000, 2000, 6000, 500, 100


def towns(name, count):
    return [f"{name} {number}, MO" for number in range(count)]


def regions(dice):
    """Fifty clusters of five towns, in which every two are paired. The trucks come home to one of them, all week."""
    clusters = [towns(f"Region {number} Town", 5) for number in range(50)]
    pairs = [pair for cluster in clusters for pair in itertools.combinations(cluster, 2)]
    lane = lambda: (dice.choice(dice.choice(clusters[1:])), dice.choice(clusters[0]), dice.choice(DAYS))
    return pairs, lane, lane


def corridor(dice, trip_towns, load_towns):
    """Every load can match every trip, on one day. At each end, each of the trips' towns is paired with each of the loads'."""
    starts, ends = towns("Start", trip_towns), towns("End", trip_towns)
    pickups, deliveries = towns("Pickup", load_towns), towns("Delivery", load_towns)
    pairs = [*itertools.product(starts, pickups), *itertools.product(ends, deliveries)]
    trip_lane = lambda: (dice.choice(starts), dice.choice(ends), "tuesday")
    return pairs, trip_lane, lambda: (dice.choice(pickups), dice.choice(deliveries), "tuesday")


def chain(dice):
    """Each town is paired with the next, so a load that's moved can move a long line of others."""
    line = towns("Link", PAIRS + 1)
    lane = lambda: (dice.choice(line), "Springfield, MO", "tuesday")
    return list(zip(line, line[1:])), lane, lane


SHAPES = {
    "regions": regions,
    "one_lane": lambda dice: corridor(dice, 1, 250),
    "many_lanes": lambda dice: corridor(dice, 250, 1),
    "mesh": lambda dice: corridor(dice, 10, 25),
    "chain": chain,
}


def enter_carrier(client, shape, busiest):
    """Returns the miles between towns, and each shipper's lanes. The first shipper has `busiest` more loads than its share."""
    dice = random.Random(1)
    pairs, trip_lane, load_lane = SHAPES[shape](dice)
    assert len(pairs) == PAIRS
    apart = {}
    for one, other in pairs:
        apart[one, other] = apart[other, one] = miles = dice.randint(1, 150)
        client.call("nearby/add", new={"towns": {"from": one, "to": other}, "miles": miles})

    def runs(lane):
        return {"route": {"from": lane[0], "to": lane[1]}, "weekdays": [lane[2]], "trailer": "dry_van"}

    for truck in range(TRIPS):
        client.call("trips/add", new=runs(trip_lane()) | {"miles": dice.randint(100, 900), "truck": str(truck)})
    ids = [client.call("shippers/add", details={"name": f"Shipper {number}"}) for number in range(SHIPPERS)]
    shippers = {shipper_id: [] for shipper_id in ids}
    for number in range(LOADS):
        shipper_id, lane = ids[0 if number < busiest else number % SHIPPERS], load_lane()
        client.call("loads/add", shipper_id=shipper_id, new=runs(lane))
        shippers[shipper_id].append(lane)
    return apart, shippers


def lane_of(lane):
    return lane["route"]["from"], lane["route"]["to"], lane["weekday"]


def most_miles(loads, trips, apart):
    """Tries every way of putting a few loads on trips. Of n loads, each only needs its n best trips."""
    def choices(start, end, day):
        found = []
        for at, ((trip_start, trip_end, trip_day), miles) in enumerate(trips):
            if day == trip_day and start != trip_end and end != trip_start:
                out = 0 if start == trip_start else apart.get((start, trip_start), miles)
                home = 0 if end == trip_end else apart.get((end, trip_end), miles)
                if out + home < miles:
                    found.append((miles - out - home, at))
        return sorted(found, reverse=True)[: len(loads)] + [(0, object())]

    plans = itertools.product(*(choices(*load) for load in loads))
    return max(sum(miles for miles, _ in plan) for plan in plans if len({at for _, at in plan}) == len(plan))


def timed(client, export, **arguments):
    """Takes the best of three, since the machine may be busy with other tests."""
    times = []
    for _ in range(3):
        started = time.monotonic()
        reply = client.call(export, **arguments)
        times.append(time.monotonic() - started)
    print(f"{export}: {min(times):.3f} s")
    return reply, min(times)


def check_list(client, apart, shippers):
    listed, seconds = timed(client, "prospects/list")
    assert seconds < 1, seconds
    trips = timed(client, "trips/list")[0]
    unsold = [(lane_of(trip["plan"]["lane"]), trip["plan"]["miles"]) for trip in trips if not trip.get("sold")]
    for prospect in listed["prospects"][::5]:
        if len(loads := shippers[prospect["id"]]) <= 3:
            assert prospect["miles"] == most_miles(loads, unsold, apart), prospect
    timed(client, "trips/one", id=trips[0]["id"])
    timed(client, "loads/list", shipper_id=next(iter(shippers)))


def sell_some(client, shippers):
    """Sells a trip to each of the last shippers that has a match, and checks that just its miles are filled."""
    filled = 0
    for shipper_id, loads in list(shippers.items())[-SALES:]:
        for listed in client.call("loads/list", shipper_id=shipper_id):
            if "open" in listed["outlook"]:
                load, trip = listed["load"], listed["outlook"]["open"]
                haul = {"route": load["lane"]["route"], "removed": trip["removed"], "still_empty": trip["miles"] - trip["removed"]}
                seen = {"trip_id": trip["id"], "load_id": load["id"], "lane": trip["lane"], "miles": trip["miles"], "haul": haul}
                client.call("sales/sell", seen=seen, terms={"agreement": "contract", "rate": 600})
                loads.remove(lane_of(load["lane"]))
                filled += trip["removed"]
                break
    timed(client, "sales/offer", trip_id=seen["trip_id"], load_id=seen["load_id"])
    assert client.call("prospects/list")["totals"]["filled"] == filled


def shorten_pairs(client, apart):
    """Takes a mile off each pair, which has every deal checked each time."""
    started = time.monotonic()
    for pair in client.call("nearby/list"):
        one, other, miles = pair["towns"]["from"], pair["towns"]["to"], max(1, pair["miles"] - 1)
        client.call("nearby/change", towns=pair["towns"], distance={"was": {"miles": pair["miles"]}, "now": {"miles": miles}})
        apart[one, other] = apart[other, one] = miles
    print(f"corrected {PAIRS} pairs in {time.monotonic() - started:.3f} s")


def correct_busiest(client, apart, shippers, new_name):
    """Corrects the town that the most loads have, and returns the miles between towns and the shippers' lanes afterward."""
    town = collections.Counter(end for loads in shippers.values() for load in loads for end in load[:2]).most_common(1)[0][0]
    name, uses = new_name(town), timed(client, "corrections/uses", town=town)[0]
    started = time.monotonic()
    assert client.call("corrections/correct", town=town, typed=name) == name
    print(f"corrected {uses} in {time.monotonic() - started:.3f} s")
    assert client.call("corrections/uses", town=name) == uses and town not in client.call("places/in_use")
    renamed = lambda parts: tuple(name if part == town else part for part in parts)
    lanes = {shipper_id: [renamed(load) for load in loads] for shipper_id, loads in shippers.items()}
    return {renamed(pair): miles for pair, miles in apart.items()}, lanes


with tempfile.TemporaryDirectory() as folder, server(folder) as client:
    shape, busiest = (sys.argv[1], int(sys.argv[2])) if sys.argv[1:] else ("regions", 0)
    apart, shippers = enter_carrier(client, shape, busiest)
    apart, shippers = correct_busiest(client, apart, shippers, lambda town: f"New {town}")
    check_list(client, apart, shippers)
    sell_some(client, shippers)
    shorten_pairs(client, apart)
    apart, shippers = correct_busiest(client, apart, shippers, lambda town: town.replace(" ", "-", 1))
    check_list(client, apart, shippers)
