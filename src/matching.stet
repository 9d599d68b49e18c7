// Which loads fit which trips. Nothing here reads the store.
part proofs/matching

import ../share/lanes { Haul, Lane, Route }
import ../share/towns { Town }
import ./state { Miles, Nearby, TownPair }

// A trip that hasn't been sold.
pub data OpenTrip { id: Text, lane: Lane, miles: Miles }

// A load that hasn't been sold onto a trip.
pub data FreeLoad { id: Text, lane: Lane }

// How many of a trip's empty miles a load would remove. It's 0 if the load doesn't match.
pub fn miles_removed(nearby: Nearby, load: Lane, trip: Lane, miles: Miles) -> Int {
  claim result == removable(nearby, load, trip, miles)

  // Only a load between the trip's own towns leaves the truck with no mile to run empty.
  claim 0 <= result <= miles and (result < miles or load == trip)

  if load.weekday != trip.weekday or load.trailer != trip.trailer { return 0 }
  if load.route.from == trip.route.to or load.route.to == trip.route.from { return 0 }
  to_pickup = miles_between(nearby, trip.route.from, load.route.from) else return 0
  to_home = miles_between(nearby, load.route.to, trip.route.to) else return 0
  max(0, miles - to_pickup - to_home)
}

pub fn haul(nearby: Nearby, load: Lane, trip: Lane, miles: Miles) -> Haul {
  removed = miles_removed(nearby, load, trip, miles)
  Haul { route: load.route, removed, still_empty: miles - removed }
}

fn miles_between(nearby: Nearby, one: Town, other: Town) -> Int? {
  pair = state.pair_of(one, other) else return 0
  try nearby.get(pair)
}

// The first rule in NOTES.md. The claims say this, and call none of the code that matches.
pub spec fn removable(nearby: Nearby, load: Lane, trip: Lane, miles: Int) -> Int {
  if load.weekday == trip.weekday
      and load.trailer == trip.trailer
      and load.route.from != trip.route.to
      and load.route.to != trip.route.from
      and empty_run(nearby, load.route.from, trip.route.from) is some(to_pickup)
      and empty_run(nearby, load.route.to, trip.route.to) is some(to_home)
      and to_pickup + to_home < miles {
    miles - to_pickup - to_home
  } else {
    0
  }
}

// This is none if the towns are neither the same nor paired.
pub spec fn empty_run(nearby: Nearby, one: Town, other: Town) -> Int? {
  if one < other {
    return try nearby.row(TownPair { first: one, second: other })
  }

  if other < one {
    return try nearby.row(TownPair { first: other, second: one })
  }

  0
}

pub fn matches(load: Lane, trip: Lane) -> Bool {
  claim result
    == (load.route.from == trip.route.from
      and load.route.to == trip.route.to
      and load.weekday == trip.weekday
      and load.trailer == trip.trailer)

  load == trip
}

pub type Difference = weekday | trailer | direction

// The one thing that keeps a load from matching a trip between the same towns, if there's just one.
// It never counts in the ranking, but a salesperson can ask the shipper about it.
pub fn near_miss(load: Lane, trip: Lane) -> Difference? {
  claim if result is not none { not matches(load, trip) }

  if matches(load, trip) { return none }
  if matches(Lane { ..load, weekday: trip.weekday }, trip) { return :weekday }
  if matches(Lane { ..load, trailer: trip.trailer }, trip) { return :trailer }
  way_back = Route { from: load.route.to, to: load.route.from }
  if matches(Lane { ..load, route: way_back }, trip) { :direction } else { none }
}

// A load and the trip that it would fill, by their positions in two lists.
pub data Pair { load: Size, trip: Size }

// Puts one shipper's loads on trips, so as to remove the most empty miles.
pub fn pair_up(loads: [FreeLoad], trips: [OpenTrip]) -> List<Pair> {
  claim every pair in result { is_match(pair, loads, trips) }

  // No trip or load counts twice.
  claim are_distinct(result)

  // No match is left out, unless its load or its trip is used by another.
  claim leaves_no_match(result, loads, trips)

  // No load could move to a longer trip that's still free.
  claim every pair in result { is_longest(pair.trip, loads[pair.load].lane, trips, result) }

  // No other pairing removes more miles.
  claim every other: List<Pair> {
    if is_pairing(other, loads, trips) { miles_of(other, trips) <= miles_of(result, trips) }
  }

  var pairs = List<Pair>()
  for at, load in loads {
    // Of the loads so far, all that's claimed above is true, and later pairs only use up trips.
    invariant are_distinct(pairs)
    invariant every pair in pairs { pair.load < at and is_match(pair, loads, trips) }
    invariant every pair in pairs { is_longest(pair.trip, loads[pair.load].lane, trips, pairs) }

    if longest_free(load.lane, trips, pairs) is some(trip) { pairs.push(Pair { load: at, trip }) }
  }

  prove every other: List<Pair> {
    if is_pairing(other, loads, trips) { miles_of(other, trips) <= miles_of(pairs, trips) }
  } by {
    is_best(loads, trips, pairs, other)
  }

  pairs
}

fn longest_free(load: Lane, trips: [OpenTrip], pairs: [Pair]) -> Size? {
  claim if result is some(best) {
    best < trips.size
      and is_free_match(load, trips, best, pairs)
      and is_longest(best, load, trips, pairs)
  } else {
    every trip in 0..trips.size { not is_free_match(load, trips, trip, pairs) }
  }

  var longest: Size? = none
  for at, trip in trips {
    if not is_free_match(load, trips, at, pairs) { continue }
    if longest is some(best) and trips[best].miles >= trip.miles { continue }
    longest = at
  }

  longest
}

fn is_free_match(load: Lane, trips: [OpenTrip], trip: Size, pairs: [Pair]) -> Bool {
  require trip < trips.size

  matches(load, trips[trip].lane) and not pairs.any(pair => pair.trip == trip)
}

pub spec fn is_pairing(pairs: [Pair], loads: [FreeLoad], trips: [OpenTrip]) -> Bool {
  are_distinct(pairs) and every pair in pairs { is_match(pair, loads, trips) }
}

pub spec fn miles_of(pairs: [Pair], trips: [OpenTrip]) -> Int {
  pairs.sum(pair => trips.get(pair.trip)?.miles else 0)
}

spec fn leaves_no_match(pairs: [Pair], loads: [FreeLoad], trips: [OpenTrip]) -> Bool {
  every load in 0..loads.size {
    every trip in 0..trips.size {
      not matches(loads[load].lane, trips[trip].lane)
        or pairs.any(pair => pair.load == load or pair.trip == trip)
    }
  }
}

spec fn is_match(pair: Pair, loads: [FreeLoad], trips: [OpenTrip]) -> Bool {
  pair.load < loads.size
    and pair.trip < trips.size
    and matches(loads[pair.load].lane, trips[pair.trip].lane)
}

spec fn are_distinct(pairs: [Pair]) -> Bool {
  every i in 0..pairs.size {
    every j in 0..i {
      pairs[i].load != pairs[j].load and pairs[i].trip != pairs[j].trip
    }
  }
}

spec fn is_longest(chosen: Size, load: Lane, trips: [OpenTrip], pairs: [Pair]) -> Bool {
  chosen < trips.size and every trip in 0..trips.size {
    not is_free_match(load, trips, trip, pairs) or trips[trip].miles <= trips[chosen].miles
  }
}
