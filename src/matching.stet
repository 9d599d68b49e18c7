// Whether one load fits one trip. The only table that this reads is that of the nearby towns.
import ../share/lanes { Haul, Lane }
import ../share/towns { Town }
import ./state { Miles, Nearby, TownPair, Trip }

// A trip that loads are tried on. It's usually open, but may be a sold one, for asking who could
// fill it if it were released.
pub data TripToFill { id: Text, lane: Lane, miles: Miles }

pub fn TripToFill.new(id: Str, trip: Trip) -> TripToFill {
  TripToFill { id, lane: trip.lane, miles: trip.miles }
}

// A load that's unsold, or that such a release would free.
pub data FreeLoad { id: Text, lane: Lane }

// How many of a trip's empty miles a load would remove. It's 0 if the load doesn't match.
pub fn miles_removed(nearby: Nearby, load: Lane, trip: Lane, miles: Miles) -> Int {
  claim result == removable(nearby, load, trip, miles)

  // Only a load between the trip's own towns leaves the truck with no mile to run empty.
  claim 0 <= result <= miles and (result < miles or load == trip)

  if load.weekday != trip.weekday or load.trailer != trip.trailer { return 0 }
  if load.route.from == trip.route.to or load.route.to == trip.route.from { return 0 }
  to_pickup = miles_between(nearby, trip.route.from, load.route.from) else return 0
  to_home = miles_between(nearby, load.route.to, trip.route.to) else return 0
  max(0, miles - to_pickup - to_home)
}

pub fn haul(nearby: Nearby, load: Lane, trip: Lane, miles: Miles) -> Haul {
  removed = miles_removed(nearby, load, trip, miles)
  Haul { route: load.route, removed, still_empty: miles - removed }
}

fn miles_between(nearby: Nearby, one: Town, other: Town) -> Int? {
  pair = state.pair_of(one, other) else return 0
  try nearby.get(pair)
}

// The first rule in NOTES.md. The claims say this, and call none of the code that matches.
pub spec fn removable(nearby: Nearby, load: Lane, trip: Lane, miles: Int) -> Int {
  if load.weekday == trip.weekday
      and load.trailer == trip.trailer
      and load.route.from != trip.route.to
      and load.route.to != trip.route.from
      and empty_run(nearby, load.route.from, trip.route.from) is some(to_pickup)
      and empty_run(nearby, load.route.to, trip.route.to) is some(to_home)
      and to_pickup + to_home < miles {
    miles - to_pickup - to_home
  } else {
    0
  }
}

// This is none if the towns are neither the same nor paired.
pub spec fn empty_run(nearby: Nearby, one: Town, other: Town) -> Int? {
  if one < other {
    return try nearby.row(TownPair { first: one, second: other })
  }

  if other < one {
    return try nearby.row(TownPair { first: other, second: one })
  }

  0
}

pub fn matches(nearby: Nearby, load: Lane, trip: TripToFill) -> Bool {
  claim result == (removable(nearby, load, trip.lane, trip.miles) > 0)

  miles_removed(nearby, load, trip.lane, trip.miles) > 0
}

pub type Difference = weekday | trailer | direction

// The one thing that keeps a load from matching a trip between the same or nearby towns, if there's
// just one. It never counts in the ranking, but a salesperson can ask the shipper about it.
pub fn near_miss(nearby: Nearby, load: Lane, trip: TripToFill) -> Difference? {
  claim if result is not none { not matches(nearby, load, trip) }

  if matches(nearby, load, trip) { return none }
  if matches(nearby, Lane { ..load, weekday: trip.lane.weekday }, trip) { return :weekday }
  if matches(nearby, Lane { ..load, trailer: trip.lane.trailer }, trip) { return :trailer }
  if matches(nearby, Lane { ..load, route: load.route.reversed() }, trip) {
    :direction
  } else {
    none
  }
}
