// Which loads fit which trips. The only table that this reads is that of the nearby towns.
part proofs/matching

import ../share/lanes { Haul, Lane }
import ../share/towns { Town }
import ./auction
import ./auction { Bidder, Gains }
import ./state { Miles, Nearby, TownPair }

// A trip that hasn't been sold.
pub data OpenTrip { id: Text, lane: Lane, miles: Miles }

// A load that hasn't been sold onto a trip.
pub data FreeLoad { id: Text, lane: Lane }

// How many of a trip's empty miles a load would remove. It's 0 if the load doesn't match.
pub fn miles_removed(nearby: Nearby, load: Lane, trip: Lane, miles: Miles) -> Int {
  claim result == removable(nearby, load, trip, miles)

  // Only a load between the trip's own towns leaves the truck with no mile to run empty.
  claim 0 <= result <= miles and (result < miles or load == trip)

  if load.weekday != trip.weekday or load.trailer != trip.trailer { return 0 }
  if load.route.from == trip.route.to or load.route.to == trip.route.from { return 0 }
  to_pickup = miles_between(nearby, trip.route.from, load.route.from) else return 0
  to_home = miles_between(nearby, load.route.to, trip.route.to) else return 0
  max(0, miles - to_pickup - to_home)
}

pub fn haul(nearby: Nearby, load: Lane, trip: Lane, miles: Miles) -> Haul {
  removed = miles_removed(nearby, load, trip, miles)
  Haul { route: load.route, removed, still_empty: miles - removed }
}

fn miles_between(nearby: Nearby, one: Town, other: Town) -> Int? {
  pair = state.pair_of(one, other) else return 0
  try nearby.get(pair)
}

// The first rule in NOTES.md. The claims say this, and call none of the code that matches.
pub spec fn removable(nearby: Nearby, load: Lane, trip: Lane, miles: Int) -> Int {
  if load.weekday == trip.weekday
      and load.trailer == trip.trailer
      and load.route.from != trip.route.to
      and load.route.to != trip.route.from
      and empty_run(nearby, load.route.from, trip.route.from) is some(to_pickup)
      and empty_run(nearby, load.route.to, trip.route.to) is some(to_home)
      and to_pickup + to_home < miles {
    miles - to_pickup - to_home
  } else {
    0
  }
}

// This is none if the towns are neither the same nor paired.
pub spec fn empty_run(nearby: Nearby, one: Town, other: Town) -> Int? {
  if one < other {
    return try nearby.row(TownPair { first: one, second: other })
  }

  if other < one {
    return try nearby.row(TownPair { first: other, second: one })
  }

  0
}

pub fn matches(nearby: Nearby, load: Lane, trip: OpenTrip) -> Bool {
  claim result == (removable(nearby, load, trip.lane, trip.miles) > 0)

  miles_removed(nearby, load, trip.lane, trip.miles) > 0
}

pub type Difference = weekday | trailer | direction

// The one thing that keeps a load from matching a trip between the same or nearby towns, if there's
// just one. It never counts in the ranking, but a salesperson can ask the shipper about it.
pub fn near_miss(nearby: Nearby, load: Lane, trip: OpenTrip) -> Difference? {
  claim if result is not none { not matches(nearby, load, trip) }

  if matches(nearby, load, trip) { return none }
  if matches(nearby, Lane { ..load, weekday: trip.lane.weekday }, trip) { return :weekday }
  if matches(nearby, Lane { ..load, trailer: trip.lane.trailer }, trip) { return :trailer }
  if matches(nearby, Lane { ..load, route: load.route.reversed() }, trip) {
    :direction
  } else {
    none
  }
}

// A load and the trip that it would fill, by their positions in two lists.
pub data Pair { load: Size, trip: Size }

// Puts loads on trips, so as to remove the most empty miles. `gains` has a row for each load, and
// `bidders` has every trip, longest first.
pub fn pair_up(gains: [Gains], bidders: [Bidder]) -> List<Pair> {
  claim every pair in result { gain_of(pair, gains) > 0 }

  // No trip or load counts twice.
  claim are_distinct(result)

  // No match is left out, unless its load or its trip is used by another.
  claim leaves_no_match(result, gains)

  // No load could remove more by moving to a trip that's still free.
  claim every pair in result { is_on_its_best_trip(pair, result, gains) }

  // No other pairing removes more miles.
  claim is_unbeaten(result, gains)

  found = auction.run(gains, bidders)
  (pairs, (of_loads, of_trips)) = (found.pairs(), found.shares(bidders.size))
  if not shares_show_best(pairs, gains, of_loads, of_trips) {
    panic("the auction finds a best pairing")
  }

  prove every left: Pair {
    if gain_of(left, gains) > 0 {
      pairs.any(pair => pair.load == left.load or pair.trip == left.trip)
    }
  } by {
    has_no_room_for(left, pairs, gains)
  }

  prove every at in 0..pairs.size { is_on_its_best_trip(pairs[at], pairs, gains) } by {
    prove every trip: Size {
      if not pairs.any(pair => pair.trip == trip) {
        gain_of(Pair { load: pairs[at].load, trip }, gains) <= gain_of(pairs[at], gains)
      }
    } by {
      gains_nothing_by_moving(at, trip, pairs, gains)
    }
  }

  pairs
}

// Each load and each trip has a share of miles. If no load would remove more from any trip than
// their two shares, then no pairing removes more than all of the shares. This one removes that
// many.
fn shares_show_best(pairs: [Pair], gains: [Gains], of_loads: [Int], of_trips: [Int]) -> Bool {
  claim if result { is_pairing(pairs, gains) and is_unbeaten(pairs, gains) }
  claim if result { pairs.size < Size.max_items() }

  if of_loads.size != gains.size or of_loads.any(it => it < 0) or of_trips.any(it => it < 0) {
    return false
  }

  for load, row in gains {
    if not is_covered(row, of_loads[load], of_trips) { return false }
  }

  prove every other: List<Pair> {
    if is_pairing(other, gains) { miles_of(other, gains) <= of_loads.sum() + of_trips.sum() }
  } by {
    collects_at_most_all(other, gains, of_loads, of_trips)
  }

  pairs.all(pair => gain_of(pair, gains) > 0)
    and repeat_nothing(pairs)
    and pairs.sum(pair => gain_of(pair, gains)) == of_loads.sum() + of_trips.sum()
}

fn repeat_nothing(pairs: [Pair]) -> Bool {
  claim if result { are_distinct(pairs) and pairs.size < Size.max_items() }

  var loads = Set<Size>(), trips = Set<Size>()
  for at, pair in pairs {
    invariant loads.size == at

    if not loads.add(pair.load) or not trips.add(pair.trip) { return false }
  }

  true
}

fn is_covered(row: [u16], of_load: Int, of_trips: [Int]) -> Bool {
  claim if result {
    row.size == of_trips.size and every trip, gain in row { gain <= of_load + of_trips[trip] }
  }

  if row.size != of_trips.size { return false }
  for trip, gain in row {
    if gain > of_load + of_trips[trip] { return false }
  }

  true
}

// This is 0 if there's no such load or trip.
pub fn gain_of(pair: Pair, gains: [Gains]) -> Int {
  if gains.get(pair.load) is some(row) and row.get(pair.trip) is some(gain) { gain } else { 0 }
}

pub spec fn is_pairing(pairs: [Pair], gains: [Gains]) -> Bool {
  are_distinct(pairs) and every pair in pairs { gain_of(pair, gains) > 0 }
}

pub spec fn miles_of(pairs: [Pair], gains: [Gains]) -> Int {
  pairs.sum(pair => gain_of(pair, gains))
}

pub spec fn is_unbeaten(pairs: [Pair], gains: [Gains]) -> Bool {
  every other: List<Pair> {
    if is_pairing(other, gains) { miles_of(other, gains) <= miles_of(pairs, gains) }
  }
}

spec fn are_distinct(pairs: [Pair]) -> Bool {
  every i in 0..pairs.size {
    every j in 0..i {
      pairs[i].load != pairs[j].load and pairs[i].trip != pairs[j].trip
    }
  }
}

spec fn leaves_no_match(pairs: [Pair], gains: [Gains]) -> Bool {
  every left: Pair {
    gain_of(left, gains) == 0 or pairs.any(pair => pair.load == left.load or pair.trip == left.trip)
  }
}

spec fn is_on_its_best_trip(chosen: Pair, pairs: [Pair], gains: [Gains]) -> Bool {
  every trip: Size {
    pairs.any(pair => pair.trip == trip)
      or gain_of(Pair { load: chosen.load, trip }, gains) <= gain_of(chosen, gains)
  }
}
