// Carries what matching.stet claims of positions in two lists over to the trips and loads
// themselves.
part of ranking

proof fn beats_plan(loads: [FreeLoad], trips: [OpenTrip], miles: Int, other: [Fill]) {
  require every pairs: List<Pair> {
    if matching.is_pairing(pairs, loads, trips) { matching.miles_of(pairs, trips) <= miles }
  }

  require other.size <= Size.max_items()
  require are_possible(other, loads, trips) and uses_none_twice(other)
  claim miles_of(other) <= miles

  pairs = other.map(fill => pair_for(fill, loads, trips))
  prove every at, fill in other {
    pairs[at].load < loads.size
      and pairs[at].trip < trips.size
      and loads[pairs[at].load] == FreeLoad { id: fill.load_id, lane: fill.trip.lane }
      and trips[pairs[at].trip] == fill.trip
  }
}

spec fn pair_for(fill: Fill, loads: [FreeLoad], trips: [OpenTrip]) -> Pair {
  Pair {
    load: loads.find(FreeLoad { id: fill.load_id, lane: fill.trip.lane }) else 0,
    trip: trips.find(fill.trip) else 0,
  }
}
