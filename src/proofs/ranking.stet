// Carries what matching.stet claims of positions in two lists over to the trips and loads
// themselves.
part of ranking

proof fn beats_plan(
  loads: [FreeLoad],
  trips: [OpenTrip],
  nearby: Nearby,
  gains: [List<u16>],
  best: [Pair],
  other: [Fill],
) {
  require gains.size == loads.size
  require every at, row in gains { board.are_gains_of(row, loads[at].lane, trips, nearby) }
  require matching.is_unbeaten(best, gains)
  require other.size <= Size.max_items()
  require are_possible(other, loads, trips, nearby) and uses_none_twice(other)
  claim miles_of(other) <= matching.miles_of(best, gains)

  pairs = other.map(fill => pair_for(fill, loads, trips))
  prove every at, fill in other {
    pairs[at].load < loads.size
      and pairs[at].trip < trips.size
      and loads[pairs[at].load] == fill.load
      and trips[pairs[at].trip] == fill.trip
  }
}

spec fn pair_for(fill: Fill, loads: [FreeLoad], trips: [OpenTrip]) -> Pair {
  Pair { load: loads.find(fill.load) else 0, trip: trips.find(fill.trip) else 0 }
}
