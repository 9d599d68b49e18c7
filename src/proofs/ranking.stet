// Carries what placing.stet claims of positions in two lists over to the trips and loads
// themselves.
part of ranking

proof fn beats_plan(
  loads: [FreeLoad],
  trips: [TripToFill],
  nearby: Nearby,
  gains: [List<u16>],
  best: [Placement],
  other: [Fill],
) {
  require gains.size == loads.size
  require every at, row in gains { board.are_gains_of(row, loads[at].lane, trips, nearby) }
  require placing.is_unbeaten(best, gains)
  require other.size <= Size.max_items()
  require are_possible(other, loads, trips, nearby) and uses_none_twice(other)
  claim miles_of(other) <= placing.miles_of(best, gains)

  placements = other.map(fill => placement_for(fill, loads, trips))
  prove every at, fill in other {
    placements[at].load < loads.size
      and placements[at].trip < trips.size
      and loads[placements[at].load] == fill.load
      and trips[placements[at].trip] == fill.trip
  }
}

spec fn placement_for(fill: Fill, loads: [FreeLoad], trips: [TripToFill]) -> Placement {
  Placement { load: loads.find(fill.load) else 0, trip: trips.find(fill.trip) else 0 }
}
