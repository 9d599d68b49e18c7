// Why no placing removes more miles than all of the loads' and the trips' shares.
part of placing

proof fn collects_at_most_all(
  placements: [Placement],
  gains: [Gains],
  of_loads: [Int],
  of_trips: [Int],
) {
  require are_distinct(placements)
  require every it in placements {
    it.load < of_loads.size
      and it.trip < of_trips.size
      and gain_of(it, gains) <= of_loads[it.load] + of_trips[it.trip]
  }

  require (every share in of_loads { share >= 0 }) and (every share in of_trips { share >= 0 })
  claim miles_of(placements, gains) <= of_loads.sum() + of_trips.sum()
  decreases placements.size

  if placements.last() is some(last) {
    collects_at_most_all(
      placements[..placements.size - 1],
      gains,
      of_loads.with_item_at(last.load, 0),
      of_trips.with_item_at(last.trip, 0),
    )
  }
}
