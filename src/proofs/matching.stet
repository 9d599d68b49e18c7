// Why no pairing removes more miles than all of the loads' and the trips' shares.
part of matching

proof fn collects_at_most_all(pairs: [Pair], gains: [Gains], of_loads: [Int], of_trips: [Int]) {
  require are_distinct(pairs)
  require every pair in pairs {
    pair.load < of_loads.size
      and pair.trip < of_trips.size
      and gain_of(pair, gains) <= of_loads[pair.load] + of_trips[pair.trip]
  }

  require (every share in of_loads { share >= 0 }) and (every share in of_trips { share >= 0 })
  claim miles_of(pairs, gains) <= of_loads.sum() + of_trips.sum()
  decreases pairs.size

  if pairs.last() is some(last) {
    collects_at_most_all(
      pairs[..pairs.size - 1],
      gains,
      of_loads.with_item_at(last.load, 0),
      of_trips.with_item_at(last.trip, 0),
    )
  }
}
