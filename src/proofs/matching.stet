// Why no pairing removes more miles than one that can't be bettered by adding or moving one load.
//
// Share out each trip's miles. Its load gets as many as the longest trip that's left free in its
// lane, and the trip keeps the rest. No pairing can collect more than all the shares, and this one
// collects them all, since a load or a trip that it leaves out has a share of 0.
part of matching

proof fn is_best(loads: [FreeLoad], trips: [OpenTrip], pairs: [Pair], other: [Pair]) {
  require is_pairing(pairs, loads, trips) and is_pairing(other, loads, trips)
  require leaves_no_match(pairs, loads, trips)
  require every pair in pairs { is_longest(pair.trip, loads[pair.load].lane, trips, pairs) }
  claim miles_of(other, trips) <= miles_of(pairs, trips)

  of_loads = loads.map(load => longest_left(load.lane, trips, pairs, trips.size))
  of_trips =
    trips.map(trip => max(0, trip.miles - longest_left(trip.lane, trips, pairs, trips.size)))
  collects_at_most_all(other, trips, of_loads, of_trips)
  collects_all(pairs, trips, of_loads, of_trips)
}

// The miles of the longest free trip in this lane, among the first `count`, or 0 if there's none.
spec fn longest_left(lane: Lane, trips: [OpenTrip], pairs: [Pair], count: Int) -> Int {
  require 0 <= count <= trips.size
  claim result >= 0
  claim every at in 0..count {
    if is_free_match(lane, trips, at, pairs) { trips[at].miles <= result }
  }

  claim result == 0 or any at in 0..count {
    is_free_match(lane, trips, at, pairs) and trips[at].miles == result
  }

  if count == 0 { return 0 }
  earlier = longest_left(lane, trips, pairs, count - 1)
  if is_free_match(lane, trips, count - 1, pairs) {
    max(earlier, trips[count - 1].miles)
  } else {
    earlier
  }
}

proof fn collects_at_most_all(pairs: [Pair], trips: [OpenTrip], of_loads: [Int], of_trips: [Int]) {
  require are_distinct(pairs) and of_trips.size == trips.size
  require every pair in pairs {
    pair.load < of_loads.size
      and pair.trip < trips.size
      and trips[pair.trip].miles <= of_loads[pair.load] + of_trips[pair.trip]
  }

  require (every share in of_loads { share >= 0 }) and (every share in of_trips { share >= 0 })
  claim miles_of(pairs, trips) <= of_loads.sum() + of_trips.sum()
  decreases pairs.size

  if pairs.last() is some(last) {
    collects_at_most_all(
      pairs[..pairs.size - 1],
      trips,
      of_loads.with_item_at(last.load, 0),
      of_trips.with_item_at(last.trip, 0),
    )
  }
}

proof fn collects_all(pairs: [Pair], trips: [OpenTrip], of_loads: [Int], of_trips: [Int]) {
  require are_distinct(pairs) and of_trips.size == trips.size
  require every pair in pairs {
    pair.load < of_loads.size
      and pair.trip < trips.size
      and trips[pair.trip].miles == of_loads[pair.load] + of_trips[pair.trip]
  }

  require every at in 0..of_loads.size { of_loads[at] == 0 or pairs.any(pair => pair.load == at) }
  require every at in 0..of_trips.size { of_trips[at] == 0 or pairs.any(pair => pair.trip == at) }
  claim miles_of(pairs, trips) == of_loads.sum() + of_trips.sum()
  decreases pairs.size

  if pairs.last() is some(last) {
    collects_all(
      pairs[..pairs.size - 1],
      trips,
      of_loads.with_item_at(last.load, 0),
      of_trips.with_item_at(last.trip, 0),
    )
  }
}
