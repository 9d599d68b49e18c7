// Why no pairing removes more miles than all of the loads' and the trips' shares.
part of matching

proof fn collects_at_most_all(pairs: [Pair], gains: [Gains], of_loads: [Int], of_trips: [Int]) {
  require are_distinct(pairs)
  require every pair in pairs {
    pair.load < of_loads.size
      and pair.trip < of_trips.size
      and gain_of(pair, gains) <= of_loads[pair.load] + of_trips[pair.trip]
  }

  require (every share in of_loads { share >= 0 }) and (every share in of_trips { share >= 0 })
  claim miles_of(pairs, gains) <= of_loads.sum() + of_trips.sum()
  decreases pairs.size

  if pairs.last() is some(last) {
    collects_at_most_all(
      pairs[..pairs.size - 1],
      gains,
      of_loads.with_item_at(last.load, 0),
      of_trips.with_item_at(last.trip, 0),
    )
  }
}

// A match that could be added would beat the best pairing.
proof fn has_no_room_for(left: Pair, pairs: [Pair], gains: [Gains]) {
  require is_pairing(pairs, gains) and is_unbeaten(pairs, gains) and gain_of(left, gains) > 0
  require pairs.size < Size.max_items()
  claim pairs.any(pair => pair.load == left.load or pair.trip == left.trip)

  more = pairs + [left]
  prove miles_of(more, gains) > miles_of(pairs, gains)
  prove not is_pairing(more, gains)
}

// So would moving a load to a free trip from which it removes more.
proof fn gains_nothing_by_moving(at: Int, trip: Size, pairs: [Pair], gains: [Gains]) {
  require is_pairing(pairs, gains) and is_unbeaten(pairs, gains) and 0 <= at < pairs.size
  require pairs.size <= Size.max_items()
  require not pairs.any(pair => pair.trip == trip)
  claim gain_of(Pair { load: pairs[at].load, trip }, gains) <= gain_of(pairs[at], gains)

  moved = Pair { load: pairs[at].load, trip }
  other = pairs.with_item_at(at, moved)
  prove miles_of(other, gains)
    == miles_of(pairs, gains) - gain_of(pairs[at], gains) + gain_of(moved, gains)
  prove if gain_of(moved, gains) > 0 { is_pairing(other, gains) }
}
