// Why no placing removes more miles than all of the loads' and the trips' shares.
part of placing

proof fn collects_at_most_all(
  placements: [Placement],
  gains: [Gains],
  of_loads: [Int],
  of_trips: [Int],
) {
  require are_distinct(placements)
  require every it in placements {
    it.load < of_loads.size
      and it.trip < of_trips.size
      and gain_of(it, gains) <= of_loads[it.load] + of_trips[it.trip]
  }

  require (every share in of_loads { share >= 0 }) and (every share in of_trips { share >= 0 })
  claim miles_of(placements, gains) <= of_loads.sum() + of_trips.sum()
  decreases placements.size

  if placements.last() is some(last) {
    collects_at_most_all(
      placements[..placements.size - 1],
      gains,
      of_loads.with_item_at(last.load, 0),
      of_trips.with_item_at(last.trip, 0),
    )
  }
}

// A match that could be added would beat the best placing.
proof fn has_no_room_for(left: Placement, placements: [Placement], gains: [Gains]) {
  require is_placing(placements, gains)
    and is_unbeaten(placements, gains)
    and gain_of(left, gains) > 0
  require placements.size < Size.max_items()
  claim placements.any(it => it.load == left.load or it.trip == left.trip)

  more = placements + [left]
  prove miles_of(more, gains) > miles_of(placements, gains)
  prove not is_placing(more, gains)
}

// So would moving a load to a free trip from which it removes more.
proof fn gains_nothing_by_moving(at: Int, trip: Size, placements: [Placement], gains: [Gains]) {
  require is_placing(placements, gains)
    and is_unbeaten(placements, gains)
    and 0 <= at < placements.size
  require placements.size <= Size.max_items()
  require not placements.any(it => it.trip == trip)
  claim gain_of(Placement { load: placements[at].load, trip }, gains)
    <= gain_of(placements[at], gains)

  moved = Placement { load: placements[at].load, trip }
  other = placements.with_item_at(at, moved)
  prove miles_of(other, gains)
    == miles_of(placements, gains) - gain_of(placements[at], gains) + gain_of(moved, gains)
  prove if gain_of(moved, gains) > 0 { is_placing(other, gains) }
}
