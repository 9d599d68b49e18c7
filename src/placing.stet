// The best way of placing many loads on many trips. auction.stet searches for it, and this checks
// the answer. Neither knows of towns: they go by the miles that each load would remove from each
// trip.
part proofs/placing

import ./auction
import ./auction { Bidder, Gains }

// A load and the trip that it would fill, by their positions in two lists.
pub data Placement { load: Size, trip: Size }

// Puts loads on trips, so as to remove the most empty miles. `gains` has a row for each load, and
// `bidders` has every trip, longest first.
pub fn best(gains: [Gains], bidders: [Bidder]) -> List<Placement> {
  claim every it in result { gain_of(it, gains) > 0 }

  // No trip or load counts twice.
  claim are_distinct(result)

  // No match is left out, unless its load or its trip is used by another.
  claim leaves_no_match(result, gains)

  // No load could remove more by moving to a trip that's still free.
  claim every it in result { is_on_its_best_trip(it, result, gains) }

  // No other placing removes more miles.
  claim is_unbeaten(result, gains)

  found = auction.run(gains, bidders)
  (placements, (of_loads, of_trips)) = (found.placements(), found.shares(bidders.size))
  if not shares_show_best(placements, gains, of_loads, of_trips) {
    panic("the auction finds a best placing")
  }

  prove every left: Placement {
    if gain_of(left, gains) > 0 {
      placements.any(it => it.load == left.load or it.trip == left.trip)
    }
  } by {
    has_no_room_for(left, placements, gains)
  }

  prove every at in 0..placements.size {
    is_on_its_best_trip(placements[at], placements, gains)
  } by {
    prove every trip: Size {
      if not placements.any(it => it.trip == trip) {
        gain_of(Placement { load: placements[at].load, trip }, gains)
          <= gain_of(placements[at], gains)
      }
    } by {
      gains_nothing_by_moving(at, trip, placements, gains)
    }
  }

  placements
}

// Each load and each trip has a share of miles. If no load would remove more from any trip than
// their two shares, then no placing removes more than all of the shares. This one removes that
// many.
fn shares_show_best(
  placements: [Placement],
  gains: [Gains],
  of_loads: [Int],
  of_trips: [Int],
) -> Bool {
  claim if result {
    is_placing(placements, gains) and is_unbeaten(placements, gains)
  }

  claim if result { placements.size < Size.max_items() }

  if of_loads.size != gains.size or of_loads.any(it => it < 0) or of_trips.any(it => it < 0) {
    return false
  }

  for load, row in gains {
    if not is_covered(row, of_loads[load], of_trips) { return false }
  }

  prove every other: List<Placement> {
    if is_placing(other, gains) { miles_of(other, gains) <= of_loads.sum() + of_trips.sum() }
  } by {
    collects_at_most_all(other, gains, of_loads, of_trips)
  }

  placements.all(it => gain_of(it, gains) > 0)
    and repeat_nothing(placements)
    and placements.sum(it => gain_of(it, gains)) == of_loads.sum() + of_trips.sum()
}

fn repeat_nothing(placements: [Placement]) -> Bool {
  claim if result {
    are_distinct(placements) and placements.size < Size.max_items()
  }

  var loads = Set<Size>(), trips = Set<Size>()
  for at, it in placements {
    invariant loads.size == at

    if not loads.add(it.load) or not trips.add(it.trip) { return false }
  }

  true
}

fn is_covered(row: [u16], of_load: Int, of_trips: [Int]) -> Bool {
  claim if result {
    row.size == of_trips.size and every trip, gain in row { gain <= of_load + of_trips[trip] }
  }

  if row.size != of_trips.size { return false }
  for trip, gain in row {
    if gain > of_load + of_trips[trip] { return false }
  }

  true
}

// This is 0 if there's no such load or trip.
pub fn gain_of(it: Placement, gains: [Gains]) -> Int {
  if gains.get(it.load) is some(row) and row.get(it.trip) is some(gain) { gain } else { 0 }
}

// ## What the claims mean

pub spec fn is_placing(placements: [Placement], gains: [Gains]) -> Bool {
  are_distinct(placements) and every it in placements { gain_of(it, gains) > 0 }
}

pub spec fn miles_of(placements: [Placement], gains: [Gains]) -> Int {
  placements.sum(it => gain_of(it, gains))
}

pub spec fn is_unbeaten(placements: [Placement], gains: [Gains]) -> Bool {
  every other: List<Placement> {
    if is_placing(other, gains) { miles_of(other, gains) <= miles_of(placements, gains) }
  }
}

spec fn are_distinct(placements: [Placement]) -> Bool {
  every i in 0..placements.size {
    every j in 0..i {
      placements[i].load != placements[j].load and placements[i].trip != placements[j].trip
    }
  }
}

spec fn leaves_no_match(placements: [Placement], gains: [Gains]) -> Bool {
  every left: Placement {
    gain_of(left, gains) == 0 or placements.any(it => it.load == left.load or it.trip == left.trip)
  }
}

spec fn is_on_its_best_trip(chosen: Placement, placements: [Placement], gains: [Gains]) -> Bool {
  every trip: Size {
    placements.any(it => it.trip == trip)
      or gain_of(Placement { load: chosen.load, trip }, gains) <= gain_of(chosen, gains)
  }
}
