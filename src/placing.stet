// The best way of placing many loads on many trips. auction.stet searches for it, and this checks
// the answer. Both go only by the miles that each load would remove from each trip.
part proofs/placing

import ./auction
import ./auction { Bidder, Gains }

// A load and the trip that it would fill, by their positions in two lists.
pub data Placement { load: Size, trip: Size }

// Puts loads on trips, so as to remove the most empty miles. `gains` has a row for each load, and
// `bidders` has every trip, longest first.
pub fn best(gains: [Gains], bidders: [Bidder]) -> List<Placement> {
  claim every it in result { gain_of(it, gains) > 0 }

  // No trip or load counts twice.
  claim are_distinct(result)

  // No other placing removes more miles. So no match that could be added is left out, and no load
  // could remove more on a trip that's still free.
  claim is_unbeaten(result, gains)

  found = auction.run(gains, bidders)
  (placements, (of_loads, of_trips)) = (found.placements(), found.shares(bidders.size))
  if not shares_show_best(placements, gains, of_loads, of_trips) {
    panic("the auction finds a best placing")
  }

  placements
}

// Each load and each trip has a share of miles. If no load would remove more from any trip than
// their two shares, then no placing removes more than all of the shares. This one removes that
// many.
fn shares_show_best(
  placements: [Placement],
  gains: [Gains],
  of_loads: [Int],
  of_trips: [Int],
) -> Bool {
  claim if result {
    is_placing(placements, gains) and is_unbeaten(placements, gains)
  }

  if of_loads.size != gains.size or of_loads.any(it => it < 0) or of_trips.any(it => it < 0) {
    return false
  }

  for load, row in gains {
    if not is_covered(row, of_loads[load], of_trips) { return false }
  }

  prove every other: List<Placement> {
    if is_placing(other, gains) { miles_of(other, gains) <= of_loads.sum() + of_trips.sum() }
  } by {
    collects_at_most_all(other, gains, of_loads, of_trips)
  }

  placements.all(it => gain_of(it, gains) > 0)
    and repeat_nothing(placements)
    and placements.sum(it => gain_of(it, gains)) == of_loads.sum() + of_trips.sum()
}

fn repeat_nothing(placements: [Placement]) -> Bool {
  claim if result { are_distinct(placements) }

  var loads = Set<Size>(), trips = Set<Size>()
  for it in placements {
    if not loads.add(it.load) or not trips.add(it.trip) { return false }
  }

  true
}

fn is_covered(row: [u16], of_load: Int, of_trips: [Int]) -> Bool {
  claim if result {
    row.size == of_trips.size and every trip, gain in row { gain <= of_load + of_trips[trip] }
  }

  if row.size != of_trips.size { return false }
  for trip, gain in row {
    if gain > of_load + of_trips[trip] { return false }
  }

  true
}

// This is 0 if there's no such load or trip.
pub fn gain_of(placed: Placement, gains: [Gains]) -> Int {
  if gains.get(placed.load) is some(row) and row.get(placed.trip) is some(gain) { gain } else { 0 }
}

// ## What the claims mean

pub spec fn is_placing(placements: [Placement], gains: [Gains]) -> Bool {
  are_distinct(placements) and every it in placements { gain_of(it, gains) > 0 }
}

pub spec fn miles_of(placements: [Placement], gains: [Gains]) -> Int {
  placements.sum(it => gain_of(it, gains))
}

pub spec fn is_unbeaten(placements: [Placement], gains: [Gains]) -> Bool {
  every other: List<Placement> {
    if is_placing(other, gains) { miles_of(other, gains) <= miles_of(placements, gains) }
  }
}

spec fn are_distinct(placements: [Placement]) -> Bool {
  every i in 0..placements.size {
    every j in 0..i {
      placements[i].load != placements[j].load and placements[i].trip != placements[j].trip
    }
  }
}
