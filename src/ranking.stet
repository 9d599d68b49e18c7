// Puts shippers in order of the empty miles that they would remove.
part proofs/ranking

import ../share/lanes { Weekday }
import ./board
import ./board { Board }
import ./matching
import ./matching { FreeLoad, TripToFill }
import ./placing
import ./placing { Placement }
import ./state { Nearby }

pub data Candidate { shipper_id: Text, loads: List<FreeLoad> }

// What's for sale, and who might buy it.
pub data Market { trips: List<TripToFill>, candidates: List<Candidate>, nearby: Nearby }

// `miles` is how many the load would remove from the trip.
pub data Fill { load: FreeLoad, trip: TripToFill, miles: Int }

// Each shipper is scored as if it were the next to sign, so rivals all count the same open trip.
pub data Standing { shipper_id: Text, fills: List<Fill>, miles: Int }

pub fn standing(candidate: Candidate, open: Board) -> Standing {
  claim is_standing_of(result, candidate, open.trips, open.nearby)

  (loads, trips) = (candidate.loads, open.trips)
  gains = open.gains(loads)
  placements = placing.best(gains, open.bidders)
  fills = placements.map(it => Fill {
    load: loads[it.load],
    trip: trips[it.trip],
    miles: placing.gain_of(it, gains),
  })

  miles = fills.sum(fill => fill.miles)
  prove every other: List<Fill> {
    if are_possible(other, loads, trips, open.nearby) and uses_none_twice(other) {
      miles_of(other) <= miles
    }
  } by {
    beats_plan(loads, trips, open.nearby, gains, placements, other)
  }

  Standing { shipper_id: candidate.shipper_id, fills, miles }
}

// Its miles are those of its fills, and no other way to fill these trips with its loads has more.
pub spec fn is_standing_of(
  it: Standing,
  candidate: Candidate,
  trips: [TripToFill],
  nearby: Nearby,
) -> Bool {
  opaque

  it.shipper_id == candidate.shipper_id
    and it.miles == miles_of(it.fills)
    and are_possible(it.fills, candidate.loads, trips, nearby)
    and (if candidate.loads.all_distinct(load => load.id) and trips.all_distinct(trip => trip.id) {
      uses_none_twice(it.fills)
    })
    and every other: List<Fill> {
      if are_possible(other, candidate.loads, trips, nearby) and uses_none_twice(other) {
        miles_of(other) <= it.miles
      }
    }
}

pub spec fn are_possible(
  fills: [Fill],
  loads: [FreeLoad],
  trips: [TripToFill],
  nearby: Nearby,
) -> Bool {
  every fill in fills {
    trips.has(fill.trip) and loads.has(fill.load) and is_match(fill, nearby)
  }
}

// Whether its load matches its trip, and would remove just those miles.
pub spec fn is_match(fill: Fill, nearby: Nearby) -> Bool {
  fill.miles > 0
    and fill.miles == matching.removable(nearby, fill.load.lane, fill.trip.lane, fill.trip.miles)
}

pub spec fn uses_none_twice(fills: [Fill]) -> Bool {
  fills.all_distinct(fill => fill.load.id) and fills.all_distinct(fill => fill.trip.id)
}

pub spec fn miles_of(fills: [Fill]) -> Int { fills.sum(fill => fill.miles) }

// Gives every candidate, with the most miles first.
pub fn Market.ranking(self) -> List<Standing> {
  claim is_permutation(result.map(it => it.shipper_id), @candidates.map(it => it.shipper_id))
  claim every it in result {
    any candidate in @candidates { is_standing_of(it, candidate, @trips, @nearby) }
  }

  claim every i in 1..result.size { result[i - 1].miles >= result[i].miles }

  open = Board(@trips, @nearby)
  standings = @candidates.map(candidate => standing(candidate, open))
  prove standings.map(it => it.shipper_id) == @candidates.map(it => it.shipper_id)
  standings.sorted_by(it => -it.miles)
}

// Shippers with equal miles share a place, and one that would remove none has no place.
pub fn place_of(miles: Int, ranking: [Standing]) -> Int? {
  if miles == 0 { none } else { 1 + ranking.count(other => other.miles > miles) }
}

// The most miles that all of the candidates could remove between them. No load competes with one of
// another day, and taking each day by itself needs far less memory.
pub fn Market.reachable_miles(self) -> Int {
  Weekday.all.sum(day => {
    loads = @candidates.flat_map(it => it.loads.filter(load => load.lane.weekday == day))
    open = Board(@trips.filter(trip => trip.lane.weekday == day), @nearby)
    standing(Candidate { shipper_id: "", loads }, open).miles
  })
}

// How many candidates have a load that matches each of some trips.
pub type Demand { counts: Map<Text, Int> }

pub fn Market.demand(self, trips: [TripToFill]) -> Demand {
  wanted = Board(trips, @nearby)
  var counts = List.filled(trips.size, 0)
  for candidate in @candidates {
    gains = wanted.gains(candidate.loads)
    for at in 0..trips.size {
      if gains.any(row => row[at] > 0) { counts[at] += 1 }
    }
  }

  Demand { counts: Map.of(List.filled_by(trips.size, at => at), at => (trips[at].id, counts[at])) }
}

pub fn Demand.shippers_for(self, trip_id: Str) -> Int {
  @counts.get(trip_id) else panic("the demand for that trip was counted")
}

// The market as it would be if this load were sold onto this trip.
pub fn Market.after_sale(self, trip_id: Str, load_id: Str) -> Market {
  Market {
    trips: @trips.filter(trip => trip.id != trip_id),
    candidates: @candidates.map(it => Candidate {
      ..it,
      loads: it.loads.filter(load => load.id != load_id),
    }),
    nearby: copy @nearby,
  }
}

// Puts a sold trip and its load back on the market.
pub fn Market.undo_sale(edit self, trip: TripToFill, buyer_id: Str, load: FreeLoad) {
  @trips.push(trip)
  for edit candidate in @candidates {
    if candidate.shipper_id != buyer_id { continue }
    candidate.loads.push(load)
  }
}

pub data Position { place: Int?, miles: Int }

// Gives each candidate's position, by its id.
pub fn Market.positions(self) -> Map<Text, Position> {
  all = @ranking()
  Map.of(all, it => (it.shipper_id, Position { place: place_of(it.miles, all), miles: it.miles }))
}
