// Puts shippers in order of the empty miles that they would remove. Nothing here reads the store.
part proofs/ranking

import ../share/lanes { Lane }
import ./matching
import ./matching { FreeLoad, OpenTrip, Pair }

pub data Candidate { shipper_id: Text, loads: List<FreeLoad> }

// What's for sale, and who might buy it.
pub data Market { trips: List<OpenTrip>, candidates: List<Candidate> }

pub data Fill { load_id: Text, trip: OpenTrip }

// Each shipper is scored as if it were the next to sign, so rivals all count the same open trip.
pub data Standing { shipper_id: Text, fills: List<Fill>, miles: Int }

pub fn standing(candidate: Candidate, trips: [OpenTrip]) -> Standing {
  claim is_standing_of(result, candidate, trips)

  loads = candidate.loads
  pairs = matching.pair_up(loads, trips)
  fills = pairs.map(pair => Fill { load_id: loads[pair.load].id, trip: trips[pair.trip] })
  miles = fills.sum(fill => fill.trip.miles)
  prove every other: List<Fill> {
    if are_possible(other, loads, trips) and uses_none_twice(other) { miles_of(other) <= miles }
  } by {
    beats_plan(loads, trips, miles, other)
  }

  Standing { shipper_id: candidate.shipper_id, fills, miles }
}

// Its miles are those of its fills, and no other way to fill these trips with its loads has more.
pub spec fn is_standing_of(it: Standing, candidate: Candidate, trips: [OpenTrip]) -> Bool {
  opaque

  it.shipper_id == candidate.shipper_id
    and it.miles == miles_of(it.fills)
    and are_possible(it.fills, candidate.loads, trips)
    and (if candidate.loads.all_distinct(load => load.id) and trips.all_distinct(trip => trip.id) {
      uses_none_twice(it.fills)
    })
    and every other: List<Fill> {
      if are_possible(other, candidate.loads, trips) and uses_none_twice(other) {
        miles_of(other) <= it.miles
      }
    }
}

pub spec fn are_possible(fills: [Fill], loads: [FreeLoad], trips: [OpenTrip]) -> Bool {
  every fill in fills {
    trips.has(fill.trip) and loads.has(FreeLoad { id: fill.load_id, lane: fill.trip.lane })
  }
}

pub spec fn uses_none_twice(fills: [Fill]) -> Bool {
  fills.all_distinct(fill => fill.load_id) and fills.all_distinct(fill => fill.trip.id)
}

pub spec fn miles_of(fills: [Fill]) -> Int { fills.sum(fill => fill.trip.miles) }

// Gives every candidate, with the most miles first.
pub fn Market.ranking(self) -> List<Standing> {
  claim is_permutation(result.map(it => it.shipper_id), @candidates.map(it => it.shipper_id))
  claim every it in result {
    any candidate in @candidates { is_standing_of(it, candidate, @trips) }
  }

  claim every i in 1..result.size { result[i - 1].miles >= result[i].miles }

  standings = @candidates.map(candidate => standing(candidate, @trips))
  prove standings.map(it => it.shipper_id) == @candidates.map(it => it.shipper_id)
  standings.sorted_by(it => -it.miles)
}

// Shippers with equal miles share a place, and one that would remove none has no place.
pub fn place_of(miles: Int, ranking: [Standing]) -> Int? {
  if miles == 0 { none } else { 1 + ranking.count(other => other.miles > miles) }
}

// The most miles that all of the candidates could remove between them.
pub fn Market.reachable_miles(self) -> Int {
  all_loads = @candidates.flat_map(candidate => candidate.loads)
  matching.pair_up(all_loads, @trips).sum(pair => @trips[pair.trip].miles)
}

// How many candidates have a load in each lane.
pub type Demand { counts: Map<Lane, Int> }

pub fn Market.demand(self) -> Demand {
  var counts = Map<Lane, Int>()
  for candidate in @candidates {
    for lane in Set.of(candidate.loads.map(load => load.lane)) {
      counts.get_or_insert(lane, 0) += 1
    }
  }

  Demand { counts }
}

pub fn Demand.shippers_for(self, lane: Lane) -> Int { @counts.get(lane) else 0 }

// The market as it would be if this load were sold onto this trip.
pub fn Market.after_sale(self, trip_id: Str, load_id: Str) -> Market {
  Market {
    trips: @trips.filter(trip => trip.id != trip_id),
    candidates: @candidates.map(it => Candidate {
      ..it,
      loads: it.loads.filter(load => load.id != load_id),
    }),
  }
}

// Puts a sold trip and its load back on the market.
pub fn Market.undo_sale(edit self, trip: OpenTrip, buyer_id: Str, load_id: Str) {
  @trips.push(trip)
  for edit candidate in @candidates {
    if candidate.shipper_id != buyer_id { continue }
    candidate.loads.push(FreeLoad { id: load_id, lane: trip.lane })
  }
}

pub data Position { place: Int?, miles: Int }

// Gives each candidate's position, by its id.
pub fn Market.positions(self) -> Map<Text, Position> {
  all = @ranking()
  Map.of(all, it => (it.shipper_id, Position { place: place_of(it.miles, all), miles: it.miles }))
}
