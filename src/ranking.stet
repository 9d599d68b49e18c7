// Puts shippers in order of the empty miles that they would remove. Nothing here reads the store.
import ../share/lanes { Lane }
import ./matching
import ./matching { FreeLoad, OpenTrip }

pub data Candidate { shipper_id: Text, loads: List<FreeLoad> }

// What's for sale, and who might buy it.
pub data Market { trips: List<OpenTrip>, candidates: List<Candidate> }

pub data Fill { load_id: Text, trip: OpenTrip }

// Each shipper is scored as if it were the next to sign, so rivals all count the same open trip.
pub data Standing { shipper_id: Text, fills: List<Fill>, miles: Int }

pub fn standing(candidate: Candidate, trips: [OpenTrip]) -> Standing {
  claim result.shipper_id == candidate.shipper_id
  claim result.miles == result.fills.sum(fill => fill.trip.miles)
  claim every fill in result.fills {
    trips.has(fill.trip)
      and candidate.loads.has(FreeLoad { id: fill.load_id, lane: fill.trip.lane })
  }

  pairs = matching.pair_up(candidate.loads, trips)
  fills = pairs.map(pair => Fill { load_id: candidate.loads[pair.load].id, trip: trips[pair.trip] })
  Standing { shipper_id: candidate.shipper_id, miles: fills.sum(fill => fill.trip.miles), fills }
}

// Gives every candidate, with the most miles first.
pub fn Market.ranking(self) -> List<Standing> {
  claim is_permutation(result.map(it => it.shipper_id), @candidates.map(it => it.shipper_id))
  claim every i in 1..result.size { result[i - 1].miles >= result[i].miles }

  @candidates.map(candidate => standing(candidate, @trips)).sorted_by(it => -it.miles)
}

// Shippers with equal miles share a place, and one that would remove none has no place.
pub fn place_of(miles: Int, ranking: [Standing]) -> Int? {
  if miles == 0 { none } else { 1 + ranking.count(other => other.miles > miles) }
}

// The most miles that all of the candidates could remove between them.
pub fn Market.reachable_miles(self) -> Int {
  all_loads = @candidates.flat_map(candidate => candidate.loads)
  matching.pair_up(all_loads, @trips).sum(pair => @trips[pair.trip].miles)
}

// How many candidates have a load in each lane.
pub type Demand { counts: Map<Lane, Int> }

pub fn Market.demand(self) -> Demand {
  var counts = Map<Lane, Int>()
  for candidate in @candidates {
    for lane in Set.of(candidate.loads.map(load => load.lane)) {
      counts.get_or_insert(lane, 0) += 1
    }
  }

  Demand { counts }
}

pub fn Demand.shippers_for(self, lane: Lane) -> Int { @counts.get(lane) else 0 }

// The market as it would be if this load were sold onto this trip.
pub fn Market.after_sale(self, trip_id: Str, load_id: Str) -> Market {
  Market {
    trips: @trips.filter(trip => trip.id != trip_id),
    candidates: @candidates.map(it => Candidate {
      ..it,
      loads: it.loads.filter(load => load.id != load_id),
    }),
  }
}

pub data Position { place: Int?, miles: Int }

// Gives each candidate's position, by its id.
pub fn Market.positions(self) -> Map<Text, Position> {
  all = @ranking()
  Map.of(all, it => (it.shipper_id, Position { place: place_of(it.miles, all), miles: it.miles }))
}
