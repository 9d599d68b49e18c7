// Some trips, indexed by the towns in and near their ends. The list asks what each of thousands of
// loads would remove from each trip, and this answers with two lookups for each load.
import ../share/lanes { Lane, Route }
import ../share/towns { Town }
import ./auction { Bidder, Gains }
import ./matching
import ./matching { FreeLoad, TripToFill }
import ./state { Nearby }

// For each town, the empty miles between it and one end of each trip, where a load could use it.
type Runs = Map<Town, List<u8?>>

pub type Board {
  pub readonly trips: List<TripToFill>,
  pub readonly nearby: Nearby,
  pub readonly bidders: List<Bidder>,  // The longest trip is first.
  to_pickups: Runs,
  from_deliveries: Runs,
}
  claim are_runs_from(@to_pickups, @trips.map(trip => trip.lane.route), @nearby)
  claim are_runs_from(@from_deliveries, @trips.map(trip => trip.lane.route.reversed()), @nearby)

pub fn Board.new(trips: [TripToFill], nearby: Nearby) -> Board {
  claim result.trips == trips and identical(result.nearby, nearby)

  Board {
    trips,
    nearby: copy nearby,
    bidders: longest_first(trips),
    to_pickups: runs_from(trips.map(trip => trip.lane.route), nearby),
    from_deliveries: runs_from(trips.map(trip => trip.lane.route.reversed()), nearby),
  }
}

// Gives a row for each load.
pub fn Board.gains(self, loads: [FreeLoad]) -> List<Gains> {
  claim result.size == loads.size
  claim every at, row in result { are_gains_of(row, loads[at].lane, @trips, @nearby) }

  loads.map(load => @gains_of(load.lane))
}

// Gives a trip from which the load would remove the most, or none if it matches no trip.
pub fn Board.best_trip_for(self, load: Lane) -> TripToFill? {
  claim if result is some(best) {
    most = matching.removable(@nearby, load, best.lane, best.miles)
    @trips.has(best) and most > 0 and every trip in @trips {
      matching.removable(@nearby, load, trip.lane, trip.miles) <= most
    }
  } else {
    every trip in @trips {
      matching.removable(@nearby, load, trip.lane, trip.miles) == 0
    }
  }

  gains = @gains_of(load)
  most = try gains.max()
  if most == 0 { none } else { @trips[try gains.find(most)] }
}

fn Board.gains_of(self, load: Lane) -> Gains {
  claim are_gains_of(result, load, @trips, @nearby)

  var gains = List.filled(@trips.size, u16(0))
  to_pickup = @to_pickups.get(load.route.from) else return gains
  to_home = @from_deliveries.get(load.route.to) else return gains
  for at, trip in @trips {
    if trip.lane.weekday != load.weekday or trip.lane.trailer != load.trailer { continue }
    (some(out), some(back)) = (to_pickup[at], to_home[at]) else continue
    gains[at] = u16(max(0, trip.miles - Int(out) - Int(back)))
  }

  gains
}

fn longest_first(trips: [TripToFill]) -> List<Bidder> {
  var lanes = Map<Lane, Size>(), bidders = List<Bidder>()
  for at, trip in trips {
    bidders.push(Bidder { trip: at, lane: lanes.get_or_insert(trip.lane, at) })
  }

  bidders.sorted_by(bidder => -trips[bidder.trip].miles)
}

fn runs_from(routes: [Route], nearby: Nearby) -> Runs {
  claim are_runs_from(result, routes, nearby)

  pairs = nearby.all().to_list()
  var runs = Runs()
  for at, route in routes {
    invariant every _, row in runs { row.size == routes.size }
    invariant every town: Town {
      every i in 0..routes.size {
        noted(runs, town, i) == if i < at { run_from(routes[i], town, nearby) } else { none }
      }
    }

    spec earlier = runs
    if route.from != route.to { note_run(edit runs, routes.size, at, route.from, 0) }
    for done, (pair, miles) in pairs {
      invariant every _, row in runs { row.size == routes.size }
      invariant every town: Town {
        every i in 0..routes.size { i == at or noted(runs, town, i) == noted(earlier, town, i) }
      }

      invariant every town: Town {
        noted(runs, town, at) is none or noted(runs, town, at) == run_from(route, town, nearby)
      }

      invariant route.from == route.to or noted(runs, route.from, at) is not none
      invariant every j in 0..done {
        if pairs[j].0.partner_of(route.from) is some(town) {
          town == route.to or noted(runs, town, at) is not none
        }
      }

      // A load from the trip's other end would go the wrong way.
      if pair.partner_of(route.from) is some(town) and town != route.to {
        note_run(edit runs, routes.size, at, town, u8(miles))
      }
    }
  }

  runs
}

fn note_run(edit runs: Runs, trip_count: Size, at: Size, town: Town, miles: u8) {
  proved require at < trip_count and every _, row in runs { row.size == trip_count }
  claim every _, row in runs { row.size == trip_count }
  claim every other: Town {
    every i in 0..trip_count {
      noted(runs, other, i)
        == if other == town and i == at { some(Int(miles)) } else { noted(old runs, other, i) }
    }
  }

  if not runs.has(town) { runs[town] = List.filled(trip_count, none) }
  runs[town][at] = miles
}

// ## What the claims mean

pub spec fn are_gains_of(row: [u16], load: Lane, trips: [TripToFill], nearby: Nearby) -> Bool {
  row.size == trips.size and every at, trip in trips {
    row[at] == matching.removable(nearby, load, trip.lane, trip.miles)
  }
}

spec fn are_runs_from(runs: Runs, routes: [Route], nearby: Nearby) -> Bool {
  (every _, row in runs { row.size == routes.size }) and every town: Town {
    every at, route in routes { noted(runs, town, at) == run_from(route, town, nearby) }
  }
}

spec fn noted(runs: Runs, town: Town, at: Int) -> Int? {
  if runs.get(town) is some(row) and row.get(at) is some(some(miles)) { Int(miles) } else { none }
}

spec fn run_from(route: Route, town: Town, nearby: Nearby) -> Int? {
  if town == route.to { none } else { matching.empty_run(nearby, town, route.from) }
}
