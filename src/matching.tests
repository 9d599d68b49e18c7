import ./office { home_from, memphis, tulsa }

test "a load matches only if its direction, towns, weekday and trailer all fit" {
  trip = memphis()
  expect matches(home_from("Memphis, TN", :tuesday, :dry_van), trip)

  other = each(
    Lane { ..trip, route: Route { from: trip.route.to, to: trip.route.from } },
    Lane { ..trip, route: Route { ..trip.route, from: "Memphis, TX" } },
    Lane { ..trip, route: Route { ..trip.route, to: "Springfield, IL" } },
    Lane { ..trip, weekday: :wednesday },
    Lane { ..trip, trailer: :reefer },
  )
  expect not matches(other, trip)
}

test "a near miss is off in just one way" {
  trip = memphis()
  way_out = Route { from: trip.route.to, to: trip.route.from }
  expect near_miss(Lane { ..trip, weekday: :monday }, trip) == :weekday
  expect near_miss(Lane { ..trip, trailer: :tanker }, trip) == :trailer
  expect near_miss(Lane { ..trip, route: way_out }, trip) == :direction
  expect near_miss(Lane { ..trip, weekday: :monday, trailer: :tanker }, trip) is none
  expect near_miss(home_from("Tulsa, OK", :tuesday), trip) is none
}

// There are few lanes, so that generated loads and trips often share one.
pub type SomeLane = to_memphis | to_tulsa | on_friday

pub fn SomeLane.lane(self) -> Lane {
  match self {
    :to_memphis => memphis()
    :to_tulsa => tulsa()
    :on_friday => Lane { ..memphis(), weekday: :friday }
  }
}

// Tries every way of putting the loads on the trips.
fn most_miles(loads: [SomeLane], trips: [(SomeLane, Miles)]) -> Int {
  load = loads.first() else return 0
  var most = most_miles(loads[1..], trips)
  for at, (lane, miles) in trips {
    if lane == load {
      most = max(most, miles + most_miles(loads[1..], trips[..at] + trips[at + 1..]))
    }
  }

  most
}

type FewLoads = List<SomeLane> where it.size <= 6
type FewTrips = List<(SomeLane, Miles)> where it.size <= 6

test "no other pairing removes more miles" (loads: FewLoads, trips: FewTrips) {
  free = loads.map(load => FreeLoad { id: "", lane: load.lane() })
  open = trips.map(((lane, miles)) => OpenTrip { id: "", lane: lane.lane(), miles })
  expect pair_up(free, open).sum(pair => open[pair.trip].miles) == most_miles(loads, trips)
}
