import random
import ./board { Board }
import ./helpers/examples { SomeLane, nearby_of }
import ./matching { FreeLoad, TripToFill }
import ./state { Miles }

// Tries every way of putting the loads on the trips.
fn most_miles(loads: [SomeLane], trips: [(SomeLane, Miles)]) -> Int {
  load = loads.first() else return 0
  var most = most_miles(loads[1..], trips)
  for at, (lane, miles) in trips {
    if lane == load {
      most = max(most, miles + most_miles(loads[1..], trips[..at] + trips[at + 1..]))
    }
  }

  most
}

type FewLoads = List<SomeLane> where it.size <= 6
type FewTrips = List<(SomeLane, Miles)> where it.size <= 6

test "no other placing removes more miles" (loads: FewLoads, trips: FewTrips) {
  free = loads.map(load => FreeLoad { id: "", lane: load.lane() })
  open = trips.map(((lane, miles)) => TripToFill { id: "", lane: lane.lane(), miles })
  board = Board(open, nearby_of([]))
  expect best(board.gains(free), board.bidders).sum(it => open[it.trip].miles)
    == most_miles(loads, trips)
}

// `best` panics unless the shares show that its answer is a best one.
test "the auction's answer passes the check, with too many loads to try every way" (seed: u32) {
  var dice = random.new(seed)
  (gains, bidders) = auction.some_auction(edit dice, 60)
  expect best(gains, bidders) == auction.run(gains, bidders).placements()
}
