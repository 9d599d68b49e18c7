import ../share/lanes { Lane }
import ./helpers/examples { SomeLane, home_from, memphis, nearby_of, tulsa }
import ./state { Miles }

fn candidate(shipper_id: Str, wanted: [Lane]) -> Candidate {
  loads = List.filled_by(wanted.size, i => FreeLoad { id: "{shipper_id}-{i}", lane: wanted[i] })
  Candidate { shipper_id, loads }
}

test "shippers are ranked by miles, ties share a place, and one that fits nothing has none" {
  market = Market {
    trips: [
      TripToFill { id: "short", lane: tulsa(), miles: 180 },
      TripToFill { id: "long", lane: memphis(), miles: 285 },
    ],
    candidates: [
      candidate("elsewhere", [home_from("Denver, CO", :monday)]),
      candidate("tulsa", [tulsa()]),
      candidate("twice", [memphis(), memphis()]),
      candidate("once", [memphis()]),
      candidate("both", [tulsa(), memphis()]),
    ],
    nearby: nearby_of([]),
  }

  ranking = market.ranking()
  expect ranking.map(it => "{place_of(it.miles, ranking) else 0} {it.shipper_id} {it.miles}")
    == ["1 both 465", "2 twice 285", "2 once 285", "4 tulsa 180", "0 elsewhere 0"]
}

test "a sale only costs the rivals for that trip, and none of them more than its miles" (
  sold: (SomeLane, Miles),
  others: List<(SomeLane, Miles)>,
  wanted: List<SomeLane>,
) {
  all = [sold] + others
  trips =
    List.filled_by(all.size, i => TripToFill { id: "{i}", lane: all[i].0.lane(), miles: all[i].1 })
  rival = candidate("rival", wanted.map(lane => lane.lane()))
  market = Market {
    trips,
    candidates: [candidate("buyer", [sold.0.lane()]), rival],
    nearby: nearby_of([]),
  }

  was = market.positions().get("rival")?.miles else panic("every candidate has a position")
  now = market.after_sale("0", "buyer-0").positions().get("rival")?.miles else panic("it still has")
  expect if wanted.has(sold.0) { was - sold.1 <= now <= was } else { now == was }
}
