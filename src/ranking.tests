import ../share/lanes { Lane }
import ./office { home_from, memphis, tulsa }

fn candidate(shipper_id: Str, wanted: [Lane]) -> Candidate {
  loads = List.filled_by(wanted.size, i => FreeLoad { id: "{shipper_id}-{i}", lane: wanted[i] })
  Candidate { shipper_id, loads }
}

test "shippers are ranked by miles, ties share a place, and one that fits nothing has none" {
  market = Market {
    trips: [
      OpenTrip { id: "short", lane: tulsa(), miles: 180 },
      OpenTrip { id: "long", lane: memphis(), miles: 285 },
    ],
    candidates: [
      candidate("elsewhere", [home_from("Denver, CO", :monday)]),
      candidate("tulsa", [tulsa()]),
      candidate("twice", [memphis(), memphis()]),
      candidate("once", [memphis()]),
      candidate("both", [tulsa(), memphis()]),
    ],
  }

  ranking = market.ranking()
  expect ranking.map(it => "{place_of(it.miles, ranking) else 0} {it.shipper_id} {it.miles}")
    == ["1 both 465", "2 twice 285", "2 once 285", "4 tulsa 180", "0 elsewhere 0"]
}
