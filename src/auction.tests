import random

// Makes up trips in a few lanes, and loads that each lose some miles in some of those lanes. A
// small `spread` gives many ties, and many loads that would remove nothing from the shorter trips.
pub fn some_auction(edit dice: random.Rng, most: Size) -> (List<Gains>, List<Bidder>) {
  (spread, lanes) = ([3, 10, 300][dice.below(3)], 1 + dice.below(most))
  trips = List.filled_by(dice.below(most + 1), _ => (dice.below(lanes), 1 + dice.below(2 * spread)))
  var gains = List<Gains>()
  for _ in 0..dice.below(most + 1) {
    if not gains.is_empty() and dice.below(4) == 0 {
      gains.push(copy gains[dice.below(gains.size)])
      continue
    }

    detours =
      List.filled_by(lanes, _ => if dice.below(3) == 0 { 5_000 } else { dice.below(spread) })
    gains.push(trips.map(((lane, miles)) => u16(max(0, miles - detours[lane]))))
  }

  bidders = List.filled_by(trips.size, trip => Bidder { trip, lane: trips[trip].0 })
  (gains, bidders.sorted_by(it => -trips[it.trip].1))
}

// Tries every way of putting the loads on the trips.
fn most_miles(gains: [Gains], bidders: [Bidder]) -> Int {
  row = gains.first() else return 0
  var most = most_miles(gains[1..], bidders)
  for at, bidder in bidders {
    if row[bidder.trip] == 0 { continue }
    most = max(most, row[bidder.trip] + most_miles(gains[1..], bidders[..at] + bidders[at + 1..]))
  }

  most
}

test "no other placing removes more miles" (seed: u32) {
  var dice = random.new(seed)
  for _ in 0..20 {
    (gains, bidders) = some_auction(edit dice, 6)
    placements = run(gains, bidders).placements()
    expect placements.all(it => gains[it.load][it.trip] > 0)
    expect Set.of(placements.map(it => it.load)).size == placements.size
    expect Set.of(placements.map(it => it.trip)).size == placements.size
    expect placements.sum(it => Int(gains[it.load][it.trip])) == most_miles(gains, bidders)
  }
}

test "another trip is a gain exactly when the loads could then remove more miles" (seed: u32) {
  var dice = random.new(seed)
  for _ in 0..20 {
    (gains, bidders) = some_auction(edit dice, 6)
    for extra in bidders {
      others = bidders.filter(it => it != extra)
      expect run(gains, others).would_gain(extra)
        == (most_miles(gains, bidders) > most_miles(gains, others))
    }
  }
}

test "a load gives up its best trip to one that has no other" {
  bidders = [Bidder { trip: 1, lane: 1 }, Bidder { trip: 0, lane: 0 }]
  expect run([[285, 283], [276, 0]], bidders).placements()
    == [Placement { load: 0, trip: 1 }, Placement { load: 1, trip: 0 }]
}

test "in one lane, the first load gets the longest trip, and the first of two that tie" {
  bidders = [2, 0, 1].map(trip => Bidder { trip, lane: 0 })
  expect run([[100, 100, 250], [100, 100, 250]], bidders).placements()
    == [Placement { load: 0, trip: 2 }, Placement { load: 1, trip: 0 }]
}
