// Searches for the way of putting loads on trips that removes the most miles, by the Hungarian
// method. None of this is proved, so placing.best checks each answer.
//
// The trips bid for the loads, one trip at a time. Each load has a price in miles, which is 0 until
// trips compete for it, and each trip carries a load that's worth the most to it after its price.
// A new trip may take a load from another, which then takes a third's, and so on.
import ./placing { Placement }

// The miles that one load would remove from each trip, with 0 where it doesn't match.
pub type Gains = List<u16>

// A trip, by its position. Trips with the same `lane` differ only in their miles.
pub data Bidder { trip: Size, lane: Size }

// Loads that have the same gains are sold as one lot, so a crowded lane is no more work to search.
data Lot { first_load: Size, loads: List<Size> = [], carriers: List<Bidder> = [], price: Int = 0 }

// `lots_for` has the lots that match each lane's longest trip.
pub type Auction { gains: [Gains], lots: List<Lot>, lots_for: Map<Size, List<Size>> = Map() }

// A trip leaves one lot for another, where none is no load at all. `gain` is that of the whole
// chain of moves up to this one, less the price of the lot that it ends at.
data Move { bidder: Bidder, from: Size?, to: Size?, gain: Int }

// `best` ends the best complete chain so far, and `into` has the best move into each full lot.
data Search {
  best: Move,
  into: List<Move?>,
  waiting: Heap<Move> = Heap(),
  lanes_tried: Set<Size> = Set(),
}

// `gains` has a row for each load, and the bidders have to come longest first. Where trips tie, the
// earlier one gets the load.
pub fn run(gains: [Gains], bidders: [Bidder]) -> Auction {
  var auction = Auction { gains, lots: lots_of(gains) }
  for bidder in bidders { auction.admit(bidder) }
  auction
}

// These are in the order of their loads.
pub fn Auction.placements(self) -> List<Placement> {
  var placements = List<Placement>()
  for lot in @lots {
    for at, carrier in lot.carriers {
      placements.push(Placement { load: lot.loads[at], trip: carrier.trip })
    }
  }

  placements.sorted_by(it => it.load)
}

pub fn Auction.miles(self) -> Int { @placements().sum(it => Int(@gains[it.load][it.trip])) }

// Splits the miles of each placement between its load, which gets its price, and its trip.
pub fn Auction.shares(self, trip_count: Size) -> (List<Int>, List<Int>) {
  var of_loads = List.filled(@gains.size, 0), of_trips = List.filled(trip_count, 0)
  for lot in @lots {
    for load in lot.loads { of_loads[load] = lot.price }
    for carrier in lot.carriers { of_trips[carrier.trip] = @worth(lot, carrier) }
  }

  (of_loads, of_trips)
}

// Whether the loads would remove more miles if this trip were there too.
pub fn Auction.would_gain(self, bidder: Bidder) -> Bool {
  @would_pay(bidder) and @search(bidder).best.gain > 0
}

fn lots_of(gains: [Gains]) -> List<Lot> {
  var lots = Map<[u16], Lot>()
  for load, row in gains {
    if row.any(gain => gain > 0) {
      lots.get_or_insert(row, Lot { first_load: load }).loads.push(load)
    }
  }

  lots.values()
}

// What a load from this lot is worth to a trip, after its price.
fn Auction.worth(self, lot: Lot, bidder: Bidder) -> Int {
  Int(@gains[lot.first_load][bidder.trip]) - lot.price
}

fn Auction.would_pay(self, bidder: Bidder) -> Bool { @lots.any(lot => @worth(lot, bidder) > 0) }

fn Auction.admit(edit self, bidder: Bidder) {
  if not @would_pay(bidder) { return }
  if not @lots_for.has(bidder.lane) {
    var matching = List<Size>()
    for at, lot in @lots {
      if @gains[lot.first_load][bidder.trip] > 0 { matching.push(at) }
    }

    @lots_for[bidder.lane] = matching
  }

  Search { best, into, .. } = @search(bidder)

  // The prices rise just enough that no trip would sooner have another load.
  for at, reached in into {
    if reached is some(move) { @lots[at].price += max(0, move.gain - best.gain) }
  }

  var move = best
  loop {
    if move.to is some(to) { @lots[to].carriers.push(move.bidder) }
    from = move.from else return
    @lots[from].carriers.retain(carrier => carrier != move.bidder)
    move = into[from] else panic("a trip only leaves a lot that another has moved into")
  }
}

// Finds the best chain of moves that begins with a new trip, by Dijkstra's method. No move adds to
// a chain's gain, since each trip already has the load that's worth the most to it.
fn Auction.search(self, bidder: Bidder) -> Search {
  stay_empty = Move { bidder, from: none, to: none, gain: 0 }
  var search = Search { best: stay_empty, into: List.filled(@lots.size, none) }
  for at in 0..@lots.size { @try_move(edit search, stay_empty, at) }
  while search.waiting.pop(gains_more) is some(move) and move.gain > search.best.gain {
    at = move.to else panic("only a move into a full lot waits")
    if search.into[at] != move { continue }  // A better one was found.
    for carrier in @lots[at].carriers {
      gain = move.gain - @worth(@lots[at], carrier)
      emptied = Move { bidder: carrier, from: at, to: none, gain }
      if gain > search.best.gain { search.best = emptied }

      // A later trip in the same lane has the same choices, and is reached at no more gain.
      if not search.lanes_tried.add(carrier.lane) { continue }
      for next in @lots_for[carrier.lane] { @try_move(edit search, emptied, next) }
    }
  }

  search
}

// Tries giving a load from this lot to a trip that the chain has left with none.
fn Auction.try_move(self, edit search: Search, emptied: Move, at: Size) {
  lot = @lots[at]
  move = Move { ..emptied, to: at, gain: emptied.gain + @worth(lot, emptied.bidder) }
  if move.gain <= search.best.gain { return }
  if lot.carriers.size < lot.loads.size {
    search.best = move
  } else if move.gain > (search.into[at]?.gain else 0) {
    search.into[at] = move
    search.waiting.push(move, gains_more)
  }
}

fn gains_more(one: Move, other: Move) -> Bool { one.gain > other.gain }
