// A slow, plain model of the office, written from NOTES.md. It calls none of the server's code.
import ../share/lanes { Lane, Route }
import ../share/towns { Town }
import ./state { Miles, PairMiles, Rate, Truck }

pub table Person | label: Str {
  sam            | "Sam"
  sue            | "Sue"
  dee            | "Dee"
  manager        | "Manager"
}

pub data ModelShipper { id: Text, name: Text, owner: Person, said_no: Bool = false }
pub data ModelLoad { id: Text, shipper_id: Text, lane: Lane }
pub data ModelSale { load: ModelLoad, seller: Person, rate: Rate, hour: Int }
pub data ModelPair { one: Town, other: Town, miles: PairMiles }
pub data ModelSwap { who: Text, shipper: Text, from: Text, to: Text }

// `swaps` has each change of its truck while it was sold, with the newest first.
// `last_load_route` is that of its latest line in the history.
pub data ModelTrip {
  id: Text,
  lane: Lane,
  miles: Miles,
  truck: Truck,
  sale: ModelSale? = none,
  swaps: List<ModelSwap> = [],
  last_load_route: Route? = none,
}

pub fn ModelTrip.add_line(edit self) {
  route = @sale?.load.lane.route
  @last_load_route = if route == @lane.route { none } else { route }
}

pub data Model {
  shippers: List<ModelShipper> = [],
  loads: List<ModelLoad> = [],
  trips: List<ModelTrip> = [],
  pairs: List<ModelPair> = [],
  hour: Int = 0,
}

pub fn Model.shipper(self, id: Str) -> ModelShipper {
  @shippers.first_where(it => it.id == id) else panic("the model has that shipper")
}

pub fn Model.works_on(self, who: Person, shipper_id: Str) -> Bool {
  who == :manager or who == @shipper(shipper_id).owner
}

pub fn Model.is_sold(self, load: ModelLoad) -> Bool {
  @trips.any(trip => trip.sale?.load.id == load.id)
}

pub fn Model.has_deal(self, shipper_id: Str) -> Bool {
  @trips.any(trip => trip.sale?.load.shipper_id == shipper_id)
}

pub fn Model.can_rename(self, shipper: ModelShipper, name: Str) -> Bool {
  is_taken = @shippers.any(it => it.id != shipper.id and are_one_name(it.name, name))
  not is_taken and (are_one_name(shipper.name, name) or not @has_deal(shipper.id))
}

// The generated days only vary a name's capitals, spaces and periods.
fn are_one_name(a: Str, b: Str) -> Bool {
  a.lower_ascii().replace(" ", "").replace(".", "")
    == b.lower_ascii().replace(" ", "").replace(".", "")
}

fn Model.miles_apart(self, a: Town, b: Town) -> Int? {
  if a == b { return 0 }
  (try @pairs.first_where(
    it => (it.one == a and it.other == b) or (it.one == b and it.other == a)
  )).miles
}

// The miles that a load in this lane would remove from the trip, or 0 if it doesn't match.
pub fn Model.removes(self, load: Lane, trip: ModelTrip) -> Int {
  run = trip.lane
  out = @miles_apart(run.route.from, load.route.from) else return 0
  home = @miles_apart(load.route.to, run.route.to) else return 0
  is_backward = load.route.from == run.route.to or load.route.to == run.route.from
  fits = load.weekday == run.weekday and load.trailer == run.trailer and not is_backward
  if fits and trip.miles > out + home { trip.miles - out - home } else { 0 }
}

pub fn Model.filled(self, trip: ModelTrip) -> Int {
  if trip.sale is some(sale) { @removes(sale.load.lane, trip) } else { 0 }
}

pub fn Model.all_deals_match(self) -> Bool { @trips.all(it => it.sale is none or @filled(it) > 0) }

pub fn Model.can_sell(self, trip: ModelTrip, load: ModelLoad) -> Bool {
  trip.sale is none and not @is_sold(load) and @removes(load.lane, trip) > 0
}

// The unsold loads of the shippers that haven't said no.
pub fn Model.wanted(self) -> List<ModelLoad> {
  @loads.filter(load => not @is_sold(load) and not @shipper(load.shipper_id).said_no)
}

// Tries every load on each open trip in turn. `best` has the most miles so far for each choice of
// the loads that are left, which are counted by lane.
fn Model.most_miles(self, loads: [ModelLoad]) -> Int {
  var best = Map<List<Int>, Int>()
  var kinds = List<Lane>()
  for load in loads {
    if not kinds.has(load.lane) { kinds.push(load.lane) }
  }

  best[kinds.map(lane => Int(loads.count(it => it.lane == lane)))] = 0
  for trip in @trips.filter(it => it.sale is none) {
    before = copy best
    for at, lane in kinds {
      removed = @removes(lane, trip)
      for left, miles in before {
        if removed == 0 or left[at] == 0 { continue }
        var fewer = copy left
        fewer[at] -= 1
        most = max(miles + removed, best.get(fewer) else 0)
        best[fewer] = most
      }
    }
  }

  best.values().max() else 0
}

pub fn Model.miles_for(self, shipper_id: Str) -> Int {
  @most_miles(@wanted().filter(load => load.shipper_id == shipper_id))
}

pub fn Model.reachable_miles(self) -> Int { @most_miles(@wanted()) }

pub fn Model.place_of(self, shipper_id: Str) -> Int? {
  miles = @miles_for(shipper_id)
  if miles == 0 { return none }
  best_first = @shippers.map(it => @miles_for(it.id)).sorted().reversed()
  1 + (try best_first.find(miles))
}

pub fn Model.is_prospect(self, shipper: ModelShipper) -> Bool {
  loads = @loads.filter(load => load.shipper_id == shipper.id)
  not shipper.said_no and (loads.is_empty() or loads.any(load => not @is_sold(load)))
}

pub fn Model.suitors(self, trip: ModelTrip) -> List<ModelShipper> {
  @shippers.filter(
    it => @wanted().any(load => load.shipper_id == it.id and @removes(load.lane, trip) > 0)
  )
}

// The trips that were sold in the last seven days.
pub fn Model.lately_sold(self) -> List<ModelTrip> {
  @trips.filter(trip => trip.sale is some(sale) and @hour - sale.hour < 7 * 24)
}

// The office as it would be if these trips had never been sold.
pub fn Model.undoing(self, sold: [ModelTrip]) -> Model {
  trips =
    @trips.map(trip => if sold.has(trip) { ModelTrip { ..trip, sale: none } } else { copy trip })
  Model { ..self, trips }
}

// ## Towns

// The generated days only vary a town's capitals and its comma.
fn are_one_town(a: Str, b: Str) -> Bool {
  a.lower_ascii().replace(",", "") == b.lower_ascii().replace(",", "")
}

fn ends(lane: Lane) -> List<Town> { [copy lane.route.from, copy lane.route.to] }

pub fn Model.towns(self) -> List<Town> {
  all = @trips.flat_map(it => ends(it.lane))
    + @loads.flat_map(it => ends(it.lane))
    + @pairs.flat_map(it => [copy it.one, copy it.other])
  var found = List<Town>()
  for town in all.sorted() {
    if not found.has(town) { found.push(town) }
  }

  found
}

// How many trips, loads and pairs have the town.
pub fn Model.uses(self, town: Town) -> (Int, Int, Int) {
  (
    @trips.count(it => ends(it.lane).has(town)),
    @loads.count(it => ends(it.lane).has(town)),
    @pairs.count(it => it.one == town or it.other == town),
  )
}

pub fn Model.spelled(self, tidy: Town) -> Town {
  @towns().first_where(it => are_one_town(it, tidy)) else tidy
}

pub fn Model.as_saved(self, typed: Lane) -> Lane {
  Lane { ..typed, route: Route { from: @spelled(typed.route.from), to: @spelled(typed.route.to) } }
}

// The office after a correction to a tidy name, or none if that's refused.
pub fn Model.corrected(self, town: Town, tidy: Town) -> Model? {
  if not @towns().has(town) { return none }
  is_respelling = are_one_town(town, tidy)
  name = if is_respelling { tidy } else { @spelled(tidy) }
  var after = copy self
  for edit trip in after.trips {
    if trip.sale is some(sale)
        and not is_respelling
        and (ends(trip.lane) + ends(sale.load.lane)).has(town) {
      return none
    }

    swap_in(edit trip.lane, town, name)
    if edit trip.sale is some(sale) { swap_in(edit sale.load.lane, town, name) }
  }

  for edit load in after.loads { swap_in(edit load.lane, town, name) }
  all = after.trips.map(it => it.lane.route) + after.loads.map(it => it.lane.route)
  if all.any(it => it.from == it.to) { return none }

  after.pairs.retain(it => it.one != town and it.other != town)
  for ModelPair { one, other, miles } in @pairs {
    if one != town and other != town { continue }
    third = if one == town { other } else { one }
    if after.miles_apart(name, third) is none {
      after.pairs.push(ModelPair { one: name, other: third, miles })
    }
  }

  after
}

fn swap_in(edit lane: Lane, town: Town, name: Town) {
  if lane.route.from == town { lane.route.from = name }
  if lane.route.to == town { lane.route.to = name }
}
