// A slow, plain model of the office, written from NOTES.md. It calls none of the server's code.
import ./matching { SomeLane }
import ./state { Miles, Rate, Truck }

pub table Person | label: Str {
  sam            | "Sam"
  sue            | "Sue"
  dee            | "Dee"
  manager        | "Manager"
}

pub data ModelShipper { id: Text, name: Text, owner: Person, said_no: Bool = false }
pub data ModelLoad { id: Text, shipper_id: Text, lane: SomeLane }
pub data ModelSale { load: ModelLoad, seller: Person, rate: Rate, hour: Int }
pub data ModelSwap { who: Text, shipper: Text, from: Text, to: Text }

// `swaps` has each change of its truck while it was sold, with the newest first.
pub data ModelTrip {
  id: Text,
  lane: SomeLane,
  miles: Miles,
  truck: Truck,
  sale: ModelSale? = none,
  swaps: List<ModelSwap> = [],
}

pub data Model {
  shippers: List<ModelShipper> = [],
  loads: List<ModelLoad> = [],
  trips: List<ModelTrip> = [],
  hour: Int = 0,
}

pub fn Model.shipper(self, id: Str) -> ModelShipper {
  @shippers.first_where(it => it.id == id) else panic("the model has that shipper")
}

pub fn Model.works_on(self, who: Person, shipper_id: Str) -> Bool {
  who == :manager or who == @shipper(shipper_id).owner
}

pub fn Model.is_sold(self, load: ModelLoad) -> Bool {
  @trips.any(trip => trip.sale?.load.id == load.id)
}

pub fn Model.has_deal(self, shipper_id: Str) -> Bool {
  @trips.any(trip => trip.sale?.load.shipper_id == shipper_id)
}

pub fn Model.can_sell(self, trip: ModelTrip, load: ModelLoad) -> Bool {
  trip.sale is none and not @is_sold(load) and trip.lane == load.lane
}

// The unsold loads of the shippers that haven't said no.
fn Model.wanted(self) -> List<ModelLoad> {
  @loads.filter(load => not @is_sold(load) and not @shipper(load.shipper_id).said_no)
}

// In each lane, n loads would fill the n longest open trips.
fn Model.filled_by(self, loads: [ModelLoad]) -> List<ModelTrip> {
  SomeLane.all.flat_map(lane => {
    open = @trips.filter(it => it.lane == lane and it.sale is none).sorted_by(it => -it.miles)
    open[..min(open.size, loads.count(load => load.lane == lane))].map(it => copy it)
  })
}

pub fn Model.trips_for(self, shipper_id: Str) -> List<ModelTrip> {
  @filled_by(@wanted().filter(load => load.shipper_id == shipper_id))
}

pub fn Model.miles_for(self, shipper_id: Str) -> Int { @trips_for(shipper_id).sum(it => it.miles) }

pub fn Model.reachable_miles(self) -> Int { @filled_by(@wanted()).sum(it => it.miles) }

pub fn Model.place_of(self, shipper_id: Str) -> Int? {
  miles = @miles_for(shipper_id)
  if miles == 0 { return none }
  best_first = @shippers.map(it => @miles_for(it.id)).sorted().reversed()
  1 + (try best_first.find(miles))
}

pub fn Model.is_prospect(self, shipper: ModelShipper) -> Bool {
  loads = @loads.filter(load => load.shipper_id == shipper.id)
  not shipper.said_no and (loads.is_empty() or loads.any(load => not @is_sold(load)))
}

pub fn Model.suitors(self, lane: SomeLane) -> List<ModelShipper> {
  @shippers.filter(it => @wanted().any(load => load.shipper_id == it.id and load.lane == lane))
}

// The trips that were sold in the last seven days.
pub fn Model.lately_sold(self) -> List<ModelTrip> {
  @trips.filter(trip => trip.sale is some(sale) and @hour - sale.hour < 7 * 24)
}

// The office as it would be if these trips had never been sold.
pub fn Model.undoing(self, sold: [ModelTrip]) -> Model {
  trips =
    @trips.map(trip => if sold.has(trip) { ModelTrip { ..trip, sale: none } } else { copy trip })
  Model { ..self, trips }
}
