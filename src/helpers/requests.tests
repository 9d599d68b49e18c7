// What the scenes ask the server to do. A helper whose name has an -ing, such as `selling`, only
// makes the call, for a scene to send later or as someone else. The others send it too.
import calls { Edit, ExportCall, Seen }
import time
import server/scenarios { TestClient }
import ../../share/lanes { Lane }
import ../../share/statuses { Outcome }
import ../../share/towns { Town }
import ../corrections
import ../deals
import ../loads { NewLoads }
import ../nearby { Distance, ListedPair }
import ../phone_calls { CallReport }
import ../sales
import ../shippers { Details }
import ../state { Agreement, Miles, Note, PairMiles, Rate, Reason, ShipperName, Terms, Truck }
import ../trips { NewTrips, Plan }
import ./examples { listed_pair }
import ./readings { deal_on, newest_load, plan_of }

// ## Trips

pub fn adding_trip(lane: Lane, miles: Miles, truck: Truck) -> ExportCall<()> {
  Lane { route, weekday, trailer } = lane
  Server.trips.add(NewTrips { route, weekdays: [weekday], trailer, miles, truck })
}

// Returns the new trip's id.
pub fn add_trip(planner: TestClient, lane: Lane, miles: Miles, truck: Truck) -> Text {
  planner.send(adding_trip(lane, miles, truck))
  added =
    planner.send(Server.trips.list()).first_where(it => it.plan == Plan { lane, miles, truck })
  added?.id else panic("it has just been added")
}

// Changes just the parts that are given, in the trip as the viewer sees it now.
pub fn editing_trip(
  viewer: TestClient,
  trip_id: Str,
  lane: Lane? = none,
  miles: Miles? = none,
  truck: Truck? = none,
) -> ExportCall<Plan> {
  seen = plan_of(viewer, trip_id)
  Server.trips.change(trip_id, Edit.of(seen, Plan {
    lane: lane else seen.lane,
    miles: miles else seen.miles,
    truck: truck else seen.truck,
  }))
}

pub fn removing_trip(viewer: TestClient, trip_id: Str) -> ExportCall<()> {
  Server.trips.remove(trip_id, Seen.of(plan_of(viewer, trip_id)))
}

// ## Shippers, with their loads and calls

pub fn add_shipper(seller: TestClient, name: ShipperName) -> Text {
  seller.send(Server.shippers.add(Details { name }))
}

pub fn renaming_shipper(viewer: TestClient, id: Str, name: ShipperName) -> ExportCall<Details> {
  seen = viewer.send(Server.shippers.one(id)).shipper.details
  Server.shippers.change(id, Edit.of(seen, Details { ..seen, name }))
}

pub fn adding_load(shipper_id: Str, lane: Lane) -> ExportCall<()> {
  Lane { route, weekday, trailer } = lane
  Server.loads.add(shipper_id, NewLoads { route, weekdays: [weekday], trailer })
}

// Returns the new load's id.
pub fn add_load(seller: TestClient, shipper_id: Str, lane: Lane) -> Text {
  seller.send(adding_load(shipper_id, lane))
  newest_load(seller, shipper_id)
}

pub fn logging_call(
  shipper_id: Str,
  outcome: Outcome,
  note: Note = "",
  next_call: time.Date? = none,
) -> ExportCall<()> {
  Server.phone_calls.log(shipper_id, CallReport { outcome, note, next_call })
}

// ## Deals

pub fn selling(
  seller: TestClient,
  trip_id: Str,
  load_id: Str,
  agreement: Agreement = :contract,
  rate: Rate = 600,
) -> ExportCall<()> {
  seen = seller.send(Server.sales.offer(trip_id, load_id)).offer
  Server.sales.sell(Seen.of(seen), Terms { agreement, rate })
}

pub fn sign(
  seller: TestClient,
  trip_id: Str,
  load_id: Str,
  agreement: Agreement = :contract,
  rate: Rate = 600,
) {
  seller.send(selling(seller, trip_id, load_id, agreement, rate))
}

pub fn ask_for_release(seller: TestClient, trip_id: Str, reason: Reason) {
  seller.send(Server.deals.ask_release(Seen.of(deal_on(seller, trip_id)), reason))
}

pub fn releasing(viewer: TestClient, trip_id: Str) -> ExportCall<()> {
  Server.deals.release(Seen.of(deal_on(viewer, trip_id)))
}

pub fn release_trip(dispatcher: TestClient, trip_id: Str) {
  dispatcher.send(releasing(dispatcher, trip_id))
}

// ## Towns

pub fn pairing(from: Town, to: Town, miles: PairMiles) -> ExportCall<()> {
  Server.nearby.add(listed_pair(from, to, miles))
}

pub fn correcting_pair(seen: ListedPair, miles: PairMiles) -> ExportCall<Distance> {
  Server.nearby.change(seen.towns, Edit.of(Distance { miles: seen.miles }, Distance { miles }))
}

pub fn unpairing(seen: ListedPair) -> ExportCall<()> { Server.nearby.remove(Seen.of(seen)) }

pub fn correcting_town(town: Town, typed: Town) -> ExportCall<Town> {
  Server.corrections.correct(town, typed)
}
