// What the server saves. rules.stet has the rules that every change to it has to follow.
part proofs/renaming
part renaming
part rules
part rules/history
part rules/roles
part rules/sales
part rules/shippers
part rules/towns
part rules/twins
part spellings

import time
import server/members
import server/private_rows { Private }
import server/saved_state
import server/store
import ../share/lanes
import ../share/lanes { Lane, Route, Weekday }
import ../share/towns
import ../share/towns { Town }
import ../share/statuses { Outcome, Progress }
import ./matching
import ./names
import ./roles { Role }

// A form shows the message that follows each `where`.
pub type UserName = Text
  where not it.is_blank() and it.char_count() <= 100, "Enter a name of up to 100 characters."

pub data NameIndexes { name: store.Index<Text> }

pub NameIndexes is store.Indexes<Text, UserName> {
  fn add_keys(edit self, _id: Text, name: UserName) { @name.add(names.key(name)) }
}

pub type Miles = Int where 1 <= it <= 5_000, "Enter the miles, from 1 to 5,000."

pub type Truck = Text
  where not it.is_blank() and it.char_count() <= 20,
    "Enter the truck's number, in up to 20 characters."

// One truck's empty run home, which it makes every week.
pub data Trip { lane: Lane, miles: Miles, truck: Truck }

// A trip that was entered twice could be sold twice, so no two have the same truck and day.
pub fn truck_day(truck: Str, weekday: Weekday) -> (Text, Int) { (names.key(truck), Int(weekday)) }

pub data TripIndexes { truck_day: store.Index<(Text, Int)> }

pub TripIndexes is store.Indexes<Text, Trip> {
  fn add_keys(edit self, _id: Text, trip: Trip) {
    @truck_day.add(truck_day(trip.truck, trip.lane.weekday))
  }
}

// Two towns that are near each other. They're kept in order, so a pair can only be saved one way.
pub data TownPair { first: Town, second: Town } where first < second

pub TownPair is Ordered

// This is none if they're the same town.
pub fn pair_of(one: Town, other: Town) -> TownPair? {
  if one < other { return TownPair { first: one, second: other } }
  if other < one { TownPair { first: other, second: one } } else { none }
}

pub fn TownPair.route(self) -> Route { Route { from: @first, to: @second } }

pub fn TownPair.partner_of(self, town: Town) -> Town? {
  if town == @first { @second } else if town == @second { @first } else { none }
}

pub type PairMiles = Int where 1 <= it <= 150, "Enter the miles, from 1 to 150."

// The road miles between each pair of nearby towns.
pub type Nearby = store.Table<TownPair, PairMiles>

pub type ShipperName = Text
  where not it.is_blank() and it.char_count() <= 80, "Enter a name of up to 80 characters."

pub type ShortText = Text where it.char_count() <= 80, "Keep this to 80 characters."

pub data Shipper {
  name: ShipperName,
  contact: ShortText,
  phone: ShortText,
  owner_id: Text,  // the salesperson who looks after it
  progress: Progress = :new,
  next_call: time.Date? = none,
}

pub data ShipperIndexes { name: store.Index<Text> }

pub ShipperIndexes is store.Indexes<Text, Shipper> {
  fn add_keys(edit self, _id: Text, shipper: Shipper) { @name.add(names.key(shipper.name)) }
}

pub type Note = Text where it.char_count() <= 2_000, "Keep the note to 2,000 characters."

// Each is saved as a private row whose owner is its shipper's id.
pub data PhoneCall { at: Moment, user_id: Text, outcome: Outcome, note: Note }

pub data PhoneCallIndexes { shipper: store.Index<Text> }

pub PhoneCallIndexes is store.Indexes<Text, Private<PhoneCall>> {
  fn add_keys(edit self, _id: Text, call: Private<PhoneCall>) { @shipper.add(call.owner) }
}

// A truckload that a shipper sends every week.
pub data Load { shipper_id: Text, lane: Lane }

pub data LoadIndexes { shipper: store.Index<Text> }

pub LoadIndexes is store.Indexes<Text, Load> {
  fn add_keys(edit self, _id: Text, load: Load) { @shipper.add(load.shipper_id) }
}

// Whole dollars for each load.
pub type Rate = Int where 1 <= it <= 100_000, "Enter whole dollars, from 1 to 100,000."

// A trial has its last day.
pub type Agreement = trial(time.Date) | contract

pub data Terms { agreement: Agreement, rate: Rate }

pub type Reason = Text
  where not it.is_blank() and it.char_count() <= 300, "Say why, in up to 300 characters."

// A trip that has been sold to carry a load.
pub data Sale {
  load_id: Text,
  shipper_id: Text,
  seller_id: Text,
  sold_at: Moment,
  terms: Terms,
  release_request: Reason? = none,
}

pub data SaleIndexes { load: store.Index<Text>, shipper: store.Index<Text> }

pub SaleIndexes is store.Indexes<Text, Sale> {
  fn add_keys(edit self, _trip_id: Text, sale: Sale) {
    @load.add(sale.load_id)
    @shipper.add(sale.shipper_id)
  }
}

pub type Happening =
  | sold(Terms)
  | terms_changed(Terms)
  | truck_changed(from: Text, to: Text)
  | release_asked(Text)
  | kept
  | released

// The routes and the shipper's name are copied, so that this still reads true once they've changed
// or gone. `load_route` is none if the load's towns were its trip's.
pub data Event {
  at: Moment,
  user_id: Text,
  lane: Lane,
  shipper: Text,
  what: Happening,
  load_route: Route? = none,
}

pub data EventIndexes { in_order: store.Index<Text> }

pub EventIndexes is store.Indexes<(Text, Text), Event> {
  fn add_keys(edit self, key: (Text, Text), _event: Event) { @in_order.add(key.1) }
}

pub type State {
  // By user id. Show these to others, and not email addresses.
  pub names: store.Table<Text, UserName, store.InMemory, NameIndexes> = store.Table(),
  pub trips: store.Table<Text, Trip, store.InMemory, TripIndexes> = store.Table(),
  pub shippers: store.Table<Text, Shipper, store.InMemory, ShipperIndexes> = store.Table(),
  pub phone_calls: store.Table<Text, Private<PhoneCall>, store.InMemory, PhoneCallIndexes> =
    store.Table(),
  pub loads: store.Table<Text, Load, store.InMemory, LoadIndexes> = store.Table(),

  // By trip id, so a trip has room for only one.
  pub sales: store.Table<Text, Sale, store.InMemory, SaleIndexes> = store.Table(),

  // By trip id, and then an id that sorts after all earlier events'.
  pub history: store.Table<(Text, Text), Event, store.InMemory, EventIndexes> = store.Table(),
  pub nearby: Nearby = store.Table(),
}

// The rules find sales by the same indexes as the code, so both would overlook one that an index
// left out. The claims on these two functions go by the rows themselves.
pub fn State.is_load_sold(self, load_id: Str) -> Bool {
  claim result == any _, sale in @sales.contents() { sale.load_id == load_id }

  @sales.count_by(it => it.load, load_id) > 0
}

pub fn State.has_deal(self, shipper_id: Str) -> Bool {
  claim result == any _, sale in @sales.contents() { sale.shipper_id == shipper_id }

  @sales.count_by(it => it.shipper, shipper_id) > 0
}

// The empty miles that the deal on this trip removes. It's 0 if the trip isn't sold.
pub fn State.filled_miles(self, trip_id: Str) -> Int {
  claim result == @filled_by_the_rule(trip_id)

  sale = @sales.get(trip_id) else return 0
  (some(trip), some(load)) = (@trips.get(trip_id), @loads.get(sale.load_id)) else return 0
  matching.miles_removed(@nearby, load.lane, trip.lane, trip.miles)
}

pub spec fn State.filled_by_the_rule(self, trip_id: Str) -> Int {
  if @sales.row(trip_id) is some(sale)
      and @trips.row(trip_id) is some(trip)
      and @loads.row(sale.load_id) is some(load) {
    matching.removable(@nearby, load.lane, trip.lane, trip.miles)
  } else {
    0
  }
}

pub spec fn State.all_deals_match(self) -> Bool {
  every trip_id, _ in @sales.contents() { @filled_by_the_rule(trip_id) > 0 }
}

// Gives a sale whose load doesn't match its trip. A change that would leave one is refused.
pub fn State.unmatched_sale(self) -> Sale? {
  claim (result is none) == @all_deals_match()

  @sales.all().to_list().first_where(((trip_id, _)) => @filled_miles(trip_id) == 0)?.1
}

// Whether no other account has this one's name, in any spelling.
pub spec fn State.has_own_name(self, user_id: Str) -> Bool {
  every other_id, other_name in @names.contents() {
    if other_id != user_id and @names.row(user_id) is some(name) {
      names.key(other_name) != names.key(name)
    }
  }
}

// Gives the id of another account that has this one's name.
pub fn State.namesake(self, user_id: Str) -> Text? {
  claim (result is none) == @has_own_name(user_id)

  name = try @names.get(user_id)
  @names.all_with_key(it => it.name, names.key(name)).keys().first_where(id => id != user_id)
}

pub fn State.shipper_name(self, id: Str) -> Text {
  @shippers.get(id)?.name else panic("a shipper outlasts its loads and sales")
}

pub fn State.load_lane(self, sale: Sale) -> Lane {
  @loads.get(sale.load_id)?.lane else panic("a sold load isn't removed")
}

pub State is store.Tables

pub const database = saved_state.Database<State>.new()

// Users sign in with an email address that they've shown is theirs. Their session is in a cookie.
pub const store_options: saved_state.Options = saved_state.Options {
  members: members.Options {
    token_transport: :cookie,
    names: :confirmed_emails,
    top_role: Role.manager.rank(),  // so that a manager who leaves can be removed by another
  },
}
