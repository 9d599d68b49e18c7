// The weekly trips on which trucks come home empty.
import calls { Edit, Seen }
import server/backend { Now, ServerZone, Tx, User }
import ../share/lanes { Haul, Lane, Route, Trailer, Weekday, Weekdays }
import ./access
import ./account
import ./board { Board }
import ./dates
import ./deals
import ./deals { ListedDeal }
import ./history
import ./market
import ./matching
import ./matching { FreeLoad, TripToFill }
import ./places
import ./ranking
import ./ranking { Candidate }
import ./state { Miles, Nearby, State, Trip, Truck }

// The same trip, on each of several days.
pub data NewTrips { route: Route, weekdays: Weekdays, trailer: Trailer, miles: Miles, truck: Truck }

// What a dispatcher has entered about a trip.
pub data Plan { lane: Lane, miles: Miles, truck: Truck }

// `prospects` is how many shippers have an unsold load that matches it.
pub data ListedTrip { key id: Text, plan: Plan, sold: ListedDeal?, prospects: Int }

// One of those shippers. `miles` is all that it would remove, on this trip and others.
pub data Suitor {
  key shipper_id: Text,
  loads: List<OfferedLoad>,
  name: Text,
  owner: Text,
  miles: Int,
  may_sell: Bool,
}

pub data OfferedLoad { key id: Text, haul: Haul }

pub data TripPage { plan: Plan, sold: ListedDeal?, suitors: List<Suitor> }

fn Plan.new(trip: Trip) -> Plan {
  Plan { lane: trip.lane, miles: trip.miles, truck: trip.truck }
}

// Gives the longest trips first.
export query list(user: User, now: Now, zone: ServerZone, db: State) -> List<ListedTrip> {
  access.permit(user, :look)
  (today, rows) = (dates.today(now, zone), db.trips.all().to_list())
  as_if_open = rows.map(((id, trip)) => TripToFill(id, trip))
  demand = market.current(db).demand(as_if_open)
  listed = rows.map(((id, trip)) => ListedTrip {
    id,
    plan: Plan(trip),
    sold: deals.on_trip(db, user, id, today),
    prospects: demand.shippers_for(id),
  })

  listed.sorted_by(trip => -trip.plan.miles)
}

export query one(user: User, now: Now, zone: ServerZone, db: State, id: Text) -> TripPage {
  claim if succeeds and db.sales.row(id) is none and db.trips.row(id) is some(saved) {
    offers_every_match(result.suitors, db, user, saved)
  }

  trip = access.trip(db, user, id, :look)
  TripPage {
    plan: Plan(trip),
    sold: deals.on_trip(db, user, id, dates.today(now, zone)),
    suitors: suitors(db, user, id, trip),
  }
}

// Gives the one with the most miles first. A sold trip counts as if it had been released, though
// its buyer is only listed if it has another load for it.
fn suitors(db: State, user: User, id: Str, trip: Trip) -> List<Suitor> {
  claim if succeeds and db.sales.row(id) is none { offers_every_match(result, db, user, trip) }

  sale = db.sales.get(id)
  this_trip = TripToFill(id, trip)
  var for_sale = market.current(db)
  if sale is some(sold) {
    // allow(lost-edit): it only asks what a release would do.
    for_sale.undo_sale(this_trip, sold.shipper_id, FreeLoad {
      id: sold.load_id,
      lane: db.load_lane(sold),
    })
  }

  open = Board(for_sale.trips, db.nearby)
  found = for_sale.candidates.filter_map(it => suitor(db, user, it, this_trip, open))
  prove if sale is none {
    every candidate in for_sale.candidates {
      every load in candidate.loads {
        if matching.removable(db.nearby, load.lane, trip.lane, trip.miles) > 0 {
          found.any(it => offers_to_sign(it, db, user, candidate.shipper_id, load.lane))
        }
      }
    }
  }

  prove if sale is none { offers_every_match(found, db, user, trip) }
  found.sorted_by(it => -it.miles)
}

// This is none if the shipper has no load for the trip.
fn suitor(db: State, user: User, candidate: Candidate, trip: TripToFill, open: Board) -> Suitor? {
  claim if succeeds and db.sales.row(trip.id) is none and market.has_its_free_loads(candidate, db) {
    every load in candidate.loads {
      if matching.removable(db.nearby, load.lane, trip.lane, trip.miles) > 0 {
        result is some(found) and offers_to_sign(found, db, user, candidate.shipper_id, load.lane)
      }
    }
  }

  (shipper_id, sold_load_id) = (candidate.shipper_id, db.sales.get(trip.id)?.load_id)
  loads = candidate.loads.filter(
    it => matching.matches(db.nearby, it.lane, trip) and sold_load_id != it.id
  )
  if loads.is_empty() { return none }
  standing = ranking.standing(candidate, open)
  ranked = standing.fills.first_where(it => it.trip.id == trip.id)
  shipper = access.shipper(db, user, shipper_id, :look)
  Suitor {
    shipper_id,
    loads: offers(db.nearby, trip, loads, ranked?.load.id),
    name: shipper.name,
    owner: account.name_of(db, shipper.owner_id),
    miles: standing.miles,
    may_sell: access.looks_after(user, shipper),
  }
}

// After the first, the load that would remove the most comes next. One load stands for all that
// have its towns.
fn offers(
  nearby: Nearby,
  trip: TripToFill,
  loads: [FreeLoad],
  first_id: Text?,
) -> List<OfferedLoad> {
  claim every load in loads { result.any(it => it.haul.route == load.lane.route) }
  claim every it in result {
    loads.any(load => load.id == it.id and load.lane.route == it.haul.route)
  }

  all = loads.map(it => OfferedLoad {
    id: it.id,
    haul: matching.haul(nearby, it.lane, trip.lane, trip.miles),
  })

  var routes = Set<Route>(), offered = List<OfferedLoad>()
  for load in all.sorted_by(it => (first_id != it.id, -it.haul.removed)) {
    if routes.add(load.haul.route) { offered.push(load) }
  }

  offered
}

export mutation add(user: User, edit db: State, edit tx: Tx, new: NewTrips) {
  access.permit(user, :plan_trips)
  for weekday in Weekday.all {
    invariant if (old db).spells_towns_one_way() { db.spells_towns_one_way() }

    if not new.weekdays.has(weekday) { continue }
    lane = places.respelled(db, Lane { route: new.route, weekday, trailer: new.trailer })
    (id, trip) = (tx.new_id(), Trip { lane, miles: new.miles, truck: new.truck })
    check_truck_is_free(db, id, trip)
    db.add_trip(id, trip)
  }
}

export mutation change(
  user: User,
  edit db: State,
  edit tx: Tx,
  id: Text,
  plan: Edit<Plan>,
) -> Plan {
  saved = access.trip(db, user, id, :plan_trips)
  Plan { lane, miles, truck } = plan.over(Plan(saved))
  changed = Trip { lane: places.respelled(db, lane), miles, truck }
  if changed.lane != saved.lane and db.sales.has(id) {
    fail calls.invalid(
      "This trip is sold. Its towns, day and trailer can't change until it's released."
    ).with_code("trip_sold")
  }

  if truck != saved.truck and db.sales.get(id) is some(sale) {
    access.permit(user, :swap_trucks)
    history.record(edit db, edit tx, id, sale, :truck_changed(saved.truck, truck))
  }

  if truck != saved.truck or lane.weekday != saved.lane.weekday {
    check_truck_is_free(db, id, changed)
  }

  db.put_trip(id, changed)
  if db.sales.get(id) is some(sale) and db.filled_miles(id) == 0 {
    fail calls.invalid(
      "The deal with {db.shipper_name(sale.shipper_id)} would then remove no empty miles.",
      field: "miles",
    )
  }

  Plan(changed)
}

export mutation remove(user: User, edit db: State, id: Text, seen: Seen<Plan>) {
  seen.check_unchanged(Plan(access.trip(db, user, id, :plan_trips)))
  if db.sales.has(id) {
    fail calls.invalid("This trip is sold. It has to be released first.")
  }

  db.trips.remove(id)
}

fn check_truck_is_free(db: State, id: Str, trip: Trip) {
  day = trip.lane.weekday
  alike = db.trips.all_with_key(it => it.truck_day, state.truck_day(trip.truck, day)).to_list()
  if alike.first_where(((other_id, _)) => other_id != id) is some((_, other)) {
    fail calls.invalid(
      "Truck {other.truck} already comes home empty on {day.label}, from {other.lane.route.from}.",
      field: "truck",
    )
  }
}

// ## What the claims mean

// No unsold load that matches the trip is left out, unless its shipper has said no.
spec fn offers_every_match(shown: [Suitor], db: State, user: User, trip: Trip) -> Bool {
  every shipper_id: Text {
    every load: FreeLoad {
      if market.is_willing(db, shipper_id)
          and market.is_free(db, shipper_id, load)
          and matching.removable(db.nearby, load.lane, trip.lane, trip.miles) > 0 {
        shown.any(it => offers_to_sign(it, db, user, shipper_id, load.lane))
      }
    }
  }
}

// Whether it has an unsold load of this shipper's in this lane, for just its sellers to sign.
spec fn offers_to_sign(shown: Suitor, db: State, user: User, shipper_id: Str, lane: Lane) -> Bool {
  shown.shipper_id == shipper_id
    and shown.may_sell == access.works_on(db, user, shipper_id)
    and shown.loads.any(it => market.is_free(db, shipper_id, FreeLoad { id: it.id, lane }))
}
