// The weekly trips on which trucks come home empty.
import calls { Edit, Seen }
import server/backend { Now, ServerZone, Tx, User }
import ../share/lanes { Lane, Route, Trailer, Weekday, Weekdays }
import ../share/refusals
import ./access
import ./dates
import ./deals
import ./deals { ListedDeal }
import ./history
import ./market
import ./matching { TripToFill }
import ./places
import ./state { Miles, State, Trip, Truck }
import ./suitors
import ./suitors { Suitor }

// The same trip, on each of several days.
pub data NewTrips { route: Route, weekdays: Weekdays, trailer: Trailer, miles: Miles, truck: Truck }

// What a dispatcher has entered about a trip.
pub data Plan { lane: Lane, miles: Miles, truck: Truck }

// `prospects` is how many shippers have an unsold load that matches it.
pub data ListedTrip { key id: Text, plan: Plan, sold: ListedDeal?, prospects: Int }

pub data TripPage { plan: Plan, sold: ListedDeal?, suitors: List<Suitor> }

fn Plan.new(trip: Trip) -> Plan {
  Plan { lane: trip.lane, miles: trip.miles, truck: trip.truck }
}

// Gives the longest trips first.
export query list(user: User, now: Now, zone: ServerZone, db: State) -> List<ListedTrip> {
  access.permit(user, :look)
  (today, rows) = (dates.today(now, zone), db.trips.all().to_list())
  as_if_open = rows.map(((id, trip)) => TripToFill(id, trip))
  demand = market.current(db).demand(as_if_open)
  listed = rows.map(((id, trip)) => ListedTrip {
    id,
    plan: Plan(trip),
    sold: deals.on_trip(db, user, id, today),
    prospects: demand.shippers_for(id),
  })

  listed.sorted_by(trip => -trip.plan.miles)
}

export query one(user: User, now: Now, zone: ServerZone, db: State, id: Text) -> TripPage {
  claim if succeeds and db.sales.row(id) is none and db.trips.row(id) is some(saved) {
    suitors.has_every_match(result.suitors, db, user, saved)
  }

  trip = access.trip(db, user, id, :look)
  TripPage {
    plan: Plan(trip),
    sold: deals.on_trip(db, user, id, dates.today(now, zone)),
    suitors: suitors.of_trip(db, user, id, trip),
  }
}

export mutation add(user: User, edit db: State, edit tx: Tx, new: NewTrips) {
  access.permit(user, :plan_trips)
  for weekday in Weekday.all {
    invariant if (old db).spells_towns_one_way() { db.spells_towns_one_way() }

    if not new.weekdays.has(weekday) { continue }
    lane = places.respelled(db, Lane { route: new.route, weekday, trailer: new.trailer })
    (id, trip) = (tx.new_id(), Trip { lane, miles: new.miles, truck: new.truck })
    check_truck_is_free(db, id, trip)
    db.add_trip(id, trip)
  }
}

export mutation change(
  user: User,
  edit db: State,
  edit tx: Tx,
  id: Text,
  plan: Edit<Plan>,
) -> Plan {
  saved = access.trip(db, user, id, :plan_trips)
  Plan { lane, miles, truck } = plan.over(Plan(saved))
  changed = Trip { lane: places.respelled(db, lane), miles, truck }
  if db.sales.get(id) is some(sale) {
    if changed.lane != saved.lane {
      fail calls.invalid(
        "This trip is sold. Its towns, day and trailer can't change until it's released."
      ).with_code(refusals.trip_sold)
    }

    if truck != saved.truck {
      access.permit(user, :swap_trucks)
      history.record(edit db, edit tx, id, sale, :truck_changed(saved.truck, truck))
    }

    save_edit(edit db, id, saved, changed)
    if db.filled_miles(id) == 0 { fail deals.would_remove_no_miles(db, sale) }
  } else {
    save_edit(edit db, id, saved, changed)
  }

  Plan(changed)
}

// An earlier release may have saved a twin of this trip, which mustn't stop other corrections.
fn save_edit(edit db: State, id: Str, saved: Trip, changed: Trip) {
  if changed.truck != saved.truck or changed.lane.weekday != saved.lane.weekday {
    check_truck_is_free(db, id, changed)
  }

  db.put_trip(id, changed)
}

export mutation remove(user: User, edit db: State, id: Text, seen: Seen<Plan>) {
  seen.check_unchanged(Plan(access.trip(db, user, id, :plan_trips)))
  if db.sales.has(id) {
    fail calls.invalid("This trip is sold. It has to be released first.")
  }

  db.trips.remove(id)
}

fn check_truck_is_free(db: State, id: Str, trip: Trip) {
  day = trip.lane.weekday
  alike = db.trips.all_with_key(it => it.truck_day, state.truck_day(trip.truck, day)).to_list()
  if alike.first_where(((other_id, _)) => other_id != id) is some((_, other)) {
    fail calls.invalid(
      "Truck {other.truck} already comes home empty on {day.label}, from {other.lane.route.from}.",
      field: "truck",
    )
  }
}
