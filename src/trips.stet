// The weekly trips on which trucks come home empty.
import calls { Edit, Seen }
import server/backend { Tx, User }
import ../share/lanes { Lane, Route, Trailer, Weekday, Weekdays }
import ./access
import ./places
import ./state { Miles, State, Trip, Truck }

// The same trip, on each of several days.
pub data NewTrips { route: Route, weekdays: Weekdays, trailer: Trailer, miles: Miles, truck: Truck }

// What a dispatcher has entered about a trip.
pub data Plan { lane: Lane, miles: Miles, truck: Truck }

pub data ListedTrip { key id: Text, plan: Plan }

fn Plan.new(trip: Trip) -> Plan {
  Plan { lane: trip.lane, miles: trip.miles, truck: trip.truck }
}

// Gives the longest trips first.
export query list(user: User, db: State) -> List<ListedTrip> {
  access.permit(user, :look)
  listed = db.trips.all().map(row => ListedTrip { id: row.key(), plan: Plan(row.value()) })
  listed.sorted_by(trip => -trip.plan.miles)
}

export query one(user: User, db: State, id: Text) -> ListedTrip {
  ListedTrip { id, plan: Plan(access.trip(db, user, id, :look)) }
}

export mutation add(user: User, edit db: State, edit tx: Tx, new: NewTrips) {
  access.permit(user, :plan_trips)
  for weekday in Weekday.all {
    if not new.weekdays.has(weekday) { continue }
    lane = places.respelled(db, Lane { route: new.route, weekday, trailer: new.trailer })
    (id, trip) = (tx.new_id(), Trip { lane, miles: new.miles, truck: new.truck })
    check_truck_is_free(db, id, trip)
    db.trips.insert(id, trip)
  }
}

export mutation change(user: User, edit db: State, id: Text, plan: Edit<Plan>) -> Plan {
  saved = access.trip(db, user, id, :plan_trips)
  Plan { lane, miles, truck } = plan.over(Plan(saved))
  changed = Trip { lane: places.respelled(db, lane), miles, truck }
  if changed.lane != saved.lane and db.sales.has(id) {
    fail calls.invalid(
      "This trip is sold. Its towns, day and trailer can't change until it's released."
    )
  }

  check_truck_is_free(db, id, changed)
  db.trips.put(id, changed)
  Plan(changed)
}

export mutation remove(user: User, edit db: State, id: Text, seen: Seen<Plan>) {
  seen.check_unchanged(Plan(access.trip(db, user, id, :plan_trips)))
  if db.sales.has(id) {
    fail calls.invalid("This trip is sold. It has to be released first.")
  }

  db.trips.remove(id)
}

fn check_truck_is_free(db: State, id: Str, trip: Trip) {
  day = trip.lane.weekday
  twin = db.trips.find(it => it.truck_day, state.truck_day(trip.truck, day))
  if twin is some((other_id, other)) and other_id != id {
    fail calls.invalid(
      "Truck {other.truck} already comes home empty on {day.label}, from {other.lane.route.from}.",
      field: "truck",
    )
  }
}
