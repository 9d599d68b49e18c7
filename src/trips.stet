// The weekly trips on which trucks come home empty.
import calls
import server/backend { Tx, User }
import ../share/lanes { Lane, Route, Trailer, Weekday, Weekdays }
import ./access
import ./state { Miles, State, Trip, Truck }

// The same trip, on each of several days.
pub data NewTrips { route: Route, weekdays: Weekdays, trailer: Trailer, miles: Miles, truck: Truck }

pub data ListedTrip { key id: Text, lane: Lane, miles: Int, truck: Text }

// Gives the longest trips first.
export query list(user: User, db: State) -> List<ListedTrip> {
  access.permit(user, :look)
  listed = db.trips.all().map(row => {
    Trip { lane, miles, truck } = row.value()
    ListedTrip { id: row.key(), lane, miles, truck }
  })

  listed.sorted_by(trip => -trip.miles)
}

export mutation add(user: User, edit db: State, edit tx: Tx, new: NewTrips) {
  access.permit(user, :plan_trips)
  for weekday in Weekday.all {
    if not new.weekdays.has(weekday) { continue }
    lane = Lane { route: new.route, weekday, trailer: new.trailer }
    save(edit db, tx.new_id(), Trip { lane, miles: new.miles, truck: new.truck })
  }
}

fn save(edit db: State, id: Str, trip: Trip) {
  day = trip.lane.weekday
  twin = db.trips.find(it => it.truck_day, state.truck_day(trip.truck, day))
  if twin is some((other_id, other)) and other_id != id {
    fail calls.invalid(
      "Truck {other.truck} already comes home empty on {day.label}, from {other.lane.route.from}.",
      field: "truck",
    )
  }

  db.trips.put(id, trip)
}
