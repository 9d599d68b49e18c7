// Correcting a town's name in every trip, load and pair at once.
import calls
import server/backend { User }
import ../share/towns
import ../share/towns { Town }
import ./access
import ./places
import ./state { State }

// How many of each have a town.
pub data Uses { trips: Int, loads: Int, pairs: Int }

export query uses(user: User, db: State, town: Town) -> Uses {
  access.permit(user, :manage)
  Uses {
    trips: db.trips.all().values().count(trip => trip.lane.route.has(town)),
    loads: db.loads.all().values().count(load => load.lane.route.has(town)),
    pairs: db.nearby.all().keys().count(pair => pair.route().has(town)),
  }
}

// `town` is spelled as it's saved. Returns the spelling that took its place.
export mutation correct(user: User, edit db: State, town: Town, typed: Town) -> Town {
  access.permit(user, :manage)
  known = db.towns_in_use()
  if not known.has(town) { fail calls.invalid("{town} is no longer in use.") }
  if typed == town { return town }
  places.check_complete(typed)
  name = places.spelling_of(typed, known.filter(other => other != town))
  if name == town { return town }
  if towns.key(name) != towns.key(town) {
    check_nothing_runs_between(db, town, name)
    check_no_deal_has(db, town)
  }

  db.rename_town(town, name)
  name
}

fn check_nothing_runs_between(db: State, town: Town, other: Town) {
  why = "between {town} and {other}, so they can't be made one town"
  for (_, trip) in db.trips.all().to_list() {
    if trip.lane.route.has(town) and trip.lane.route.has(other) {
      fail calls.invalid("Truck {trip.truck} has a trip on {trip.lane.weekday.label} {why}.")
    }
  }

  for (_, load) in db.loads.all().to_list() {
    if load.lane.route.has(town) and load.lane.route.has(other) {
      shipper = db.shipper_name(load.shipper_id)
      fail calls.invalid("{shipper} has a load on {load.lane.weekday.label} {why}.")
    }
  }
}

// A manager could otherwise move a sold trip or its load anywhere, in place of having it released.
fn check_no_deal_has(db: State, town: Town) {
  for (trip_id, sale) in db.sales.all().to_list() {
    trip = db.trips.get(trip_id) else panic("a sold trip isn't removed")
    if trip.lane.route.has(town) or db.load_lane(sale).route.has(town) {
      buyer = db.shipper_name(sale.shipper_id)
      fail calls.invalid(
        "The deal with {buyer} starts or ends in {town}. A dispatcher has to release its trip first."
      )
    }
  }
}
