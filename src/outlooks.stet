// What one load could do about the empty trips, or why it can't do anything.
import ../share/lanes { Lane }
import ./board { Board }
import ./matching
import ./matching { Difference }
import ./ranking { Fill }
import ./state { Agreement, State }

// `removed` is how many of its miles the load fills, or would fill.
pub data TripLink { id: Text, lane: Lane, miles: Int, removed: Int }

pub type Outlook =
  | sold(TripLink, Agreement)
  | open(TripLink)
  | spare(TripLink)  // The ranking has put the shipper's other loads on every trip that it matches.
  | taken(TripLink, Text)  // The text is the name of the shipper that has the trip.
  | near(TripLink, Difference)
  | no_match

// `fills` are those that the load's shipper is ranked by.
pub fn of_load(db: State, load_id: Str, lane: Lane, fills: [Fill], open: Board) -> Outlook {
  if db.sales.all_with_key(it => it.load, load_id).to_list().first() is some((trip_id, sale)) {
    return :sold(link_to(db, trip_id, lane), sale.terms.agreement)
  }

  if fills.first_where(it => it.load.id == load_id) is some(fill) {
    return :open(link_to(db, fill.trip.id, lane))
  }

  if open.best_trip_for(lane) is some(trip) { return :spare(link_to(db, trip.id, lane)) }
  for row in db.sales.all() {
    trip = link_to(db, row.key(), lane)
    if trip.removed > 0 { return :taken(trip, db.shipper_name(row.value().shipper_id)) }
  }

  for trip in open.trips {
    if matching.near_miss(db.nearby, lane, trip) is some(difference) {
      return :near(link_to(db, trip.id, lane), difference)
    }
  }

  :no_match
}

fn link_to(db: State, id: Str, load: Lane) -> TripLink {
  trip = db.trips.get(id) else panic("an open or a sold trip is saved")
  removed = matching.miles_removed(db.nearby, load, trip.lane, trip.miles)
  TripLink { id, lane: trip.lane, miles: trip.miles, removed }
}
