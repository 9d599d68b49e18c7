// Reads what's for sale, and who might buy it, out of the store.
import ./matching { FreeLoad, OpenTrip }
import ./ranking { Candidate, Market }
import ./state { State }

// A shipper that has said no isn't a candidate.
pub fn current(db: State) -> Market {
  willing = db.shippers.all().to_list().filter(((_, shipper)) => shipper.progress is not :declined)
  Market { trips: open_trips(db), candidates: willing.map(((id, _)) => candidate(db, id)) }
}

pub fn open_trips(db: State) -> List<OpenTrip> {
  claim every trip in result { db.sales.row(trip.id) is none }

  unsold = db.trips.all().to_list().filter(((id, _)) => not db.sales.has(id))
  unsold.map(((id, trip)) => OpenTrip { id, lane: trip.lane, miles: trip.miles })
}

pub fn candidate(db: State, shipper_id: Str) -> Candidate {
  claim every load in result.loads { db.sales.count_by(it => it.load, load.id) == 0 }

  rows = db.loads.all_with_key(it => it.shipper, shipper_id).to_list()
  unsold = rows.filter(((id, _)) => not db.is_load_sold(id))
  Candidate { shipper_id, loads: unsold.map(((id, load)) => FreeLoad { id, lane: load.lane }) }
}
