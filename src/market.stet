// Reads what's for sale, and who might buy it, out of the store.
import ./matching { FreeLoad, TripToFill }
import ./ranking { Candidate, Market }
import ./state { State }

// A shipper that has said no isn't a candidate.
pub fn current(db: State) -> Market {
  claim is_current(result, db)

  willing = db.shippers.all().to_list().filter(((_, shipper)) => shipper.progress is not :declined)
  Market {
    trips: open_trips(db),
    candidates: willing.map(((id, _)) => candidate(db, id)),
    nearby: copy db.nearby,
  }
}

pub fn open_trips(db: State) -> List<TripToFill> {
  claim are_the_open_trips(result, db)

  unsold = db.trips.all().to_list().filter(((id, _)) => not db.sales.has(id))
  unsold.map(((id, trip)) => TripToFill(id, trip))
}

pub fn candidate(db: State, shipper_id: Str) -> Candidate {
  claim result.shipper_id == shipper_id and has_its_free_loads(result, db)

  rows = db.loads.all_with_key(it => it.shipper, shipper_id).to_list()
  prove every id: Text {
    if db.loads.row(id) is some(load) and load.shipper_id == shipper_id {
      rows.map(row => row.0).has(id)
    }
  }

  prove every id: Text {
    if db.loads.row(id) is some(load) and load.shipper_id == shipper_id { rows.has((id, load)) }
  }

  unsold = rows.filter(((id, _)) => not db.is_load_sold(id))
  loads = unsold.map(((id, load)) => FreeLoad { id, lane: load.lane })
  prove every (id, load) in rows {
    has_trip(db, id) or loads.has(FreeLoad { id, lane: load.lane })
  }

  Candidate { shipper_id, loads }
}

// ## What the claims mean

pub spec fn is_current(for_sale: Market, db: State) -> Bool {
  are_the_open_trips(for_sale.trips, db)
    and identical(for_sale.nearby, db.nearby)
    and for_sale.candidates.all_distinct(it => it.shipper_id)
    and (every it in for_sale.candidates {
      is_willing(db, it.shipper_id) and has_its_free_loads(it, db)
    })
    and every id: Text {
      if is_willing(db, id) { for_sale.candidates.any(it => it.shipper_id == id) }
    }
}

pub spec fn is_willing(db: State, shipper_id: Str) -> Bool {
  db.shippers.row(shipper_id) is some(shipper) and shipper.progress is not :declined
}

// Whether it's unsold, and has the lane and the miles that are saved.
pub spec fn is_open(db: State, trip: TripToFill) -> Bool {
  db.trips.row(trip.id) is some(saved)
    and saved.lane == trip.lane
    and saved.miles == trip.miles
    and db.sales.row(trip.id) is none
}

// Whether it's this shipper's, is unsold, and has the lane that's saved.
pub spec fn is_free(db: State, shipper_id: Str, load: FreeLoad) -> Bool {
  db.loads.row(load.id) is some(saved)
    and saved.shipper_id == shipper_id
    and saved.lane == load.lane
    and not has_trip(db, load.id)
}

pub spec fn has_trip(db: State, load_id: Str) -> Bool {
  db.sales.rows_with(it => it.load, load_id).size() > 0
}

pub spec fn are_the_open_trips(trips: [TripToFill], db: State) -> Bool {
  opaque

  trips.all_distinct(trip => trip.id)
    and (every trip in trips { is_open(db, trip) })
    and every trip: TripToFill {
      if is_open(db, trip) { trips.has(trip) }
    }
}

pub spec fn has_its_free_loads(it: Candidate, db: State) -> Bool {
  opaque

  it.loads.all_distinct(load => load.id)
    and (every load in it.loads { is_free(db, it.shipper_id, load) })
    and every load: FreeLoad {
      if is_free(db, it.shipper_id, load) { it.loads.has(load) }
    }
}
