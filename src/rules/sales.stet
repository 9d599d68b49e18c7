// A trip is sold once, to a load that matches it, and stays as it was sold.
part of state

fn sale_rules(before: State, after: State, edit tx: saved_state.Tx) {
  sold_once =
    tx.keeps_rule("nobody sells a trip that's already sold", is_never_resold(before, after))
  proved require sold_once

  credited =
    tx.keeps_rule("a new sale says who made it and when", new_sales_are_credited(before, after, tx))
  proved require credited

  buyers = tx.keeps_rule("a sold trip never passes to another name", buyers_stay(before, after))
  proved require buyers
}

fn sale_invariants(before: State, after: State, edit checks: saved_state.Checks) {
  matched =
    checks.keeps_rule("a trip is only sold to a load that matches it", sales_match(before, after))
  proved require matched

  one_each = checks.keeps_rule("no load is sold onto two trips", loads_have_one_trip(before, after))
  proved require one_each

  // The prover follows a correction's edits only for a rule that's written out in place.
  sold_trips_stay = after.trips.all_changes(before.trips, (id, old_trip, new_trip) => {
    was = old_trip else return true
    not after.sales.has(id) or (new_trip is some(trip) and lanes.is_same_lane(trip.lane, was.lane))
  })

  trips = checks.keeps_rule("a sold trip isn't moved or removed", sold_trips_stay)
  proved require trips

  sold_loads_stay = after.loads.all_changes(before.loads, (id, old_load, new_load) => {
    was = old_load else return true
    after.sales.count_by(it => it.load, id) == 0
      or (new_load is some(load)
        and load.shipper_id == was.shipper_id
        and lanes.is_same_lane(load.lane, was.lane))
  })

  loads = checks.keeps_rule("a sold load isn't moved or removed", sold_loads_stay)
  proved require loads

  edits_no_sold_load = after.loads.all_changes(before.loads, (id, was, _) => {
    was is none or after.sales.count_by(it => it.load, id) == 0
  })

  still_matched = checks.keeps_rule(
    "no change of miles, pairs or spellings undoes a match",
    matches_last(before, after) and (edits_no_sold_load or after.unmatched_sale() is none),
  )
  proved require still_matched

  shippers =
    checks.keeps_rule("a shipper that has a trip isn't removed", customers_stay(before, after))
  proved require shippers
}

fn is_never_resold(before: State, after: State) -> Bool {
  after.sales.all_changes(before.sales, (_, old_sale, new_sale) => {
    (some(was), some(sale)) = (old_sale, new_sale) else return true
    sale.load_id == was.load_id and sale.seller_id == was.seller_id and sale.sold_at == was.sold_at
  })
}

fn new_sales_are_credited(before: State, after: State, tx: saved_state.Tx) -> Bool {
  after.sales.all_changes(before.sales, (_, old_sale, new_sale) => {
    (none, some(sale)) = (old_sale, new_sale) else return true
    sale.seller_id == tx.user_id and sale.sold_at == tx.now
  })
}

// People know a buyer by its name, so it isn't enough that a sale keeps its shipper's id.
fn buyers_stay(before: State, after: State) -> Bool {
  keep_shippers = after.sales.all_changes(before.sales, (_, old_sale, new_sale) => {
    (some(was), some(sale)) = (old_sale, new_sale) else return true
    sale.shipper_id == was.shipper_id
  })

  keep_names = after.shippers.all_changes(before.shippers, (id, old_shipper, new_shipper) => {
    (some(was), some(shipper)) = (old_shipper, new_shipper) else return true
    after.sales.count_by(it => it.shipper, id) == 0
      or names.key(shipper.name) == names.key(was.name)
  })

  keep_shippers and keep_names
}

fn sales_match(before: State, after: State) -> Bool {
  after.sales.all_changes(before.sales, (trip_id, old_sale, new_sale) => {
    sale = new_sale else return true
    is_same_load = old_sale?.load_id == sale.load_id and old_sale?.shipper_id == sale.shipper_id
    is_same_load or carries_its_load(after, trip_id, sale)
  })
}

fn carries_its_load(db: State, trip_id: Str, sale: Sale) -> Bool {
  trip = db.trips.get(trip_id) else return false
  load = db.loads.get(sale.load_id) else return false
  load.shipper_id == sale.shipper_id
    and matching.miles_removed(db.nearby, load.lane, trip.lane, trip.miles) > 0
}

fn loads_have_one_trip(before: State, after: State) -> Bool {
  after.sales.all_new_values(
    before.sales,
    sale => sale.load_id,
    id => after.sales.count_by(it => it.load, id) <= 1,
  )
}

fn matches_last(before: State, after: State) -> Bool {
  after.trips.all_changes(before.trips, (id, was, _) => {
    was is none or not after.sales.has(id) or after.filled_miles(id) > 0
  })
    and (after.nearby.all_changes(before.nearby, (_, was, _) => was is none)
      or after.unmatched_sale() is none)
}

fn customers_stay(before: State, after: State) -> Bool {
  after.shippers.all_changes(before.shippers, (id, _, shipper) => {
    shipper is not none or after.sales.count_by(it => it.shipper, id) == 0
  })
}
