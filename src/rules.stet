// The rules that run after every change, whichever mutation made it. If one is broken, nothing is
// saved. Each `proved require` has `stet prove` show that no mutation can break the rule above it.
//
// They name the roles themselves, and don't ask access.stet, so that a slip there is noticed.
part of state

pub State is saved_state.Stored {
  keeps_members = true
  keeps_jobs = true
  staff_role = Role.manager.rank()  // The lowest rank for an export that takes `Staff`.

  fn rules(before: State, after: State, edit tx: saved_state.Tx) {
    // A new table won't compile until it's listed here.
    State { names, trips, shippers, phone_calls, loads, sales, history } = after
    is_dispatcher = tx.role == Role.dispatcher.rank()
    is_manager = tx.role == Role.manager.rank()

    only_own_name = names.all_changes(before.names, (id, _, _) => id == tx.user_id)
    tx.guard_rule("only a manager can set someone else's name", only_own_name or is_manager)

    by_planner = trips.all_changes(before.trips, (_, _, _) => is_dispatcher or is_manager)
    kept_planners = tx.keeps_rule("only a dispatcher or a manager changes a trip", by_planner)
    proved require kept_planners

    by_owner = shippers.all_old_rows(before.shippers, shipper => may_own(tx, shipper.owner_id))
      and shippers.all_new_values(
        before.shippers,
        shipper => shipper.owner_id,
        id => may_own(tx, id),
      )

    kept_owners = tx.keeps_rule("only its salesperson or a manager changes a shipper", by_owner)
    proved require kept_owners

    own_calls = phone_calls.all_old_rows(
      before.phone_calls,
      call => works_on(tx, before, call.owner),
    )
      and phone_calls.all_new_values(
        before.phone_calls,
        call => call.owner,
        id => works_on(tx, after, id),
      )
    kept_own_calls =
      tx.keeps_rule("only its shipper's salesperson or a manager logs a call", own_calls)
    proved require kept_own_calls

    own_loads = loads.all_old_rows(before.loads, load => works_on(tx, before, load.shipper_id))
      and loads.all_new_values(before.loads, load => load.shipper_id, id => works_on(tx, after, id))
    kept_own_loads =
      tx.keeps_rule("only its shipper's salesperson or a manager changes a load", own_loads)
    proved require kept_own_loads

    own_sales = sales.all_new_values(
      before.sales,
      sale => (sale.shipper_id, sale.terms),
      deal => works_on(tx, after, deal.0),
    )
    kept_own_sales =
      tx.keeps_rule("only its shipper's salesperson or a manager sets a deal's terms", own_sales)
    proved require kept_own_sales

    own_requests = sales.all_new_values(
      before.sales,
      sale => (sale.shipper_id, sale.release_request),
      request => works_on(tx, after, request.0) or (is_dispatcher and request.1 is none),
    )
    kept_own_requests =
      tx.keeps_rule("only its shipper's salesperson or a manager asks for a release", own_requests)
    proved require kept_own_requests

    not_resold = sales.all_changes(before.sales, (_, old_sale, new_sale) => {
      (some(was), some(sale)) = (old_sale, new_sale) else return true
      sale.load_id == was.load_id
        and sale.seller_id == was.seller_id
        and sale.sold_at == was.sold_at
    })

    kept_not_resold = tx.keeps_rule("nobody sells a trip that's already sold", not_resold)
    proved require kept_not_resold

    by_dispatcher =
      sales.all_changes(before.sales, (_, _, sale) => sale is not none or is_dispatcher)
    kept_releases = tx.keeps_rule("only a dispatcher releases a sold trip", by_dispatcher)
    proved require kept_releases

    is_recorded = sales.all_changes(before.sales, (trip_id, _, _) => {
      history.count_under(trip_id) > before.history.count_under(trip_id)
    })

    kept_records = tx.keeps_rule("every change to a deal is in the history", is_recorded)
    proved require kept_records

    only_grows = history.all_old_rows(before.history, _ => false)
    kept_history = tx.keeps_rule("the history is never edited", only_grows)
    proved require kept_history
  }

  // A new release also tests these on the rows that it starts with.
  fn invariants(before: State, after: State, edit checks: saved_state.Checks) {
    State { trips, shippers, phone_calls, loads, sales, .. } = after

    is_match = sales.all_changes(before.sales, (trip_id, old_sale, new_sale) => {
      sale = new_sale else return true
      is_same_load = old_sale?.load_id == sale.load_id and old_sale?.shipper_id == sale.shipper_id
      is_same_load or carries_its_load(after, trip_id, sale)
    })

    kept_matches = checks.keeps_rule("a trip is only sold to a load that matches it", is_match)
    proved require kept_matches

    one_trip_each = sales.all_new_values(
      before.sales,
      sale => sale.load_id,
      load_id => sales.count_by(it => it.load, load_id) <= 1,
    )
    kept_one_trip_each = checks.keeps_rule("no load is sold onto two trips", one_trip_each)
    proved require kept_one_trip_each

    trips_stay = trips.all_changes(before.trips, (id, was, trip) => {
      was is none or trip?.lane == was?.lane or not sales.has(id)
    })

    kept_trips = checks.keeps_rule("a sold trip isn't moved or removed", trips_stay)
    proved require kept_trips

    loads_stay = loads.all_changes(before.loads, (id, was, _) => {
      was is none or sales.count_by(it => it.load, id) == 0
    })

    kept_loads = checks.keeps_rule("a sold load isn't changed or removed", loads_stay)
    proved require kept_loads

    shippers_stay = shippers.all_changes(before.shippers, (id, _, shipper) => {
      shipper is not none or sales.count_by(it => it.shipper, id) == 0
    })

    kept_shippers = checks.keeps_rule("a shipper that has a trip isn't removed", shippers_stay)
    proved require kept_shippers

    nothing_left = shippers.all_changes(before.shippers, (id, _, shipper) => {
      shipper is not none
        or (loads.count_by(it => it.shipper, id) == 0
          and phone_calls.count_by(it => it.shipper, id) == 0)
    })

    checks.guard_rule("a shipper's loads and calls go when it does", nothing_left)
  }
}

fn may_own(tx: saved_state.Tx, owner_id: Str) -> Bool {
  tx.role == Role.manager.rank() or (tx.role == Role.salesperson.rank() and owner_id == tx.user_id)
}

fn works_on(tx: saved_state.Tx, db: State, shipper_id: Str) -> Bool {
  db.shippers.get(shipper_id) is some(shipper) and may_own(tx, shipper.owner_id)
}

fn carries_its_load(db: State, trip_id: Str, sale: Sale) -> Bool {
  trip = db.trips.get(trip_id) else return false
  load = db.loads.get(sale.load_id) else return false
  load.shipper_id == sale.shipper_id and load.lane == trip.lane
}
