// Who may make each change. These name the roles themselves, and don't ask access.stet, so that a
// slip there is noticed.
part of state

// ## Deals

fn deal_role_rules(before: State, after: State, edit tx: saved_state.Tx) {
  releases = tx.keeps_rule("only a dispatcher releases a sold trip", may_release(before, after, tx))
  proved require releases

  trucks = tx.keeps_rule(
    "only a dispatcher changes a sold trip's truck",
    may_change_sold_trucks(before, after, tx),
  )
  proved require trucks

  may_respell_sold_loads = after.loads.all_changes(before.loads, (id, was, _) => {
    was is none or after.sales.count_by(it => it.load, id) == 0 or is_by(tx, :manager)
  })

  spellings = tx.keeps_rule(
    "only a manager respells a sold trip's or a sold load's towns",
    may_respell_sold_loads and may_respell_sold_trips(before, after, tx),
  )
  proved require spellings

  terms = tx.keeps_rule(
    "only its shipper's salesperson or a manager sets a deal's terms",
    may_set_terms(before, after, tx),
  )
  proved require terms

  requests = tx.keeps_rule(
    "only its shipper's salesperson or a manager asks for a release",
    may_ask_release(before, after, tx),
  )
  proved require requests
}

fn may_release(before: State, after: State, tx: saved_state.Tx) -> Bool {
  after.sales.all_changes(before.sales, (_, _, sale) => sale is not none or is_by(tx, :dispatcher))
}

fn may_change_sold_trucks(before: State, after: State, tx: saved_state.Tx) -> Bool {
  after.trips.all_changes(before.trips, (id, _, _) => {
    truck_swap(before, after, id) is none or is_by(tx, :dispatcher)
  })
}

fn may_respell_sold_trips(before: State, after: State, tx: saved_state.Tx) -> Bool {
  after.trips.all_changes(before.trips, (id, was, trip) => {
    was is none or trip?.lane == was?.lane or not after.sales.has(id) or is_by(tx, :manager)
  })
}

fn may_set_terms(before: State, after: State, tx: saved_state.Tx) -> Bool {
  after.sales.all_new_values(
    before.sales,
    sale => (sale.shipper_id, sale.terms),
    ((shipper_id, _)) => works_on(tx, after, shipper_id),
  )
}

// A dispatcher may only turn a request down.
fn may_ask_release(before: State, after: State, tx: saved_state.Tx) -> Bool {
  after.sales.all_new_values(
    before.sales,
    sale => (sale.shipper_id, sale.release_request),
    ((shipper_id, request)) => works_on(tx, after, shipper_id)
      or (is_by(tx, :dispatcher) and request is none),
  )
}

// ## Trips and nearby towns

fn trip_role_rules(before: State, after: State, edit tx: saved_state.Tx) {
  trips = tx.keeps_rule(
    "only a dispatcher or a manager changes a trip",
    may_change_trips(before, after, tx),
  )
  proved require trips

  pairs = tx.keeps_rule(
    "only a dispatcher or a manager changes the nearby towns",
    may_change_pairs(before, after, tx),
  )
  proved require pairs
}

fn may_change_trips(before: State, after: State, tx: saved_state.Tx) -> Bool {
  after.trips.all_changes(before.trips, (_, _, _) => is_by(tx, :dispatcher) or is_by(tx, :manager))
}

fn may_change_pairs(before: State, after: State, tx: saved_state.Tx) -> Bool {
  after.nearby.all_changes(
    before.nearby,
    (_, _, _) => is_by(tx, :dispatcher) or is_by(tx, :manager),
  )
}

// ## Shippers, with their loads and calls

fn shipper_role_rules(before: State, after: State, edit tx: saved_state.Tx) {
  shippers = tx.keeps_rule(
    "only its salesperson or a manager changes a shipper",
    may_change_shippers(before, after, tx),
  )
  proved require shippers

  // The prover follows a mutation's loop over rows only for a rule that's written out in place.
  (old_loads, old_calls) = (before.loads, before.phone_calls)
  are_own_loads = after.loads.all_old_rows(old_loads, it => works_on(tx, before, it.shipper_id))
    and after.loads.all_new_values(old_loads, it => it.shipper_id, id => works_on(tx, after, id))
  loads = tx.keeps_rule("only its shipper's salesperson or a manager changes a load", are_own_loads)
  proved require loads

  are_own_calls = after.phone_calls.all_old_rows(old_calls, it => works_on(tx, before, it.owner))
    and after.phone_calls.all_new_values(old_calls, it => it.owner, id => works_on(tx, after, id))
  calls = tx.keeps_rule("only its shipper's salesperson or a manager logs a call", are_own_calls)
  proved require calls
}

fn may_change_shippers(before: State, after: State, tx: saved_state.Tx) -> Bool {
  (was, now) = (before.shippers, after.shippers)
  now.all_old_rows(was, shipper => may_own(tx, shipper.owner_id))
    and now.all_new_values(was, shipper => shipper.owner_id, id => may_own(tx, id))
}

// ## People's names

fn name_role_rules(before: State, after: State, edit tx: saved_state.Tx) {
  renames = tx.keeps_rule("only a manager changes a name", may_change_names(before, after, tx))
  proved require renames
}

// No role is above a manager's, and a proof only knows that `Staff` have at least that.
fn may_change_names(before: State, after: State, tx: saved_state.Tx) -> Bool {
  after.names.all_changes(
    before.names,
    (id, was, _) => is_joining(tx, id, was) or tx.role >= Role.manager.rank(),
  )
}

// ## Who is asking

fn works_on(tx: saved_state.Tx, db: State, shipper_id: Str) -> Bool {
  db.shippers.get(shipper_id) is some(shipper) and may_own(tx, shipper.owner_id)
}

fn may_own(tx: saved_state.Tx, owner_id: Str) -> Bool {
  is_by(tx, :manager) or (is_by(tx, :salesperson) and owner_id == tx.user_id)
}

fn is_by(tx: saved_state.Tx, role: Role) -> Bool { tx.role == role.rank() }
