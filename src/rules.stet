// The rules that run after every change, whichever mutation made it. If one is broken, nothing is
// saved. Each `proved require` has `stet prove` show that no mutation can break the rule above it.
part of state

pub State is saved_state.Stored {
  keeps_members = true
  keeps_jobs = true
  staff_role = Role.manager.rank()  // The lowest rank for an export that takes `Staff`.

  fn rules(before: State, after: State, edit tx: saved_state.Tx) {
    // A new table won't compile until it's listed here, and then it needs a rule.
    State {
      names: _,
      trips: _,
      shippers: _,
      phone_calls: _,
      loads: _,
      sales: _,
      history: _,
      nearby: _,
    } = after

    sold_once =
      tx.keeps_rule("nobody sells a trip that's already sold", is_never_resold(before, after))
    proved require sold_once

    credited = tx.keeps_rule(
      "a new sale says who made it and when",
      new_sales_are_credited(before, after, tx),
    )
    proved require credited

    releases =
      tx.keeps_rule("only a dispatcher releases a sold trip", may_release(before, after, tx))
    proved require releases

    buyers = tx.keeps_rule("a sold trip never passes to another name", buyers_stay(before, after))
    proved require buyers

    trucks = tx.keeps_rule(
      "only a dispatcher changes a sold trip's truck",
      may_change_sold_trucks(before, after, tx),
    )
    proved require trucks

    trips = tx.keeps_rule(
      "only a dispatcher or a manager changes a trip",
      may_change_trips(before, after, tx),
    )
    proved require trips

    pairs = tx.keeps_rule(
      "only a dispatcher or a manager changes the nearby towns",
      may_change_pairs(before, after, tx),
    )
    proved require pairs

    shippers = tx.keeps_rule(
      "only its salesperson or a manager changes a shipper",
      may_change_shippers(before, after, tx),
    )
    proved require shippers

    // The prover follows a mutation's loop over rows only for a rule that's written out here.
    (old_loads, old_calls) = (before.loads, before.phone_calls)
    are_own_loads = after.loads.all_old_rows(old_loads, it => works_on(tx, before, it.shipper_id))
      and after.loads.all_new_values(old_loads, it => it.shipper_id, id => works_on(tx, after, id))
    loads =
      tx.keeps_rule("only its shipper's salesperson or a manager changes a load", are_own_loads)
    proved require loads

    may_respell_sold_loads = after.loads.all_changes(old_loads, (id, was, _) => {
      was is none or after.sales.count_by(it => it.load, id) == 0 or is_by(tx, :manager)
    })

    spellings = tx.keeps_rule(
      "only a manager respells a sold trip's or a sold load's towns",
      may_respell_sold_loads and may_respell_sold_trips(before, after, tx),
    )
    proved require spellings

    are_own_calls = after.phone_calls.all_old_rows(old_calls, it => works_on(tx, before, it.owner))
      and after.phone_calls.all_new_values(old_calls, it => it.owner, id => works_on(tx, after, id))
    calls = tx.keeps_rule("only its shipper's salesperson or a manager logs a call", are_own_calls)
    proved require calls

    calls_stay = after.phone_calls.all_changes(old_calls, (_, old_call, new_call) => {
      was = old_call else return true
      new_call is none and not after.shippers.has(was.owner)
    })

    kept_calls = tx.keeps_rule("a call is never edited, and only goes with its shipper", calls_stay)
    proved require kept_calls

    terms = tx.keeps_rule(
      "only its shipper's salesperson or a manager sets a deal's terms",
      may_set_terms(before, after, tx),
    )
    proved require terms

    requests = tx.keeps_rule(
      "only its shipper's salesperson or a manager asks for a release",
      may_ask_release(before, after, tx),
    )
    proved require requests

    recorded = tx.keeps_rule("every change to a deal is in the history", is_recorded(before, after))
    proved require recorded

    swaps = tx.keeps_rule(
      "every change of a sold trip's truck is in the history",
      swaps_are_recorded(before, after),
    )
    proved require swaps

    truthful = tx.keeps_rule(
      "a new line of the history says what happened",
      new_lines_are_true(before, after, tx),
    )
    proved require truthful

    fixed = tx.keeps_rule(
      "the history is never edited",
      after.history.all_old_rows(before.history, _ => false),
    )
    proved require fixed

    renames = tx.keeps_rule("only a manager changes a name", may_change_names(before, after, tx))
    proved require renames

    own_names =
      tx.keeps_rule("nobody is given another account's name", gives_no_twin_name(before, after, tx))
    proved require own_names

    // The invariants test this too, on each change and on the rows that a release starts with.
    if not tx.skips_proof {
      proved require if before.spells_towns_one_way() { after.spells_towns_one_way() }
    }

    tx.guard_rule("a new town has a name and a real state", adds_only_complete_towns(before, after))

    // These aren't unique indexes, which would stop a start on twins that an earlier release saved.
    tx.guard_rule("a truck isn't given two trips on one day", adds_no_twin_trip(before, after))
    tx.guard_rule("a shipper isn't given another's name", adds_no_twin_shipper(before, after))
  }

  // A new release also tests these on the rows that it starts with.
  fn invariants(before: State, after: State, edit checks: saved_state.Checks) {
    matched =
      checks.keeps_rule("a trip is only sold to a load that matches it", sales_match(before, after))
    proved require matched

    one_each =
      checks.keeps_rule("no load is sold onto two trips", loads_have_one_trip(before, after))
    proved require one_each

    trips = checks.keeps_rule("a sold trip isn't moved or removed", sold_trips_stay(before, after))
    proved require trips

    sold_loads_stay = after.loads.all_changes(before.loads, (id, old_load, new_load) => {
      was = old_load else return true
      after.sales.count_by(it => it.load, id) == 0
        or (new_load is some(load)
          and load.shipper_id == was.shipper_id
          and lanes.is_same_lane(load.lane, was.lane))
    })

    loads = checks.keeps_rule("a sold load isn't moved or removed", sold_loads_stay)
    proved require loads

    edits_no_sold_load = after.loads.all_changes(before.loads, (id, was, _) => {
      was is none or after.sales.count_by(it => it.load, id) == 0
    })

    still_matched = checks.keeps_rule(
      "no change of miles, pairs or spellings undoes a match",
      matches_last(before, after) and (edits_no_sold_load or after.unmatched_sale() is none),
    )
    proved require still_matched

    shippers =
      checks.keeps_rule("a shipper that has a trip isn't removed", customers_stay(before, after))
    proved require shippers

    checks.guard_rule(
      "a shipper's loads and calls go when it does",
      leaves_nothing_behind(before, after),
    )

    // Between them, the rules above leave no way for a sold trip to stop matching its load.
    proved require if before.all_deals_match() and checks.have_passed() { after.all_deals_match() }

    checks.guard_rule("a town is saved in one spelling", adds_no_second_spelling(before, after))
    proved require if before.spells_towns_one_way() and checks.have_passed() {
      after.spells_towns_one_way()
    }
  }
}

// ## Sales

fn is_never_resold(before: State, after: State) -> Bool {
  after.sales.all_changes(before.sales, (_, old_sale, new_sale) => {
    (some(was), some(sale)) = (old_sale, new_sale) else return true
    sale.load_id == was.load_id and sale.seller_id == was.seller_id and sale.sold_at == was.sold_at
  })
}

fn new_sales_are_credited(before: State, after: State, tx: saved_state.Tx) -> Bool {
  after.sales.all_changes(before.sales, (_, old_sale, new_sale) => {
    (none, some(sale)) = (old_sale, new_sale) else return true
    sale.seller_id == tx.user_id and sale.sold_at == tx.now
  })
}

// People know a buyer by its name, so it isn't enough that a sale keeps its shipper's id.
fn buyers_stay(before: State, after: State) -> Bool {
  keep_shippers = after.sales.all_changes(before.sales, (_, old_sale, new_sale) => {
    (some(was), some(sale)) = (old_sale, new_sale) else return true
    sale.shipper_id == was.shipper_id
  })

  keep_names = after.shippers.all_changes(before.shippers, (id, old_shipper, new_shipper) => {
    (some(was), some(shipper)) = (old_shipper, new_shipper) else return true
    after.sales.count_by(it => it.shipper, id) == 0
      or names.key(shipper.name) == names.key(was.name)
  })

  keep_shippers and keep_names
}

fn sales_match(before: State, after: State) -> Bool {
  after.sales.all_changes(before.sales, (trip_id, old_sale, new_sale) => {
    sale = new_sale else return true
    is_same_load = old_sale?.load_id == sale.load_id and old_sale?.shipper_id == sale.shipper_id
    is_same_load or carries_its_load(after, trip_id, sale)
  })
}

fn carries_its_load(db: State, trip_id: Str, sale: Sale) -> Bool {
  trip = db.trips.get(trip_id) else return false
  load = db.loads.get(sale.load_id) else return false
  load.shipper_id == sale.shipper_id
    and matching.miles_removed(db.nearby, load.lane, trip.lane, trip.miles) > 0
}

fn matches_last(before: State, after: State) -> Bool {
  after.trips.all_changes(before.trips, (id, was, _) => {
    was is none or not after.sales.has(id) or after.filled_miles(id) > 0
  })
    and (after.nearby.all_changes(before.nearby, (_, was, _) => was is none)
      or after.unmatched_sale() is none)
}

fn loads_have_one_trip(before: State, after: State) -> Bool {
  after.sales.all_new_values(
    before.sales,
    sale => sale.load_id,
    id => after.sales.count_by(it => it.load, id) <= 1,
  )
}

fn sold_trips_stay(before: State, after: State) -> Bool {
  after.trips.all_changes(before.trips, (id, old_trip, new_trip) => {
    was = old_trip else return true
    not after.sales.has(id) or (new_trip is some(trip) and lanes.is_same_lane(trip.lane, was.lane))
  })
}

// Gives the old and the new truck, if the trip has a sale at either end of a change of its truck.
fn truck_swap(before: State, after: State, trip_id: Str) -> (Text, Text)? {
  (was, now) = (try before.trips.get(trip_id), try after.trips.get(trip_id))
  is_sold = before.sales.has(trip_id) or after.sales.has(trip_id)
  if is_sold and was.truck != now.truck { (was.truck, now.truck) } else { none }
}

fn customers_stay(before: State, after: State) -> Bool {
  after.shippers.all_changes(before.shippers, (id, _, shipper) => {
    shipper is not none or after.sales.count_by(it => it.shipper, id) == 0
  })
}

fn leaves_nothing_behind(before: State, after: State) -> Bool {
  after.shippers.all_changes(before.shippers, (id, _, shipper) => {
    if shipper is not none { return true }
    after.loads.count_by(it => it.shipper, id) == 0
      and after.phone_calls.count_by(it => it.shipper, id) == 0
  })
}

// ## Things that are entered twice

fn adds_no_twin_trip(before: State, after: State) -> Bool {
  after.trips.all_new_values(
    before.trips,
    trip => (trip.truck, trip.lane.weekday),
    ((truck, day)) => after.trips.count_by(it => it.truck_day, truck_day(truck, day)) <= 1,
  )
}

fn adds_no_twin_shipper(before: State, after: State) -> Bool {
  after.shippers.all_new_values(
    before.shippers,
    shipper => shipper.name,
    name => after.shippers.count_by(it => it.name, names.key(name)) <= 1,
  )
}

fn gives_no_twin_name(before: State, after: State, tx: saved_state.Tx) -> Bool {
  after.names.all_changes(before.names, (id, was, _) => {
    is_joining(tx, id, was) or after.namesake(id) is none
  })
}

// Whether this is the first name of someone who is creating their account, or whom the server's
// settings are adding. That's never refused, since it would tell a stranger who works here.
fn is_joining(tx: saved_state.Tx, id: Str, old_name: UserName?) -> Bool {
  old_name is none and id == tx.user_id
}

// ## The history

fn is_recorded(before: State, after: State) -> Bool {
  after.sales.all_changes(before.sales, (trip_id, _, _) => adds_one_line(before, after, trip_id))
}

fn swaps_are_recorded(before: State, after: State) -> Bool {
  after.trips.all_changes(before.trips, (id, _, _) => {
    truck_swap(before, after, id) is none or adds_one_line(before, after, id)
  })
}

fn adds_one_line(before: State, after: State, trip_id: Str) -> Bool {
  after.history.count_under(trip_id) == before.history.count_under(trip_id) + 1
}

fn new_lines_are_true(before: State, after: State, tx: saved_state.Tx) -> Bool {
  after.history.all_changes(before.history, (key, old_event, new_event) => {
    (none, some(event)) = (old_event, new_event) else return true
    (old_sale, new_sale) = (before.sales.get(key.0), after.sales.get(key.0))
    is_about_its_deal = if new_sale is none {
      names_deal(event, before, key.0)
    } else {
      names_deal(event, after, key.0)
    }

    tells_all = if truck_swap(before, after, key.0) is some((from, to)) {
      event.what == :truck_changed(from, to) and new_sale == old_sale
    } else {
      tells(event.what, old_sale, new_sale)
    }

    event.user_id == tx.user_id and event.at == tx.now and is_about_its_deal and tells_all
  })
}

fn names_deal(event: Event, db: State, trip_id: Str) -> Bool {
  sale = db.sales.get(trip_id) else return false
  db.trips.get(trip_id)?.lane == event.lane
    and db.loads.get(sale.load_id)?.lane.route == (event.load_route else event.lane.route)
    and db.shippers.get(sale.shipper_id)?.name == event.shipper
}

// Whether this is the whole of what became of a trip's sale.
fn tells(what: Happening, old_sale: Sale?, new_sale: Sale?) -> Bool {
  was = old_sale
    else return new_sale is some(sale)
      and what == :sold(sale.terms)
      and sale.release_request is none

  sale = new_sale else return what is :released
  match what {
    :terms_changed(terms) => terms != was.terms and sale == Sale { ..was, terms }
    :release_asked(reason) => sale.release_request == reason
      and Sale { ..sale, release_request: was.release_request } == was
    :kept => was.release_request is not none and sale == Sale { ..was, release_request: none }
    :sold(_) | :truck_changed(_, _) | :released => false
  }
}

// ## Who may make a change
// These name the roles themselves, and don't ask access.stet, so that a slip there is noticed.

fn may_release(before: State, after: State, tx: saved_state.Tx) -> Bool {
  after.sales.all_changes(before.sales, (_, _, sale) => sale is not none or is_by(tx, :dispatcher))
}

fn may_change_sold_trucks(before: State, after: State, tx: saved_state.Tx) -> Bool {
  after.trips.all_changes(before.trips, (id, _, _) => {
    truck_swap(before, after, id) is none or is_by(tx, :dispatcher)
  })
}

fn may_change_trips(before: State, after: State, tx: saved_state.Tx) -> Bool {
  after.trips.all_changes(before.trips, (_, _, _) => is_by(tx, :dispatcher) or is_by(tx, :manager))
}

fn may_change_pairs(before: State, after: State, tx: saved_state.Tx) -> Bool {
  after.nearby.all_changes(
    before.nearby,
    (_, _, _) => is_by(tx, :dispatcher) or is_by(tx, :manager),
  )
}

fn may_respell_sold_trips(before: State, after: State, tx: saved_state.Tx) -> Bool {
  after.trips.all_changes(before.trips, (id, was, trip) => {
    was is none or trip?.lane == was?.lane or not after.sales.has(id) or is_by(tx, :manager)
  })
}

fn may_change_shippers(before: State, after: State, tx: saved_state.Tx) -> Bool {
  (was, now) = (before.shippers, after.shippers)
  now.all_old_rows(was, shipper => may_own(tx, shipper.owner_id))
    and now.all_new_values(was, shipper => shipper.owner_id, id => may_own(tx, id))
}

fn may_set_terms(before: State, after: State, tx: saved_state.Tx) -> Bool {
  after.sales.all_new_values(
    before.sales,
    sale => (sale.shipper_id, sale.terms),
    ((shipper_id, _)) => works_on(tx, after, shipper_id),
  )
}

// A dispatcher may only turn a request down.
fn may_ask_release(before: State, after: State, tx: saved_state.Tx) -> Bool {
  after.sales.all_new_values(
    before.sales,
    sale => (sale.shipper_id, sale.release_request),
    ((shipper_id, request)) => works_on(tx, after, shipper_id)
      or (is_by(tx, :dispatcher) and request is none),
  )
}

// No role is above a manager's, and a proof only knows that `Staff` have at least that.
fn may_change_names(before: State, after: State, tx: saved_state.Tx) -> Bool {
  after.names.all_changes(
    before.names,
    (id, was, _) => is_joining(tx, id, was) or tx.role >= Role.manager.rank(),
  )
}

fn works_on(tx: saved_state.Tx, db: State, shipper_id: Str) -> Bool {
  db.shippers.get(shipper_id) is some(shipper) and may_own(tx, shipper.owner_id)
}

fn may_own(tx: saved_state.Tx, owner_id: Str) -> Bool {
  is_by(tx, :manager) or (is_by(tx, :salesperson) and owner_id == tx.user_id)
}

fn is_by(tx: saved_state.Tx, role: Role) -> Bool { tx.role == role.rank() }
