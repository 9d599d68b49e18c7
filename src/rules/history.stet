// The history has one true line for each change to a deal, and is never edited.
part of state

fn history_rules(before: State, after: State, edit tx: saved_state.Tx) {
  recorded = tx.keeps_rule("every change to a deal is in the history", is_recorded(before, after))
  proved require recorded

  swaps = tx.keeps_rule(
    "every change of a sold trip's truck is in the history",
    swaps_are_recorded(before, after),
  )
  proved require swaps

  truthful = tx.keeps_rule(
    "a new line of the history says what happened",
    new_lines_are_true(before, after, tx),
  )
  proved require truthful

  fixed = tx.keeps_rule(
    "the history is never edited",
    after.history.all_old_rows(before.history, _ => false),
  )
  proved require fixed
}

fn is_recorded(before: State, after: State) -> Bool {
  after.sales.all_changes(before.sales, (trip_id, _, _) => adds_one_line(before, after, trip_id))
}

fn swaps_are_recorded(before: State, after: State) -> Bool {
  after.trips.all_changes(before.trips, (id, _, _) => {
    truck_swap(before, after, id) is none or adds_one_line(before, after, id)
  })
}

// Gives the old and the new truck, if the trip has a sale at either end of a change of its truck.
fn truck_swap(before: State, after: State, trip_id: Str) -> (Text, Text)? {
  (was, now) = (try before.trips.get(trip_id), try after.trips.get(trip_id))
  is_sold = before.sales.has(trip_id) or after.sales.has(trip_id)
  if is_sold and was.truck != now.truck { (was.truck, now.truck) } else { none }
}

fn adds_one_line(before: State, after: State, trip_id: Str) -> Bool {
  after.history.count_under(trip_id) == before.history.count_under(trip_id) + 1
}

fn new_lines_are_true(before: State, after: State, tx: saved_state.Tx) -> Bool {
  after.history.all_changes(before.history, (key, old_event, new_event) => {
    (none, some(event)) = (old_event, new_event) else return true
    (old_sale, new_sale) = (before.sales.get(key.0), after.sales.get(key.0))
    is_about_its_deal = if new_sale is none {
      names_deal(event, before, key.0)
    } else {
      names_deal(event, after, key.0)
    }

    tells_all = if truck_swap(before, after, key.0) is some((from, to)) {
      event.what == :truck_changed(from, to) and new_sale == old_sale
    } else {
      tells(event.what, old_sale, new_sale)
    }

    event.user_id == tx.user_id and event.at == tx.now and is_about_its_deal and tells_all
  })
}

fn names_deal(event: Event, db: State, trip_id: Str) -> Bool {
  sale = db.sales.get(trip_id) else return false
  db.trips.get(trip_id)?.lane == event.lane
    and db.loads.get(sale.load_id)?.lane.route == (event.load_route else event.lane.route)
    and db.shippers.get(sale.shipper_id)?.name == event.shipper
}

// Whether this is the whole of what became of a trip's sale.
fn tells(what: Happening, old_sale: Sale?, new_sale: Sale?) -> Bool {
  was = old_sale
    else return new_sale is some(sale)
      and what == :sold(sale.terms)
      and sale.release_request is none

  sale = new_sale else return what is :released
  match what {
    :terms_changed(terms) => terms != was.terms and sale == Sale { ..was, terms }
    :release_asked(reason) => sale.release_request == reason
      and Sale { ..sale, release_request: was.release_request } == was
    :kept => was.release_request is not none and sale == Sale { ..was, release_request: none }
    :sold(_) | :truck_changed(_, _) | :released => false
  }
}
