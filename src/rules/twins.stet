// No person, truck's trip or shipper is entered twice under one name.
part of state

fn twin_rules(before: State, after: State, edit tx: saved_state.Tx) {
  own_names =
    tx.keeps_rule("nobody is given another account's name", gives_no_twin_name(before, after, tx))
  proved require own_names

  // These aren't unique indexes, which would stop a start on twins that an earlier release saved.
  tx.guard_rule("a truck isn't given two trips on one day", adds_no_twin_trip(before, after))
  tx.guard_rule("a shipper isn't given another's name", adds_no_twin_shipper(before, after))
}

fn gives_no_twin_name(before: State, after: State, tx: saved_state.Tx) -> Bool {
  after.names.all_changes(before.names, (id, was, _) => {
    is_joining(tx, id, was) or after.namesake(id) is none
  })
}

// Whether this is the first name of someone who is creating their account, or whom the server's
// settings are adding. That's never refused, since it would tell a stranger who works here.
fn is_joining(tx: saved_state.Tx, id: Str, old_name: UserName?) -> Bool {
  old_name is none and id == tx.user_id
}

fn adds_no_twin_trip(before: State, after: State) -> Bool {
  after.trips.all_new_values(
    before.trips,
    trip => (trip.truck, trip.lane.weekday),
    ((truck, day)) => after.trips.count_by(it => it.truck_day, truck_day(truck, day)) <= 1,
  )
}

fn adds_no_twin_shipper(before: State, after: State) -> Bool {
  after.shippers.all_new_values(
    before.shippers,
    shipper => shipper.name,
    name => after.shippers.count_by(it => it.name, names.key(name)) <= 1,
  )
}
