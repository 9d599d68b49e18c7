// The rules that run after every change, whichever mutation made it. If one is broken, nothing is
// saved. Each `proved require` has `stet prove` show that no mutation can break the rule above it.
//
// They name the roles themselves, and don't ask access.stet, so that a slip there is noticed.
part of state

pub State is saved_state.Stored {
  keeps_members = true
  keeps_jobs = true
  staff_role = Role.manager.rank()  // The lowest rank for an export that takes `Staff`.

  fn rules(before: State, after: State, edit tx: saved_state.Tx) {
    // A new table won't compile until it's listed here.
    State { names, trips, shippers, loads } = after
    is_dispatcher = tx.role == Role.dispatcher.rank()
    is_manager = tx.role == Role.manager.rank()

    only_own_name = names.all_changes(before.names, (id, _, _) => id == tx.user_id)
    tx.guard_rule("only a manager can set someone else's name", only_own_name or is_manager)

    by_planner = trips.all_changes(before.trips, (_, _, _) => is_dispatcher or is_manager)
    kept_planners = tx.keeps_rule("only a dispatcher or a manager changes a trip", by_planner)
    proved require kept_planners

    by_owner = shippers.all_old_rows(before.shippers, shipper => may_own(tx, shipper.owner_id))
      and shippers.all_new_values(
        before.shippers,
        shipper => shipper.owner_id,
        id => may_own(tx, id),
      )

    kept_owners = tx.keeps_rule("only its salesperson or a manager changes a shipper", by_owner)
    proved require kept_owners

    own_loads = loads.all_old_rows(before.loads, load => works_on(tx, before, load.shipper_id))
      and loads.all_new_values(before.loads, load => load.shipper_id, id => works_on(tx, after, id))
    kept_own_loads =
      tx.keeps_rule("only its shipper's salesperson or a manager changes a load", own_loads)
    proved require kept_own_loads
  }
}

fn may_own(tx: saved_state.Tx, owner_id: Str) -> Bool {
  tx.role == Role.manager.rank() or (tx.role == Role.salesperson.rank() and owner_id == tx.user_id)
}

fn works_on(tx: saved_state.Tx, db: State, shipper_id: Str) -> Bool {
  db.shippers.get(shipper_id) is some(shipper) and may_own(tx, shipper.owner_id)
}
