// A logged call stays as it was written, and nothing of a shipper's outlasts it.
part of state

fn call_rules(before: State, after: State, edit tx: saved_state.Tx) {
  calls_stay = after.phone_calls.all_changes(before.phone_calls, (_, old_call, new_call) => {
    was = old_call else return true
    new_call is none and not after.shippers.has(was.owner)
  })

  kept_calls = tx.keeps_rule("a call is never edited, and only goes with its shipper", calls_stay)
  proved require kept_calls
}

fn shipper_invariants(before: State, after: State, edit checks: saved_state.Checks) {
  checks.guard_rule(
    "a shipper's loads and calls go when it does",
    leaves_nothing_behind(before, after),
  )
}

fn leaves_nothing_behind(before: State, after: State) -> Bool {
  after.shippers.all_changes(before.shippers, (id, _, shipper) => {
    if shipper is not none { return true }
    after.loads.count_by(it => it.shipper, id) == 0
      and after.phone_calls.count_by(it => it.shipper, id) == 0
  })
}
