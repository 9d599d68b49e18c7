// The rules that run after every change, whichever mutation made it. If one is broken, nothing is
// saved. Each subject has a file in rules/, and rules.tests breaks every rule on purpose.
//
// A `guard_rule` is tested as each change is saved. So is a `keeps_rule`, and the `proved require`
// below it has `stet prove` show that no mutation can break it. That only reaches the mutations
// while `rules` and `invariants` each have a `proved require` of their own.
part of state

pub State is saved_state.Stored {
  keeps_members = true
  keeps_jobs = true
  staff_role = Role.manager.rank()  // The lowest rank for an export that takes `Staff`.

  fn rules(before: State, after: State, edit tx: saved_state.Tx) {
    // A new table won't compile until it's listed here, and then it needs a rule.
    State {
      names: _,
      trips: _,
      shippers: _,
      phone_calls: _,
      loads: _,
      sales: _,
      history: _,
      nearby: _,
    } = after

    // rules/sales.stet: a trip is sold once, and keeps its seller and its buyer.
    sale_rules(before, after, edit tx)

    // rules/roles.stet: who may change what.
    deal_role_rules(before, after, edit tx)
    trip_role_rules(before, after, edit tx)
    shipper_role_rules(before, after, edit tx)
    name_role_rules(before, after, edit tx)

    // rules/shippers.stet: a logged call is never edited.
    call_rules(before, after, edit tx)

    // rules/history.stet: the history is whole and true.
    history_rules(before, after, edit tx)

    // rules/twins.stet: nothing is entered twice under one name.
    twin_rules(before, after, edit tx)

    // rules/towns.stet: a new town is in a real state.
    town_rules(before, after, edit tx)

    // No mutation gives a town a second spelling. The invariants test that too.
    if not tx.skips_proof {
      proved require if before.spells_towns_one_way() { after.spells_towns_one_way() }
    }
  }

  // A new release also tests these on the rows that it starts with.
  fn invariants(before: State, after: State, edit checks: saved_state.Checks) {
    // rules/sales.stet: a deal keeps its trip, its load and its shipper. Between them, those leave
    // no way for a sold trip to stop matching its load.
    sale_invariants(before, after, edit checks)
    proved require if before.all_deals_match() and checks.have_passed() { after.all_deals_match() }

    // rules/shippers.stet: a shipper's loads and calls go when it does.
    shipper_invariants(before, after, edit checks)

    // rules/towns.stet: each town is saved in one spelling.
    town_invariants(before, after, edit checks)
    proved require if before.spells_towns_one_way() and checks.have_passed() {
      after.spells_towns_one_way()
    }
  }
}
