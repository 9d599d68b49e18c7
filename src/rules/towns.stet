// Each town is in a real state, and is saved in one spelling.
part of state

fn town_rules(before: State, after: State, edit tx: saved_state.Tx) {
  tx.guard_rule("a new town has a name and a real state", adds_only_complete_towns(before, after))
}

fn town_invariants(before: State, after: State, edit checks: saved_state.Checks) {
  checks.guard_rule("a town is saved in one spelling", adds_no_second_spelling(before, after))
}

// A correction gives thousands of rows a new route, so the towns in use are read once at most.
fn adds_only_complete_towns(before: State, after: State) -> Bool {
  adds_only_complete_or(Set<Town>(), before, after)
    or adds_only_complete_or(Set.of(before.towns_in_use()), before, after)
}

fn adds_only_complete_or(known: Set<Town>, before: State, after: State) -> Bool {
  after.trips.all_new_values(
    before.trips,
    it => it.lane.route,
    route => is_recognized(route, known),
  )
    and after.loads.all_new_values(
      before.loads,
      it => it.lane.route,
      route => is_recognized(route, known),
    )
    and after.nearby.all_changes(
      before.nearby,
      (pair, was, _) => was is not none or is_recognized(pair.route(), known),
    )
}

fn is_recognized(route: Route, known: Set<Town>) -> Bool {
  [route.from, route.to].all(town => towns.is_complete(town) or known.has(town))
}

// This reads every lane, so it only looks when a route is new, or at a start.
fn adds_no_second_spelling(before: State, after: State) -> Bool {
  is_start = before.trips.size() == 0 and before.loads.size() == 0 and before.nearby.size() == 0
  are_routes_old = after.trips.all_new_values(before.trips, trip => trip.lane.route, _ => false)
    and after.loads.all_new_values(before.loads, load => load.lane.route, _ => false)
    and after.nearby.all_changes(before.nearby, (_, was, _) => was is not none)
  (are_routes_old and not is_start) or after.has_one_spelling_each()
}

fn State.has_one_spelling_each(self) -> Bool {
  claim if result { @spells_towns_one_way() }

  spellings = @towns_in_use()
  var by_key = Map<Text, Town>()
  for at, town in spellings {
    invariant every done in spellings[..at] {
      if towns.key(done) returns key { by_key.get(key) == done }
    }

    key = towns.key(town)
    if by_key.has(key) { return false }
    by_key[key] = town
  }

  true
}
