// Each town is in a real state, and is saved in one spelling.
part of state

fn town_rules(before: State, after: State, edit tx: saved_state.Tx) {
  tx.guard_rule("a new town has a name and a real state", adds_only_complete_towns(before, after))
}

fn town_invariants(before: State, after: State, edit checks: saved_state.Checks) {
  checks.guard_rule("a town is saved in one spelling", adds_no_second_spelling(before, after))
}

// A town in no real state that an earlier release saved can still be used. A correction gives
// thousands of rows a new route, so the towns in use are read once at most.
fn adds_only_complete_towns(before: State, after: State) -> Bool {
  are_new_routes_complete(before, after, Set<Town>())
    or are_new_routes_complete(before, after, Set.of(before.towns_in_use()))
}

fn are_new_routes_complete(before: State, after: State, excused: Set<Town>) -> Bool {
  after.trips.all_new_values(
    before.trips,
    it => it.lane.route,
    route => has_complete_towns(route, excused),
  )
    and after.loads.all_new_values(
      before.loads,
      it => it.lane.route,
      route => has_complete_towns(route, excused),
    )
    and after.nearby.all_changes(
      before.nearby,
      (pair, was, _) => was is not none or has_complete_towns(pair.route(), excused),
    )
}

fn has_complete_towns(route: Route, excused: Set<Town>) -> Bool {
  [route.from, route.to].all(town => towns.is_complete(town) or excused.has(town))
}

// This reads every lane, so it only looks when a route is new, or at a start.
fn adds_no_second_spelling(before: State, after: State) -> Bool {
  is_start = before.trips.size() == 0 and before.loads.size() == 0 and before.nearby.size() == 0
  (adds_no_route(before, after) and not is_start) or after.has_one_spelling_each()
}

// Whether no trip, load or pair has been added or given other towns.
fn adds_no_route(before: State, after: State) -> Bool {
  after.trips.all_changes(
    before.trips,
    (_, was, trip) => trip is none or trip?.lane.route == was?.lane.route,
  )
    and after.loads.all_changes(
      before.loads,
      (_, was, load) => load is none or load?.lane.route == was?.lane.route,
    )
    and after.nearby.all_changes(before.nearby, (_, was, _) => was is not none)
}

fn State.has_one_spelling_each(self) -> Bool {
  claim if result { @spells_towns_one_way() }

  spellings = @towns_in_use()
  var by_key = Map<Text, Town>()
  for at, town in spellings {
    invariant every done in spellings[..at] {
      if towns.key(done) returns key { by_key.get(key) == done }
    }

    key = towns.key(town)
    if by_key.has(key) { return false }
    by_key[key] = town
  }

  true
}
