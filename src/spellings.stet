// Lanes are compared as they're saved, so a town that had two spellings would hide matches.
// rules/towns.stet forbids that, and this has what the proof of that rule needs.
part of state

pub spec fn State.spells_towns_one_way(self) -> Bool {
  are_spelled_one_way(@trips, @loads, @nearby)
}

pub proof fn new_state_spells_towns_one_way() { claim State {}.spells_towns_one_way() }

type Trips = store.Table<Text, Trip, store.InMemory, TripIndexes>
type Loads = store.Table<Text, Load, store.InMemory, LoadIndexes>

spec fn are_spelled_one_way(trips: Trips, loads: Loads, nearby: Nearby) -> Bool {
  opaque
  every a: Town {
    every b: Town {
      if is_used(a, trips, loads, nearby)
          and is_used(b, trips, loads, nearby)
          and towns.are_same(a, b) {
        a == b
      }
    }
  }
}

// Whether saving this route would give no town a second spelling.
pub spec fn State.can_save(self, route: Route) -> Bool {
  opaque

  @has_no_other_spelling(route.from)
    and @has_no_other_spelling(route.to)
    and not towns.are_same(route.from, route.to)
}

spec fn State.has_no_other_spelling(self, town: Town) -> Bool {
  every other: Town {
    if @uses_town(other) and towns.are_same(other, town) { other == town }
  }
}

pub spec fn State.uses_town(self, town: Town) -> Bool { is_used(town, @trips, @loads, @nearby) }

spec fn is_used(town: Town, trips: Trips, loads: Loads, nearby: Nearby) -> Bool {
  (any _, trip in trips.contents() { is_on(trip.lane.route, town) })
    or (any _, load in loads.contents() { is_on(load.lane.route, town) })
    or (any pair, _ in nearby.contents() { is_on(pair.route(), town) })
}

spec fn is_on(route: Route, town: Town) -> Bool { route.from == town or route.to == town }

// ## Saving a route
// Each of these is a plain insert or put, and exists for its claim: a route that has been through
// places.stet gives no town a second spelling. That's proved once here, where nothing else is going
// on, so a mutation with a loop or other checks can just rely on it. loads.change needs none, since
// it ends with one put of a route that it has just respelled, and the prover follows that unaided.

pub fn State.add_trip(edit self, id: Str, take trip: Trip) {
  claim if (old self).spells_towns_one_way() and (old self).can_save(old trip.lane.route) {
    @spells_towns_one_way()
  }

  claim (old @trips).row(id) is none and @trips.differs_only_at(old @trips, id)

  @trips.insert(id, trip)
}

pub fn State.put_trip(edit self, id: Str, take trip: Trip) {
  claim if (old self).spells_towns_one_way() and (old self).can_save(old trip.lane.route) {
    @spells_towns_one_way()
  }

  claim @trips.row(id) == old trip and @trips.differs_only_at(old @trips, id)

  @trips.put(id, trip)
}

pub fn State.add_load(edit self, id: Str, take load: Load) {
  claim if (old self).spells_towns_one_way() and (old self).can_save(old load.lane.route) {
    @spells_towns_one_way()
  }

  @loads.insert(id, load)
}

pub fn State.add_pair(edit self, pair: TownPair, miles: PairMiles) {
  claim if (old self).spells_towns_one_way() and (old self).can_save(pair.route()) {
    @spells_towns_one_way()
  }

  @nearby.insert(pair, miles)
}

// ## The towns in use

// Gives each spelling once.
pub fn State.towns_in_use(self) -> List<Town> {
  claim every town: Town {
    if @uses_town(town) { result.has(town) }
  }

  claim every town in result { @uses_town(town) }

  trip_routes = @trips.all().to_list().map(((_, trip)) => trip.lane.route)
  load_routes = @loads.all().to_list().map(((_, load)) => load.lane.route)
  pair_routes = @nearby.all().to_list().map(((pair, _)) => pair.route())
  prove every route in trip_routes { @uses_town(route.from) and @uses_town(route.to) }
  prove every route in load_routes { @uses_town(route.from) and @uses_town(route.to) }
  prove every route in pair_routes { @uses_town(route.from) and @uses_town(route.to) }
  routes = trip_routes + load_routes + pair_routes
  prove every _, trip in @trips.contents() { routes.has(trip.lane.route) }
  prove every _, load in @loads.contents() { routes.has(load.lane.route) }
  prove every pair, _ in @nearby.contents() { routes.has(pair.route()) }
  towns_on(routes)
}

fn towns_on(routes: [Route]) -> List<Town> {
  claim every route in routes { result.has(route.from) and result.has(route.to) }
  claim every town in result {
    any route in routes { is_on(route, town) }
  }

  var seen = Set<Town>(), found = List<Town>()
  for at, route in routes {
    invariant every town: Town {
      if seen.has(town) { found.has(town) }
    }

    invariant every done in routes[..at] { found.has(done.from) and found.has(done.to) }

    if seen.add(route.from) { found.push(route.from) }
    if seen.add(route.to) { found.push(route.to) }
  }

  found
}
