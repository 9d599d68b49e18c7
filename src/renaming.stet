// Gives a town another name in every trip, load and pair. corrections.stet says when it may.
part of state

pub fn State.rename_town(edit self, town: Town, name: Town) {
  require town != name
  claim @is_renaming_of(old self, town, name) and not @uses_town(town)
  claim if (old self).spells_towns_one_way() and (old self).may_take_name(town, name) {
    @spells_towns_one_way()
  }

  spec before = self
  rename_in_trips(edit @trips, town, name)
  rename_in_loads(edit @loads, town, name)
  rename_in_pairs(edit @nearby, town, name)
  prove every used: Town {
    if @uses_town(used) { used != town and (used == name or before.uses_town(used)) }
  } by {
    adds_no_other_town(before, self, town, name, used)
  }
}

fn rename_in_trips(edit trips: Trips, town: Town, name: Town) {
  claim every id: Text {
    trips.row(id) == trip_renamed((old trips).row(id), town, name)
  }

  rows = trips.all().to_list()
  for (id, trip) in rows {
    if trip.lane.route.has(town) {
      trips.put(id, Trip { ..trip, lane: renamed(trip.lane, town, name) })
    }
  }
}

fn rename_in_loads(edit loads: Loads, town: Town, name: Town) {
  claim every id: Text {
    loads.row(id) == load_renamed((old loads).row(id), town, name)
  }

  rows = loads.all().to_list()
  for (id, load) in rows {
    if load.lane.route.has(town) {
      loads.put(id, Load { ..load, lane: renamed(load.lane, town, name) })
    }
  }
}

fn rename_in_pairs(edit nearby: Nearby, town: Town, name: Town) {
  require town != name
  claim every pair: TownPair {
    nearby.row(pair) == miles_once_renamed(old nearby, pair, town, name)
  }

  rows = nearby.all().to_list()
  for at, (pair, miles) in rows {
    invariant every (done, _) in rows[..at] {
      if is_on(done.route(), town) { nearby.row(done) is none }
    }

    invariant every other: TownPair {
      nearby.row(other)
        == if is_waiting(nearby, other, town, name) {
          (old nearby).row(other)
        } else {
          miles_once_renamed(old nearby, other, town, name)
        }
    }

    partner = pair.partner_of(town) else continue
    nearby.remove(pair)
    if pair_of(name, partner) is some(moved) and not nearby.has(moved) {
      nearby.insert(moved, miles)
    }
  }
}

fn renamed(lane: Lane, town: Town, name: Town) -> Lane {
  Route { from, to } = lane.route
  route = Route {
    from: if from == town { name } else { from },
    to: if to == town { name } else { to },
  }

  Lane { ..lane, route }
}

// ## What a renaming is

// Whether no town but this one has the name in another spelling.
pub spec fn State.may_take_name(self, town: Town, name: Town) -> Bool {
  every other: Town {
    if @uses_town(other) and other != town and towns.are_same(other, name) { other == name }
  }
}

// Whether every trip, load and pair that had the town has the name, and nothing else has changed.
pub spec fn State.is_renaming_of(self, before: State, town: Town, name: Town) -> Bool {
  (every id: Text {
    @trips.row(id) == trip_renamed(before.trips.row(id), town, name)
  })
    and (every id: Text {
      @loads.row(id) == load_renamed(before.loads.row(id), town, name)
    })
    and (every pair: TownPair {
      @nearby.row(pair) == miles_once_renamed(before.nearby, pair, town, name)
    })
    and identical(self, State { ..before, trips: @trips, loads: @loads, nearby: @nearby })
}

spec fn trip_renamed(row: Trip?, town: Town, name: Town) -> Trip? {
  trip = try row
  Trip { ..trip, lane: lane_renamed(trip.lane, town, name) }
}

spec fn load_renamed(row: Load?, town: Town, name: Town) -> Load? {
  load = try row
  Load { ..load, lane: lane_renamed(load.lane, town, name) }
}

spec fn lane_renamed(lane: Lane, town: Town, name: Town) -> Lane {
  (from, to) = (town_renamed(lane.route.from, town, name), town_renamed(lane.route.to, town, name))
  Lane { ..lane, route: Route { from, to } }
}

spec fn town_renamed(one: Town, town: Town, name: Town) -> Town {
  if one == town { name } else { one }
}

// The town's pairs pass to its new name, except where that has its own.
spec fn miles_once_renamed(before: Nearby, pair: TownPair, town: Town, name: Town) -> Int? {
  if is_on(pair.route(), town) { return none }
  if before.row(pair) is some(miles) { return miles }
  if pair.first == name { return matching.empty_run(before, town, pair.second) }
  if pair.second == name { matching.empty_run(before, town, pair.first) } else { none }
}

// Whether this is a pair of the town's that's still listed, or is what one would become.
spec fn is_waiting(nearby: Nearby, pair: TownPair, town: Town, name: Town) -> Bool {
  if is_on(pair.route(), town) { return nearby.row(pair) is not none }
  pair.partner_of(name) is some(third) and matching.empty_run(nearby, town, third) is not none
}

// Whether the trip is sold, and it or its load starts or ends in the town.
pub spec fn State.deal_has(self, trip_id: Str, town: Town) -> Bool {
  @sales.row(trip_id) is some(sale)
    and ((@trips.row(trip_id) is some(trip) and is_on(trip.lane.route, town))
      or (@loads.row(sale.load_id) is some(load) and is_on(load.lane.route, town)))
}
