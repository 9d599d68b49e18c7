// Gives a town another name in every trip, load and pair. corrections.stet says when it may.
part of state

pub fn State.rename_town(edit self, town: Town, name: Town) {
  for (id, trip) in @trips.all().to_list() {
    if trip.lane.route.has(town) {
      @trips.put(id, Trip { ..trip, lane: renamed(trip.lane, town, name) })
    }
  }

  for (id, load) in @loads.all().to_list() {
    if load.lane.route.has(town) {
      @loads.put(id, Load { ..load, lane: renamed(load.lane, town, name) })
    }
  }

  for (pair, miles) in @nearby.all().to_list() {
    partner = pair.partner_of(town) else continue
    @nearby.remove(pair)
    if pair_of(name, partner) is some(moved) and not @nearby.has(moved) {
      @nearby.insert(moved, miles)
    }
  }
}

fn renamed(lane: Lane, town: Town, name: Town) -> Lane {
  Route { from, to } = lane.route
  route = Route {
    from: if from == town { name } else { from },
    to: if to == town { name } else { to },
  }

  Lane { ..lane, route }
}
