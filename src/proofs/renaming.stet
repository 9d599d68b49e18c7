// The lemmas behind the claims about correcting a town.
part of state

proof fn adds_no_other_town(before: State, after: State, town: Town, name: Town, used: Town) {
  require town != name and after.is_renaming_of(before, town, name)
  claim if after.uses_town(used) { used != town and (used == name or before.uses_town(used)) }

  prove every _, trip in after.trips.contents() {
    if is_on(trip.lane.route, used) { used != town and (used == name or before.uses_town(used)) }
  }

  prove every _, load in after.loads.contents() {
    if is_on(load.lane.route, used) { used != town and (used == name or before.uses_town(used)) }
  }

  prove every pair, _ in after.nearby.contents() {
    if is_on(pair.route(), used) { used != town and (used == name or before.uses_town(used)) }
  }
}

// A deal removes the miles that it did, if it doesn't have the town or the name wasn't in use.
pub proof fn keeps_deal(before: State, after: State, town: Town, name: Town, trip_id: Str) {
  require town != name and after.is_renaming_of(before, town, name)
  claim if before.filled_by_the_rule(trip_id) > 0
      and not (before.deal_has(trip_id, town) and before.uses_town(name)) {
    after.filled_by_the_rule(trip_id) == before.filled_by_the_rule(trip_id)
  }

  if before.sales.row(trip_id) is some(sale)
      and before.trips.row(trip_id) is some(trip)
      and before.loads.row(sale.load_id) is some(load) {
    (run, haul) = (trip.lane.route, load.lane.route)
    prove before.uses_town(run.from) and before.uses_town(run.to)
    prove before.uses_town(haul.from) and before.uses_town(haul.to)
    keeps_empty_run(before, after, town, name, haul.from, run.from)
    keeps_empty_run(before, after, town, name, haul.to, run.to)
  }
}

proof fn keeps_empty_run(
  before: State,
  after: State,
  town: Town,
  name: Town,
  one: Town,
  other: Town,
) {
  require town != name and after.is_renaming_of(before, town, name)
  claim if matching.empty_run(before.nearby, one, other) is some(miles)
      and ((one != town and other != town) or not before.uses_town(name)) {
    matching.empty_run(after.nearby, town_renamed(one, town, name), town_renamed(other, town, name))
      == miles
  }
}
