// Correcting a town's name in every trip, load and pair at once.
import calls
import server/backend { User }
import ../share/lanes { Route }
import ../share/towns
import ../share/towns { Town }
import ./access
import ./places
import ./roles { Role }
import ./state { State }

// How many of each have a town.
pub data Uses { trips: Int, loads: Int, pairs: Int }

export query uses(user: User, db: State, town: Town) -> Uses {
  claim if succeeds {
    result.trips == db.trips.entries().count(((_, trip)) => trip.lane.route.has(town))
      and result.loads == db.loads.entries().count(((_, load)) => load.lane.route.has(town))
      and result.pairs == db.nearby.entries().count(((pair, _)) => pair.route().has(town))
  }

  access.permit(user, :manage)
  Uses {
    trips: db.trips.all().values().count(trip => trip.lane.route.has(town)),
    loads: db.loads.all().values().count(load => load.lane.route.has(town)),
    pairs: db.nearby.all().keys().count(pair => pair.route().has(town)),
  }
}

// `town` is spelled as it's saved. Returns the spelling that took its place.
export mutation correct(user: User, edit db: State, town: Town, typed: Town) -> Town {
  claim if succeeds { user.role == Role.manager.rank() }
  claim if fails or result == town { identical(db, old db) }
  claim if succeeds and result != town {
    db.is_renaming_of(old db, town, result) and not db.uses_town(town)
  }

  claim if succeeds and (old db).spells_towns_one_way() { db.spells_towns_one_way() }
  claim if succeeds {
    if typed == town { result == town } else { towns.are_same(result, typed) }
  }

  // No deal moves to another town, or gains or loses a mile.
  claim every trip_id, _ in db.sales.contents() {
    if succeeds and result != town and (old db).deal_has(trip_id, town) {
      towns.are_same(result, town)
    }
  }

  claim if (old db).spells_towns_one_way() and (old db).all_deals_match() {
    every trip_id, _ in db.sales.contents() {
      db.filled_by_the_rule(trip_id) == (old db).filled_by_the_rule(trip_id)
    }
  }

  // The rules would all hold if every correction were refused.
  claim if (old db).spells_towns_one_way() {
    succeeds == (user.role == Role.manager.rank() and is_fair(old db, town, typed))
  }

  // The proof of the store's rules needs this of each load.
  claim every id, load in (old db).loads.contents() {
    if succeeds and result != town and load.lane.route.has(town) {
      db.shippers.row(load.shipper_id) is not none
        and (db.sales.count_by(it => it.load, id) == 0 or towns.are_same(result, town))
    }
  }

  access.permit(user, :manage)
  if not db.towns_in_use().has(town) { fail calls.invalid("{town} is no longer in use.") }
  if typed == town { return town }
  name = right_spelling(db, town, typed)
  if name == town { return town }
  if not towns.is_same_town(name, town) {
    check_nothing_runs_between(db, town, name)
    check_no_deal_has(db, town)
  }

  // The proof of the store's rules starts from any rows at all, so it needs both of these panics.
  if not do_loads_have_shippers(db) { panic("a shipper outlasts its loads") }
  db.rename_town(town, name)
  prove every trip_id, _ in db.sales.contents() {
    if (old db).spells_towns_one_way() and (old db).all_deals_match() {
      db.filled_by_the_rule(trip_id) == (old db).filled_by_the_rule(trip_id)
    }
  } by {
    state.keeps_deal(old db, db, town, name, trip_id)
  }

  if db.unmatched_sale() is not none { panic("a correction leaves every deal as it was") }
  name
}

spec fn is_fair(db: State, town: Town, typed: Town) -> Bool {
  is_in_the_way = (any _, trip in db.trips.contents() {
    runs_between(trip.lane.route, town, typed)
  })
    or (any _, load in db.loads.contents() { runs_between(load.lane.route, town, typed) })
    or (any trip_id, _ in db.sales.contents() { db.deal_has(trip_id, town) })
  db.uses_town(town)
    and (typed == town
      or (towns.is_complete(typed) and (towns.are_same(typed, town) or not is_in_the_way)))
}

spec fn runs_between(route: Route, town: Town, typed: Town) -> Bool {
  (route.from == town and towns.are_same(route.to, typed))
    or (route.to == town and towns.are_same(route.from, typed))
}

// Another town that's in use keeps its spelling, but the one that's being corrected doesn't.
fn right_spelling(db: State, town: Town, typed: Town) -> Town {
  claim fails == not towns.is_complete(typed)
  claim if succeeds { towns.are_same(result, typed) }
  claim if succeeds and db.spells_towns_one_way() { db.may_take_name(town, result) }

  places.check_complete(typed)
  places.spelling_of(typed, db.towns_in_use().filter(other => other != town))
}

fn check_nothing_runs_between(db: State, town: Town, other: Town) {
  claim fails
    == ((any _, trip in db.trips.contents() {
      trip.lane.route.has(town) and trip.lane.route.has(other)
    })
      or (any _, load in db.loads.contents() {
        load.lane.route.has(town) and load.lane.route.has(other)
      }))

  why = "between {town} and {other}, so they can't be made one town"
  for (_, trip) in db.trips.all().to_list() {
    if trip.lane.route.has(town) and trip.lane.route.has(other) {
      fail calls.invalid("Truck {trip.truck} has a trip on {trip.lane.weekday.label} {why}.")
    }
  }

  for (_, load) in db.loads.all().to_list() {
    if load.lane.route.has(town) and load.lane.route.has(other) {
      shipper = db.shipper_name(load.shipper_id)
      fail calls.invalid("{shipper} has a load on {load.lane.weekday.label} {why}.")
    }
  }
}

// A manager could otherwise move a sold trip or its load anywhere, in place of having it released.
fn check_no_deal_has(db: State, town: Town) {
  claim fails == any trip_id, _ in db.sales.contents() { db.deal_has(trip_id, town) }
  claim every id, load in db.loads.contents() {
    if succeeds and load.lane.route.has(town) { db.sales.count_by(it => it.load, id) == 0 }
  }

  for (trip_id, sale) in db.sales.all().to_list() {
    trip = db.trips.get(trip_id) else panic("a sold trip isn't removed")
    if trip.lane.route.has(town) or db.load_lane(sale).route.has(town) {
      buyer = db.shipper_name(sale.shipper_id)
      fail calls.invalid(
        "The deal with {buyer} starts or ends in {town}. A dispatcher has to release its trip first."
      )
    }
  }
}

fn do_loads_have_shippers(db: State) -> Bool {
  claim if result {
    every _, load in db.loads.contents() { db.shippers.row(load.shipper_id) is not none }
  }

  db.loads.all().to_list().all(((_, load)) => db.shippers.has(load.shipper_id))
}
