// Who could buy a trip, and with which loads.
import server/backend { User }
import ../share/lanes { Haul, Lane, Route }
import ./access
import ./account
import ./board { Board }
import ./market
import ./matching
import ./matching { FreeLoad, TripToFill }
import ./ranking
import ./ranking { Candidate }
import ./state { Nearby, State, Trip }

// A shipper with an unsold load that matches the trip. `miles` is all that it would remove, on this
// trip and others.
pub data Suitor {
  key shipper_id: Text,
  loads: List<MatchingLoad>,
  name: Text,
  owner: Text,
  miles: Int,
  may_sell: Bool,
}

pub data MatchingLoad { key id: Text, haul: Haul }

// Gives the one with the most miles first. A sold trip counts as if it had been released, though
// its buyer is only listed if it has another load for it.
pub fn of_trip(db: State, user: User, id: Str, trip: Trip) -> List<Suitor> {
  claim if succeeds and db.sales.row(id) is none { has_every_match(result, db, user, trip) }

  sale = db.sales.get(id)
  this_trip = TripToFill(id, trip)
  var for_sale = market.current(db)
  if sale is some(sold) {
    // allow(lost-edit): it only asks what a release would do.
    for_sale.undo_sale(this_trip, sold.shipper_id, FreeLoad {
      id: sold.load_id,
      lane: db.load_lane(sold),
    })
  }

  open = Board(for_sale.trips, db.nearby)
  found = for_sale.candidates.filter_map(it => suitor(db, user, it, this_trip, open))
  prove if sale is none {
    every candidate in for_sale.candidates {
      every load in candidate.loads {
        if matching.removable(db.nearby, load.lane, trip.lane, trip.miles) > 0 {
          found.any(it => has_load_to_sign(it, db, user, candidate.shipper_id, load.lane))
        }
      }
    }
  }

  prove if sale is none { has_every_match(found, db, user, trip) }
  found.sorted_by(it => -it.miles)
}

// This is none if the shipper has no load for the trip.
fn suitor(db: State, user: User, candidate: Candidate, trip: TripToFill, open: Board) -> Suitor? {
  claim if succeeds and db.sales.row(trip.id) is none and market.has_its_free_loads(candidate, db) {
    every load in candidate.loads {
      if matching.removable(db.nearby, load.lane, trip.lane, trip.miles) > 0 {
        result is some(found) and has_load_to_sign(found, db, user, candidate.shipper_id, load.lane)
      }
    }
  }

  (shipper_id, sold_load_id) = (candidate.shipper_id, db.sales.get(trip.id)?.load_id)
  loads = candidate.loads.filter(
    it => matching.matches(db.nearby, it.lane, trip) and sold_load_id != it.id
  )
  if loads.is_empty() { return none }
  standing = ranking.standing(candidate, open)
  ranked = standing.fills.first_where(it => it.trip.id == trip.id)
  shipper = access.shipper(db, user, shipper_id, :look)
  Suitor {
    shipper_id,
    loads: loads_to_show(db.nearby, trip, loads, ranked?.load.id),
    name: shipper.name,
    owner: account.name_of(db, shipper.owner_id),
    miles: standing.miles,
    may_sell: access.looks_after(user, shipper),
  }
}

// After the first, the load that would remove the most comes next. One load stands for all that
// have its towns.
fn loads_to_show(
  nearby: Nearby,
  trip: TripToFill,
  loads: [FreeLoad],
  first_id: Text?,
) -> List<MatchingLoad> {
  claim every load in loads { result.any(it => it.haul.route == load.lane.route) }
  claim every it in result {
    loads.any(load => load.id == it.id and load.lane.route == it.haul.route)
  }

  all = loads.map(it => MatchingLoad {
    id: it.id,
    haul: matching.haul(nearby, it.lane, trip.lane, trip.miles),
  })

  var routes = Set<Route>(), shown = List<MatchingLoad>()
  for load in all.sorted_by(it => (first_id != it.id, -it.haul.removed)) {
    if routes.add(load.haul.route) { shown.push(load) }
  }

  shown
}

// ## What the claims mean

// No unsold load that matches the trip is left out, unless its shipper has said no.
pub spec fn has_every_match(shown: [Suitor], db: State, user: User, trip: Trip) -> Bool {
  every shipper_id: Text {
    every load: FreeLoad {
      if market.is_willing(db, shipper_id)
          and market.is_free(db, shipper_id, load)
          and matching.removable(db.nearby, load.lane, trip.lane, trip.miles) > 0 {
        shown.any(it => has_load_to_sign(it, db, user, shipper_id, load.lane))
      }
    }
  }
}

// Whether it has an unsold load of this shipper's in this lane, for just its sellers to sign.
spec fn has_load_to_sign(
  shown: Suitor,
  db: State,
  user: User,
  shipper_id: Str,
  lane: Lane,
) -> Bool {
  shown.shipper_id == shipper_id
    and shown.may_sell == access.works_on(db, user, shipper_id)
    and shown.loads.any(it => market.is_free(db, shipper_id, FreeLoad { id: it.id, lane }))
}
