// The prospect list.
part proofs/prospects

import fields
import server/backend { Now, ServerZone, User }
import ../share/lanes { Lane }
import ./access
import ./account
import ./dates
import ./losses
import ./losses { Loss }
import ./market
import ./matching { FreeLoad }
import ./ranking
import ./ranking { Candidate, Demand, Fill, Market, Standing }
import ./stages
import ./stages { Pursuit }
import ./state { State }

// `rivals` is how many other shippers have a load that matches the trip.
pub data Chance { key trip_id: Text, lane: Lane, rivals: Int }

pub data Prospect {
  id: Text,
  place: Int?,
  name: Text,
  owner: Text,
  pursuit: Pursuit,
  miles: Int,
  chances: List<Chance>,
  loss: Loss?,
}

pub Prospect is fields.Fields

// These are for a week, and in miles but for `dollars`. `reachable` is how many empty ones the
// prospects could remove between them, which is less than the sum of their own if they're rivals.
pub data Totals { empty: Int, reachable: Int, filled: Int, dollars: Int }

pub data ProspectList { totals: Totals, prospects: List<Prospect> }

export query list(user: User, now: Now, zone: ServerZone, db: State) -> ProspectList {
  claim succeeds == access.has_role(user)
  claim if succeeds {
    lists_each_prospect_once(result.prospects, db)
      and (every prospect in result.prospects { has_its_miles(prospect, db) })
      and is_ranked(result.prospects)
  }

  access.permit(user, :look)
  (for_sale, today) = (market.current(db), dates.today(now, zone))
  (standings, demand) = (standings_of_prospects(db, for_sale), for_sale.demand(for_sale.trips))
  recent_losses = losses.recent(db, for_sale, now)
  prospects = standings.map(standing => {
    id = standing.shipper_id
    shipper = access.shipper(db, user, id, :look)
    Prospect {
      id,
      place: ranking.place_of(standing.miles, standings),
      name: shipper.name,
      owner: account.name_of(db, shipper.owner_id),
      pursuit: stages.pursuit(db, id, shipper, today),
      miles: standing.miles,
      chances: chances(standing.fills, demand),
      loss: recent_losses.get(id),
    }
  })

  prove prospects.size == standings.size
  prove every at, it in standings {
    prospects[at].id == it.shipper_id and prospects[at].miles == it.miles
  }

  prove every at, it in standings {
    is_permutation(
      prospects[at].chances.map(chance => (chance.trip_id, chance.lane)),
      it.fills.map(fill => (fill.trip.id, fill.trip.lane)),
    )
  }

  prove every at in 0..standings.size { has_its_miles(prospects[at], db) }
  prove lists_each_prospect_once(prospects, db)
  prove is_ranked(prospects)
  ProspectList { totals: totals(db, for_sale), prospects }
}

fn standings_of_prospects(db: State, for_sale: Market) -> List<Standing> {
  proved require market.is_current(for_sale, db)
  claim every it in result { is_prospect(db, it.shipper_id) and is_scored(db, it) }
  claim every id: Text {
    if is_prospect(db, id) { result.any(it => it.shipper_id == id) }
  }

  claim result.all_distinct(it => it.shipper_id)
  claim every i in 1..result.size { result[i - 1].miles >= result[i].miles }

  all = for_sale.ranking()
  prove every it in all { market.is_willing(db, it.shipper_id) and is_scored(db, it) } by {
    if for_sale.candidates.first_where(
      candidate => ranking.is_standing_of(it, candidate, for_sale.trips, db.nearby)
    ) is some(candidate) {
      is_best_in_store(db, for_sale, candidate, it)
    }
  }

  proof permutation_distinct(
    all.map(it => it.shipper_id),
    for_sale.candidates.map(it => it.shipper_id),
    id => id,
  )
  prove all.all_distinct(it => it.shipper_id)
  prove every id: Text {
    if market.is_willing(db, id) { all.any(it => it.shipper_id == id) }
  }

  all.filter(it => not is_won(db, it.shipper_id))
}

// A shipper whose loads all have trips is a customer, and no longer a prospect.
fn is_won(db: State, shipper_id: Str) -> Bool {
  claim result == is_customer(db, shipper_id)

  db.has_deal(shipper_id) and market.candidate(db, shipper_id).loads.is_empty()
}

fn chances(fills: [Fill], demand: Demand) -> List<Chance> {
  claim is_permutation(
    result.map(chance => (chance.trip_id, chance.lane)),
    fills.map(fill => (fill.trip.id, fill.trip.lane)),
  )

  trips = fills.map(fill => fill.trip).sorted_by(trip => Int(trip.lane.weekday))
  proof permutation_map(trips, fills.map(fill => fill.trip), trip => (trip.id, trip.lane))
  prove fills.map(fill => fill.trip).map(trip => (trip.id, trip.lane))
    == fills.map(fill => (fill.trip.id, fill.trip.lane))
  found = trips.map(trip => Chance {
    trip_id: trip.id,
    lane: trip.lane,
    rivals: demand.shippers_for(trip.id) - 1,
  })

  prove found.map(chance => (chance.trip_id, chance.lane))
    == trips.map(trip => (trip.id, trip.lane))
  found
}

fn totals(db: State, for_sale: Market) -> Totals {
  filled = db.sales.all().keys().sum(trip_id => db.filled_miles(trip_id))
  Totals {
    empty: db.trips.all().values().sum(trip => trip.miles) - filled,
    reachable: for_sale.reachable_miles(),
    filled,
    dollars: db.sales.all().values().sum(sale => sale.terms.rate),
  }
}

// ## What the claims on the list mean
// These read the saved rows, and call none of the code that ranks.

spec fn lists_each_prospect_once(prospects: [Prospect], db: State) -> Bool {
  prospects.all_distinct(it => it.id)
    and (every it in prospects { is_prospect(db, it.id) })
    and every id: Text {
      if is_prospect(db, id) { prospects.any(it => it.id == id) }
    }
}

spec fn is_prospect(db: State, id: Str) -> Bool {
  market.is_willing(db, id) and not is_customer(db, id)
}

spec fn is_customer(db: State, id: Str) -> Bool {
  opaque

  db.sales.rows_with(it => it.shipper, id).size() > 0
    and every load: FreeLoad { not market.is_free(db, id, load) }
}

// The row shows the trips and the miles of a best plan for its shipper.
spec fn has_its_miles(prospect: Prospect, db: State) -> Bool {
  any fills: List<Fill> {
    is_best_plan(db, prospect.id, fills)
      and prospect.miles == ranking.miles_of(fills)
      and is_permutation(
        prospect.chances.map(chance => (chance.trip_id, chance.lane)),
        fills.map(fill => (fill.trip.id, fill.trip.lane)),
      )
  }
}

spec fn is_best_plan(db: State, shipper_id: Str, fills: [Fill]) -> Bool {
  opaque

  is_plan(db, shipper_id, fills) and every other: List<Fill> {
    if is_plan(db, shipper_id, other) { ranking.miles_of(other) <= ranking.miles_of(fills) }
  }
}

// A plan puts some of a shipper's unsold loads on open trips that they match.
spec fn is_plan(db: State, shipper_id: Str, fills: [Fill]) -> Bool {
  ranking.uses_none_twice(fills) and every fill in fills {
    market.is_open(db, fill.trip)
      and market.is_free(db, shipper_id, fill.load)
      and ranking.is_match(fill, db.nearby)
  }
}

spec fn is_ranked(prospects: [Prospect]) -> Bool {
  (every i in 1..prospects.size { prospects[i - 1].miles >= prospects[i].miles })
    and every it in prospects {
      if it.place is some(place) {
        it.miles != 0 and place == 1 + prospects.count(other => other.miles > it.miles)
      } else {
        it.miles == 0
      }
    }
}
