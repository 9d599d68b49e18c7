// The prospect list.
import fields
import time
import server/backend { Now, ServerZone, User }
import ../share/lanes { Lane }
import ./access
import ./account
import ./dates
import ./market
import ./ranking
import ./ranking { Market, Standing }
import ./stages
import ./stages { Pursuit }
import ./state { State }

// `rivals` is how many other shippers have a load that matches the trip.
pub data Chance { key trip_id: Text, lane: Lane, miles: Int, rivals: Int }

pub data Prospect {
  id: Text,
  place: Int?,
  name: Text,
  owner: Text,
  pursuit: Pursuit,
  miles: Int,
  chances: List<Chance>,
}

pub Prospect is fields.Fields

// These are for a week, and in miles but for `dollars`. `reachable` is how many empty ones the
// prospects could remove between them, which is less than the sum of their own if they're rivals.
pub data Totals { empty: Int, reachable: Int, filled: Int, dollars: Int }

pub data ProspectList { totals: Totals, prospects: List<Prospect> }

export query list(user: User, now: Now, zone: ServerZone, db: State) -> ProspectList {
  access.permit(user, :look)
  for_sale = market.current(db)
  (standings, demand) = (for_sale.ranking(), for_sale.demand())
  ProspectList {
    totals: totals(db, for_sale),
    prospects: standings.map(
      standing => describe(db, standing, standings, demand, dates.today(now, zone))
    ),
  }
}

fn totals(db: State, for_sale: Market) -> Totals {
  empty = for_sale.trips.sum(trip => trip.miles)
  Totals {
    empty,
    reachable: for_sale.reachable_miles(),
    filled: db.trips.all().values().sum(trip => trip.miles) - empty,
    dollars: db.sales.all().values().sum(sale => sale.terms.rate),
  }
}

fn describe(
  db: State,
  standing: Standing,
  all: [Standing],
  demand: ranking.Demand,
  today: time.Date,
) -> Prospect {
  shipper = db.shippers.get(standing.shipper_id) else panic("only saved shippers are ranked")
  Prospect {
    id: standing.shipper_id,
    place: ranking.place_of(standing.miles, all),
    name: shipper.name,
    owner: account.name_of(db, shipper.owner_id),
    pursuit: stages.pursuit(db, standing.shipper_id, shipper, today),
    miles: standing.miles,
    chances: standing.fills.sorted_by(fill => Int(fill.trip.lane.weekday)).map(fill => Chance {
      trip_id: fill.trip.id,
      lane: fill.trip.lane,
      miles: fill.trip.miles,
      rivals: demand.shippers_for(fill.trip.lane) - 1,
    }),
  }
}
