// The prospect list.
import fields
import server/backend { Now, ServerZone, User }
import ../share/lanes { Lane }
import ./access
import ./account
import ./dates
import ./losses
import ./losses { Loss }
import ./market
import ./ranking
import ./ranking { Demand, Fill, Market }
import ./stages
import ./stages { Pursuit }
import ./state { State }

// `rivals` is how many other shippers have a load that matches the trip.
pub data Chance { key trip_id: Text, lane: Lane, rivals: Int }

pub data Prospect {
  id: Text,
  place: Int?,
  name: Text,
  owner: Text,
  pursuit: Pursuit,
  miles: Int,
  chances: List<Chance>,
  loss: Loss?,
}

pub Prospect is fields.Fields

// These are for a week, and in miles but for `dollars`. `reachable` is how many empty ones the
// prospects could remove between them, which is less than the sum of their own if they're rivals.
pub data Totals { empty: Int, reachable: Int, filled: Int, dollars: Int }

pub data ProspectList { totals: Totals, prospects: List<Prospect> }

export query list(user: User, now: Now, zone: ServerZone, db: State) -> ProspectList {
  access.permit(user, :look)
  (for_sale, today) = (market.current(db), dates.today(now, zone))
  (standings, demand) = (for_sale.ranking(), for_sale.demand())
  recent_losses = losses.recent(db, for_sale, now)
  prospects = standings.filter(it => not is_won(db, it.shipper_id)).map(standing => {
    id = standing.shipper_id
    shipper = access.shipper(db, user, id, :look)
    Prospect {
      id,
      place: ranking.place_of(standing.miles, standings),
      name: shipper.name,
      owner: account.name_of(db, shipper.owner_id),
      pursuit: stages.pursuit(db, id, shipper, today),
      miles: standing.miles,
      chances: chances(standing.fills, demand),
      loss: recent_losses.get(id),
    }
  })

  ProspectList { totals: totals(db, for_sale), prospects }
}

// A shipper whose loads all have trips is a customer, and no longer a prospect.
fn is_won(db: State, shipper_id: Str) -> Bool {
  sold = db.sales.count_by(it => it.shipper, shipper_id)
  sold > 0 and sold == db.loads.count_by(it => it.shipper, shipper_id)
}

fn chances(fills: [Fill], demand: Demand) -> List<Chance> {
  trips = fills.map(fill => fill.trip).sorted_by(trip => Int(trip.lane.weekday))
  trips.map(trip => Chance {
    trip_id: trip.id,
    lane: trip.lane,
    rivals: demand.shippers_for(trip.lane) - 1,
  })
}

fn totals(db: State, for_sale: Market) -> Totals {
  empty = for_sale.trips.sum(trip => trip.miles)
  Totals {
    empty,
    reachable: for_sale.reachable_miles(),
    filled: db.trips.all().values().sum(trip => trip.miles) - empty,
    dollars: db.sales.all().values().sum(sale => sale.terms.rate),
  }
}
