// What rivals' signings have cost each prospect lately, so that the list can say why one has
// dropped.
import ./matching
import ./matching { OpenTrip }
import ./ranking
import ./ranking { Candidate, Fill, Market }
import ./state { State }

const lately = 168h

// `was_place` is where it would be if none of the recent sales had been made.
pub data Loss { miles: Int, buyers: List<Text>, was_place: Int? }

data RecentSale { trip: OpenTrip, shipper_id: Text, load_id: Text }

// Gives the loss of each candidate that has had one, by its id.
pub fn recent(db: State, for_sale: Market, now: Moment) -> Map<Text, Loss> {
  sales = sales_since(db, now - lately)
  earlier = before_sales(for_sale, sales).positions()
  var losses = Map<Text, Loss>()
  for candidate in for_sale.candidates {
    missed = sales.filter(it => it.shipper_id != candidate.shipper_id and wants(candidate, it.trip))
    if missed.is_empty() { continue }
    open = for_sale.trips.filter(trip => wants(candidate, trip))
    has = ranking.standing(candidate, open)
    miles = ranking.standing(candidate, open + missed.map(sale => sale.trip)).miles - has.miles
    if miles == 0 { continue }  // Another truck makes the same trip.

    costly = missed.filter(sale => would_gain(candidate, has.fills, sale.trip))
    var buyers = List<Text>()
    for id in Set.of(costly.map(sale => sale.shipper_id)) { buyers.push(db.shipper_name(id)) }
    losses[candidate.shipper_id] = Loss {
      miles,
      buyers,
      was_place: earlier.get(candidate.shipper_id)?.place,
    }
  }

  losses
}

fn sales_since(db: State, since: Moment) -> List<RecentSale> {
  rows = db.sales.all().to_list().filter(((_, sale)) => sale.sold_at > since)
  rows.map(((id, sale)) => {
    trip = db.trips.get(id) else panic("a sold trip isn't removed")
    RecentSale {
      trip: OpenTrip { id, lane: trip.lane, miles: trip.miles },
      shipper_id: sale.shipper_id,
      load_id: sale.load_id,
    }
  })
}

fn wants(candidate: Candidate, trip: OpenTrip) -> Bool {
  candidate.loads.any(load => matching.matches(load.lane, trip.lane))
}

// Whether it has a load in that lane with no trip, or with a shorter one.
fn would_gain(candidate: Candidate, fills: [Fill], trip: OpenTrip) -> Bool {
  candidate.loads.count(load => matching.matches(load.lane, trip.lane))
    > fills.count(fill => fill.trip.lane == trip.lane and fill.trip.miles >= trip.miles)
}

fn before_sales(take for_sale: Market, sales: [RecentSale]) -> Market {
  for sale in sales { for_sale.undo_sale(sale.trip, sale.shipper_id, sale.load_id) }
  for_sale
}
