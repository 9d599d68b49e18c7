// What rivals' signings have cost each prospect lately, so that the list can say why one has
// dropped.
import ./auction
import ./board { Board }
import ./matching { FreeLoad, TripToFill }
import ./ranking { Market }
import ./state { State }

const lately = 168h

// `was_place` is where it would be if none of the recent sales had been made.
pub data Loss { miles: Int, buyers: List<Text>, was_place: Int? }

data RecentSale { trip: TripToFill, shipper_id: Text, shipper: Text, load: FreeLoad }

// Gives the loss of each candidate that has had one, by its id.
pub fn recent(db: State, for_sale: Market, now: Moment) -> Map<Text, Loss> {
  var losses = Map<Text, Loss>()
  sales = sales_since(db, now - lately)
  if sales.is_empty() { return losses }
  earlier = before_sales(copy for_sale, sales)
  (places, board) = (earlier.positions(), Board(earlier.trips, earlier.nearby))

  // The board has the open trips, and then those of `sales`.
  first_sold = for_sale.trips.size
  open = board.bidders.filter(it => it.trip < first_sold)
  sold = board.bidders.filter(it => it.trip >= first_sold).sorted_by(it => it.trip)
  for candidate in for_sale.candidates {
    gains = board.gains(candidate.loads)
    missed = sold.filter(
      it => gains.any(row => row[it.trip] > 0)
        and sales[it.trip - first_sold].shipper_id != candidate.shipper_id
    )
    if missed.is_empty() { continue }
    has = auction.run(gains, open)
    costly = missed.filter(it => has.would_gain(it))
    if costly.is_empty() { continue }  // Other trucks make up for them.

    with_missed = board.bidders.filter(
      it => it.trip < first_sold or sales[it.trip - first_sold].shipper_id != candidate.shipper_id
    )
    var buyer_ids = Set<Str>(), buyers = List<Text>()
    for it in costly {
      sale = sales[it.trip - first_sold]
      if buyer_ids.add(sale.shipper_id) { buyers.push(sale.shipper) }
    }

    losses[candidate.shipper_id] = Loss {
      miles: auction.run(gains, with_missed).miles() - has.miles(),
      buyers,
      was_place: places.get(candidate.shipper_id)?.place,
    }
  }

  losses
}

fn sales_since(db: State, since: Moment) -> List<RecentSale> {
  rows = db.sales.all().to_list().filter(((_, sale)) => sale.sold_at > since)
  rows.map(((id, sale)) => {
    trip = db.trips.get(id) else panic("a sold trip isn't removed")
    RecentSale {
      trip: TripToFill(id, trip),
      shipper_id: sale.shipper_id,
      shipper: db.shipper_name(sale.shipper_id),
      load: FreeLoad { id: sale.load_id, lane: db.load_lane(sale) },
    }
  })
}

fn before_sales(take for_sale: Market, sales: [RecentSale]) -> Market {
  for sale in sales { for_sale.undo_sale(sale.trip, sale.shipper_id, sale.load) }
  for_sale
}
