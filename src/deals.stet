// What happens to a trip once it has been sold.
import calls { Seen }
import time
import server/backend { User }
import ../share/lanes { Lane }
import ../share/statuses { DealStatus }
import ./access
import ./account
import ./state { Sale, State, Terms }

// What a decision about a sale depends on. The trip may have been released and sold again since the
// screen was drawn, and then this differs.
pub data Deal { trip_id: Text, load_id: Text, sold_at: Moment, terms: Terms }

pub data ListedDeal {
  deal: Deal,
  status: DealStatus,
  lane: Lane,
  miles: Int,
  shipper_id: Text,
  shipper: Text,
  seller: Text,
  may_release: Bool,
}

fn Deal.new(trip_id: Str, sale: Sale) -> Deal {
  Deal { trip_id, load_id: sale.load_id, sold_at: sale.sold_at, terms: sale.terms }
}

fn status_of(sale: Sale, today: time.Date) -> DealStatus {
  match sale.terms.agreement {
    :trial(last_day) => if last_day < today { :trial_over } else { :trial }
    :contract => :contract
  }
}

// This is none if the trip is open.
pub fn on_trip(db: State, user: User, trip_id: Str, today: time.Date) -> ListedDeal? {
  sale = try db.sales.get(trip_id)
  trip = access.trip(db, user, trip_id, :look)
  ListedDeal {
    deal: Deal(trip_id, sale),
    status: status_of(sale, today),
    lane: trip.lane,
    miles: trip.miles,
    shipper_id: sale.shipper_id,
    shipper: db.shipper_name(sale.shipper_id),
    seller: account.name_of(db, sale.seller_id),
    may_release: access.may(user, :release),
  }
}

// The trip is open again, and its load is a prospect again.
export mutation release(user: User, edit db: State, seen: Seen<Deal>) {
  trip_id = seen.value.trip_id
  seen.check_unchanged(Deal(trip_id, access.sale(db, user, trip_id, :release)))
  db.sales.remove(trip_id)
}
