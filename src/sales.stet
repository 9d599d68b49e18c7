// Selling an open trip to carry a load, on trial or under contract.
import calls { Seen }
import server/backend { ServerZone, Tx, User }
import ../share/lanes { Haul, Lane }
import ./access
import ./account
import ./dates
import ./history
import ./market
import ./matching
import ./ranking { Position }
import ./state { Load, Sale, Shipper, State, Trip }

pub type Terms = state.Terms

// What the salesperson is looking at when they name a rate. The lane and the miles are the trip's.
pub data Offer { trip_id: Text, load_id: Text, lane: Lane, miles: Int, haul: Haul }

fn Offer.new(db: State, trip_id: Str, trip: Trip, load_id: Str, load: Load) -> Offer {
  Offer {
    trip_id,
    load_id,
    lane: trip.lane,
    miles: trip.miles,
    haul: matching.haul(db.nearby, load.lane, trip.lane, trip.miles),
  }
}

// A rival that the sale would cost some miles.
pub data Setback { key shipper_id: Text, name: Text, was: Position, would_be: Position }

pub data OfferPage {
  offer: Offer,
  truck: Text,
  shipper_id: Text,
  shipper: Text,
  obstacle: Text?,  // This says why the sale can't be made, if it can't.
  setbacks: List<Setback>,
}

export query offer(user: User, db: State, trip_id: Text, load_id: Text) -> OfferPage {
  load = access.own_load(db, user, load_id)
  trip = access.trip(db, user, trip_id, :sell)
  OfferPage {
    offer: Offer(db, trip_id, trip, load_id, load),
    truck: trip.truck,
    shipper_id: load.shipper_id,
    shipper: access.own_shipper(db, user, load.shipper_id).name,
    obstacle: obstacle(db, trip_id, trip, load_id, load),
    setbacks: setbacks(db, trip_id, load_id, load.shipper_id),
  }
}

fn setbacks(db: State, trip_id: Str, load_id: Str, buyer_id: Str) -> List<Setback> {
  var for_sale = market.current(db)
  positions = for_sale.positions()

  // A buyer that had said no is back on the list once it signs, and may be ahead of its rivals.
  if not positions.has(buyer_id) { for_sale.candidates.push(market.candidate(db, buyer_id)) }
  afterward = for_sale.after_sale(trip_id, load_id).positions()
  var found = List<Setback>()
  for shipper_id, was in positions {
    if shipper_id == buyer_id { continue }
    would_be = afterward.get(shipper_id) else panic("a sale removes no candidate")
    if would_be.miles < was.miles {
      found.push(Setback { shipper_id, name: db.shipper_name(shipper_id), was, would_be })
    }
  }

  found
}

export mutation sell(
  user: User,
  zone: ServerZone,
  edit db: State,
  edit tx: Tx,
  seen: Seen<Offer>,
  terms: Terms,
) {
  // The rules would all hold if every sale were refused, or if some other sale were saved.
  claim if dates.today(old tx.now, zone) returns today {
    succeeds
      == (is_fair(old db, user, seen.value)
        and not (terms.agreement is :trial(day) and day < today))
  }

  claim if succeeds {
    db.sales.row(seen.value.trip_id) is some(saved)
      and saved.load_id == seen.value.load_id
      and saved.terms == terms
      and db.sales.differs_only_at((old db).sales, seen.value.trip_id)
  }

  Offer { trip_id, load_id, .. } = seen.value
  load = access.own_load(db, user, load_id)
  trip = access.trip(db, user, trip_id, :sell)
  if obstacle(db, trip_id, trip, load_id, load) is some(reason) { fail calls.invalid(reason) }
  seen.check_unchanged(Offer(db, trip_id, trip, load_id, load))
  if terms.agreement is :trial(last_day) {
    dates.check_not_past(last_day, dates.today(tx.now, zone), "The trial's last day")
  }

  sale = Sale { load_id, shipper_id: load.shipper_id, seller_id: user.id, sold_at: tx.now, terms }
  db.sales.insert(trip_id, sale)
  history.record(edit db, edit tx, trip_id, sale, :sold(terms))
  forget_refusal(edit db, user, load.shipper_id)
}

// Whether it's an open trip and a matching unsold load of a shipper of the user's, as they're
// saved.
spec fn is_fair(db: State, user: User, asked: Offer) -> Bool {
  db.trips.row(asked.trip_id) is some(trip)
    and trip.lane == asked.lane
    and trip.miles == asked.miles
    and db.sales.row(asked.trip_id) is none
    and db.loads.row(asked.load_id) is some(load)
    and load.lane.route == asked.haul.route
    and asked.haul.removed == matching.removable(db.nearby, load.lane, trip.lane, trip.miles)
    and asked.haul.removed > 0
    and asked.haul.still_empty == trip.miles - asked.haul.removed
    and not market.has_trip(db, asked.load_id)
    and access.works_on(db, user, load.shipper_id)
}

// A shipper that signs has changed its mind, so its other loads belong on the list again.
fn forget_refusal(edit db: State, user: User, shipper_id: Str) {
  shipper = access.own_shipper(db, user, shipper_id)
  if shipper.progress is :declined {
    db.shippers.put(shipper_id, Shipper { ..shipper, progress: :talking })
  }
}

fn obstacle(db: State, trip_id: Str, trip: Trip, load_id: Str, load: Load) -> Text? {
  // The rules would all hold if every sale were refused, so this says exactly when one isn't.
  claim (result is none)
    == (db.sales.row(trip_id) is none
      and db.sales.count_by(it => it.load, load_id) == 0
      and matching.removable(db.nearby, load.lane, trip.lane, trip.miles) > 0)

  if db.sales.get(trip_id) is some(sale) {
    buyer = db.shipper_name(sale.shipper_id)
    return "{account.name_of(db, sale.seller_id)} has already sold this trip to {buyer}."
  }

  if db.is_load_sold(load_id) { return "This load already has a trip." }
  if matching.miles_removed(db.nearby, load.lane, trip.lane, trip.miles) == 0 {
    return "This load doesn't match the trip. Its direction, towns, day and trailer all have to fit, and it has to remove some miles."
  }

  none
}
