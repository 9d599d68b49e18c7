// What happens to a trip once it has been sold.
import calls { CallError, Edit, Seen }
import fields
import time
import server/backend { Now, ServerZone, Tx, User }
import ../share/lanes { Haul, Lane }
import ../share/statuses { DealStatus }
import ./access
import ./account
import ./dates
import ./history
import ./matching
import ./roles { Role }
import ./state { Reason, Sale, State, Terms }

// What a decision about a sale depends on. The trip may have been released and sold again since the
// screen was drawn, and then this differs.
pub data Deal {
  trip_id: Text,
  load_id: Text,
  sold_at: Moment,
  terms: Terms,
  release_request: Text?,
}

// The lane and the miles are the trip's.
pub data ListedDeal {
  deal: Deal,
  status: DealStatus,
  lane: Lane,
  miles: Int,
  haul: Haul,
  shipper_id: Text,
  shipper: Text,
  seller: Text,
  may_change: Bool,
  may_release: Bool,
}

pub ListedDeal is fields.Fields

fn Deal.new(trip_id: Str, sale: Sale) -> Deal {
  Deal {
    trip_id,
    load_id: sale.load_id,
    sold_at: sale.sold_at,
    terms: sale.terms,
    release_request: sale.release_request,
  }
}

fn status_of(sale: Sale, today: time.Date) -> DealStatus {
  if sale.release_request is not none { return :release_asked }
  match sale.terms.agreement {
    :trial(last_day) => if last_day < today { :trial_over } else { :trial }
    :contract => :contract
  }
}

// This is none if the trip is open.
pub fn on_trip(db: State, user: User, trip_id: Str, today: time.Date) -> ListedDeal? {
  sale = try db.sales.get(trip_id)
  trip = access.trip(db, user, trip_id, :look)
  ListedDeal {
    deal: Deal(trip_id, sale),
    status: status_of(sale, today),
    lane: trip.lane,
    miles: trip.miles,
    haul: matching.haul(db.nearby, db.load_lane(sale), trip.lane, trip.miles),
    shipper_id: sale.shipper_id,
    shipper: db.shipper_name(sale.shipper_id),
    seller: account.name_of(db, sale.seller_id),
    may_change: access.looks_after(user, access.shipper(db, user, sale.shipper_id, :look)),
    may_release: access.may(user, :release),
  }
}

// The refusal of new miles, for a trip or a pair, that would leave this deal's load no match.
pub fn would_remove_no_miles(db: State, sale: Sale) -> CallError {
  calls.invalid(
    "The deal with {db.shipper_name(sale.shipper_id)} would then remove no empty miles.",
    field: "miles",
  )
}

export query list(user: User, now: Now, zone: ServerZone, db: State) -> List<ListedDeal> {
  access.permit(user, :look)
  all_deals(db, user, dates.today(now, zone))
}

// How many deals are waiting for this user to decide something.
export query waiting_count(user: User, now: Now, zone: ServerZone, db: State) -> Int {
  if not access.may(user, :look) { return 0 }
  all_deals(db, user, dates.today(now, zone)).count(listed => match listed.status {
    :release_asked => listed.may_release
    :trial_over => listed.may_change
    :trial | :contract => false
  })
}

fn all_deals(db: State, user: User, today: time.Date) -> List<ListedDeal> {
  db.sales.all().keys().filter_map(trip_id => on_trip(db, user, trip_id, today))
}

export mutation change_terms(
  user: User,
  zone: ServerZone,
  edit db: State,
  edit tx: Tx,
  trip_id: Text,
  load_id: Text,
  terms: Edit<Terms>,
) -> Terms {
  sale = access.own_sale(db, user, trip_id)
  if sale.load_id != load_id {
    fail calls.invalid("That deal has ended, and the trip has been sold again.")
  }

  changed = terms.over(sale.terms)
  if changed == sale.terms { return changed }
  if changed.agreement != sale.terms.agreement and changed.agreement is :trial(last_day) {
    dates.check_not_past(last_day, dates.today(tx.now, zone), "The trial's last day")
  }

  db.sales.put(trip_id, Sale { ..sale, terms: changed })
  history.record(edit db, edit tx, trip_id, sale, :terms_changed(changed))
  changed
}

// The trip stays sold until a dispatcher agrees.
export mutation ask_release(
  user: User,
  edit db: State,
  edit tx: Tx,
  seen: Seen<Deal>,
  reason: Reason,
) {
  trip_id = seen.value.trip_id
  sale = access.own_sale(db, user, trip_id)
  seen.check_unchanged(Deal(trip_id, sale))
  db.sales.put(trip_id, Sale { ..sale, release_request: reason })
  history.record(edit db, edit tx, trip_id, sale, :release_asked(reason))
}

// Ends a request for a release, and leaves the trip sold.
export mutation keep(user: User, edit db: State, edit tx: Tx, seen: Seen<Deal>) {
  trip_id = seen.value.trip_id
  sale = access.sale_to_keep(db, user, trip_id)
  seen.check_unchanged(Deal(trip_id, sale))
  if sale.release_request is none { return }
  db.sales.put(trip_id, Sale { ..sale, release_request: none })
  history.record(edit db, edit tx, trip_id, sale, :kept)
}

// The trip is open again, and its load is a prospect again.
export mutation release(user: User, edit db: State, edit tx: Tx, seen: Seen<Deal>) {
  // The rules would all hold if no trip could ever be released.
  claim succeeds
    == (user.role == Role.dispatcher.rank()
      and (old db).sales.row(seen.value.trip_id) is some(was)
      and seen.value.load_id == was.load_id
      and seen.value.sold_at == was.sold_at
      and seen.value.terms == was.terms
      and seen.value.release_request == was.release_request)
  claim if succeeds {
    db.sales.row(seen.value.trip_id) is none
      and db.sales.differs_only_at((old db).sales, seen.value.trip_id)
  }

  trip_id = seen.value.trip_id
  sale = access.sale(db, user, trip_id, :release)
  seen.check_unchanged(Deal(trip_id, sale))
  db.sales.remove(trip_id)
  history.record(edit db, edit tx, trip_id, sale, :released)
}
