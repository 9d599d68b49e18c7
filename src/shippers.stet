// The companies whose freight might fill the trips.
part due_calls

import calls { Edit, Seen }
import fields
import time
import server/backend { Now, ServerZone, Tx, User }
import server/http
import server/members { Member, Members }
import ./access
import ./account
import ./dates
import ./market
import ./names
import ./ranking { Position }
import ./roles { Role }
import ./stages
import ./stages { Pursuit }
import ./state { database, Shipper, ShipperName, ShortText, State }

// What a salesperson has entered about a shipper.
pub data Details { name: ShipperName, contact: ShortText = "", phone: ShortText = "" }

pub data ListedShipper {
  key id: Text,
  details: Details,
  owner: Text,
  is_own: Bool,
  pursuit: Pursuit,
}

pub ListedShipper is fields.Fields

// `position` is none if the shipper is off the prospect list.
pub data ShipperPage { shipper: ListedShipper, position: Position?, may_change: Bool }

fn Details.new(saved: Shipper) -> Details {
  Details { name: saved.name, contact: saved.contact, phone: saved.phone }
}

export query list(user: User, now: Now, zone: ServerZone, db: State) -> List<ListedShipper> {
  access.permit(user, :look)
  today = dates.today(now, zone)
  db.shippers.all().to_list().map(((id, saved)) => listed(db, user, id, saved, today))
}

export query to_call(
  user: User,
  now: Now,
  zone: ServerZone,
  request: http.Request,
) -> List<ListedShipper> {
  (today, accounts) = (dates.today(now, zone), database.members())
  database.read(request, db => calls_due(db, accounts, user, today))
}

fn listed(db: State, user: User, id: Str, saved: Shipper, today: time.Date) -> ListedShipper {
  ListedShipper {
    id,
    details: Details(saved),
    owner: account.name_of(db, saved.owner_id),
    is_own: access.is_salesperson_of(user, saved),
    pursuit: stages.pursuit(db, id, saved, today),
  }
}

export query one(user: User, now: Now, zone: ServerZone, db: State, id: Text) -> ShipperPage {
  saved = access.shipper(db, user, id, :look)
  ShipperPage {
    shipper: listed(db, user, id, saved, dates.today(now, zone)),
    position: market.current(db).positions().get(id),
    may_change: access.looks_after(user, saved),
  }
}

// Returns the new shipper's id.
export mutation add(user: User, edit db: State, edit tx: Tx, details: Details) -> Text {
  access.permit(user, :sell)
  Details { name, contact, phone } = details
  id = tx.new_id()
  check_name_is_free(db, id, name)
  db.shippers.insert(id, Shipper { name, contact, phone, owner_id: user.id })
  id
}

export mutation change(user: User, edit db: State, id: Text, details: Edit<Details>) -> Details {
  saved = access.own_shipper(db, user, id)
  Details { name, contact, phone } = details.over(Details(saved))
  changed = Shipper { ..saved, name, contact, phone }
  if db.has_deal(id) and names.key(name) != names.key(saved.name) {
    fail calls.invalid(
      "{saved.name} has a deal, so its name can only be respelled. For any other name, a dispatcher must first release its trips.",
      field: "name",
    )
  }

  if name != saved.name { check_name_is_free(db, id, name) }
  db.shippers.put(id, changed)
  Details(changed)
}

export mutation hand_over(user: User, edit db: State, edit tx: Tx, id: Text, owner_id: Text) {
  saved = access.shipper(db, user, id, :manage)
  if not (tx.members.get(owner_id) is some(member) and access.can_take_shippers(member)) {
    fail calls.invalid("Choose a salesperson or a manager who can sign in.", field: "owner_id")
  }

  db.shippers.put(id, Shipper { ..saved, owner_id })
}

export mutation remove(user: User, edit db: State, id: Text, seen: Seen<Details>) {
  seen.check_unchanged(Details(access.own_shipper(db, user, id)))
  if db.has_deal(id) {
    fail calls.invalid("This shipper has a trip. Ask a dispatcher to release that first.")
  }

  for load_id in db.loads.all_with_key(it => it.shipper, id).keys() {
    if db.is_load_sold(load_id) { panic("a load is only sold under its own shipper") }
    db.loads.remove(load_id)
  }

  for call_id in db.phone_calls.all_with_key(it => it.shipper, id).keys() {
    db.phone_calls.remove(call_id)
  }

  db.shippers.remove(id)
}

fn check_name_is_free(db: State, id: Str, name: Str) {
  alike = db.shippers.all_with_key(it => it.name, names.key(name)).to_list()
  if alike.first_where(((other_id, _)) => other_id != id) is some((_, other)) {
    owner = account.name_of(db, other.owner_id)
    fail calls.invalid("{other.name} is already listed, and {owner} looks after it.", field: "name")
  }
}
