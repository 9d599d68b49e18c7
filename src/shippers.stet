// The companies whose freight might fill the trips.
import calls { Edit, Seen }
import fields
import unicode
import server/backend { Tx, User }
import ./access
import ./account
import ./state { Shipper, ShipperName, ShortText, State }

// What a salesperson has entered about a shipper.
pub data Details { name: ShipperName, contact: ShortText = "", phone: ShortText = "" }

pub data ListedShipper { id: Text, name: Text, contact: Text, phone: Text, owner: Text }

pub ListedShipper is fields.Fields

pub data ShipperPage { details: Details, owner: Text, may_change: Bool }

fn Details.new(saved: Shipper) -> Details {
  Details { name: saved.name, contact: saved.contact, phone: saved.phone }
}

export query list(user: User, db: State) -> List<ListedShipper> {
  access.permit(user, :look)
  db.shippers.all().map(row => {
    Shipper { name, contact, phone, owner_id, .. } = row.value()
    ListedShipper { id: row.key(), name, contact, phone, owner: account.name_of(db, owner_id) }
  })
}

export query one(user: User, db: State, id: Text) -> ShipperPage {
  saved = access.shipper(db, user, id, :look)
  ShipperPage {
    details: Details(saved),
    owner: account.name_of(db, saved.owner_id),
    may_change: access.looks_after(user, saved),
  }
}

// Returns the new shipper's id.
export mutation add(user: User, edit db: State, edit tx: Tx, details: Details) -> Text {
  access.permit(user, :sell)
  Details { name, contact, phone } = details
  id = tx.new_id()
  check_name_is_free(db, id, name)
  db.shippers.insert(id, Shipper { name, contact, phone, owner_id: user.id })
  id
}

export mutation change(user: User, edit db: State, id: Text, details: Edit<Details>) -> Details {
  saved = access.own_shipper(db, user, id)
  Details { name, contact, phone } = details.over(Details(saved))
  changed = Shipper { ..saved, name, contact, phone }
  check_name_is_free(db, id, name)
  db.shippers.put(id, changed)
  Details(changed)
}

export mutation hand_over(user: User, edit db: State, edit tx: Tx, id: Text, owner_id: Text) {
  saved = access.shipper(db, user, id, :manage)
  if not (tx.members.get(owner_id) is some(member) and access.can_take_shippers(member)) {
    fail calls.invalid("Choose a salesperson or a manager who can sign in.", field: "owner_id")
  }

  db.shippers.put(id, Shipper { ..saved, owner_id })
}

export mutation remove(user: User, edit db: State, id: Text, seen: Seen<Details>) {
  seen.check_unchanged(Details(access.own_shipper(db, user, id)))
  if db.sales.count_by(it => it.shipper, id) > 0 {
    fail calls.invalid("This shipper has a trip. Ask a dispatcher to release that first.")
  }

  for load_id in db.loads.all_with_key(it => it.shipper, id).keys() {
    if db.is_load_sold(load_id) { panic("a load is only sold under its own shipper") }
    db.loads.remove(load_id)
  }

  for call_id in db.phone_calls.all_with_key(it => it.shipper, id).keys() {
    db.phone_calls.remove(call_id)
  }

  db.shippers.remove(id)
}

fn check_name_is_free(db: State, id: Str, name: Str) {
  twin = db.shippers.find(it => it.name, unicode.name_key(name))
  if twin is some((other_id, other)) and other_id != id {
    owner = account.name_of(db, other.owner_id)
    fail calls.invalid("{other.name} is already listed, and {owner} looks after it.", field: "name")
  }
}
